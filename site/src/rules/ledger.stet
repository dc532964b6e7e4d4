// The amounts that the page shows. Each is a whole number of the last digit that's displayed, so
// they add up on the screen just as they do here.
import fields
import ./day { Day }
import ./diary { Diary }
import ./hours { Second }
import ./jars { Jar, gram }
import ./notes

// Heat is in joules, and temperatures are in tenths of a degree Celsius.
pub const joules_per_gram = 2_400
pub const joules_per_tenth = 150_000
pub const dawn_temperature = 360

// Water and hollows are in millilitres, each of which weighs a gram.
pub data Line {
  jar: Jar,
  filled: Int,
  // This is negative if more has been ladled out than poured in.
  added: Int,
  left: Int,
  sweated: Int,
  hollow: Int,
  pitch: F64,
  notes: Int,
  heat: Int,
}

pub Line is fields.Fields

pub fn line(diary: Diary, second: Second) -> Line {
  claim adds_up(result) and tells_of(result, diary, second)

  (filled, sweated) = (diary.filling / gram, diary.lost(second) / gram)
  added = diary.supply(second) / gram - filled
  left = filled + added - sweated
  Line {
    jar: diary.jar,
    filled,
    added,
    left,
    sweated,
    hollow: diary.jar.capacity / gram - left,
    pitch: diary.pitch(second),
    notes: notes.count(diary, second),
    heat: sweated * joules_per_gram,
  }
}

// This and `tells_of` spell out a gram, a spoonful and a gram's warmth, so that a slip in one of
// the code's constants breaks the claim.
spec fn adds_up(line: Line) -> Bool {
  line.left + line.sweated == line.filled + line.added
    and (line.left + line.hollow) * 1000 == line.jar.capacity
    and line.notes == line.sweated / 5
    and line.heat == line.sweated * 2_400
}

// The line is this jar's at this second. Rounding never takes a figure a whole millilitre from the
// water that sets the pitch.
spec fn tells_of(line: Line, diary: Diary, second: Second) -> Bool {
  line.jar == diary.jar
    and line.pitch == diary.pitch(second)
    and line.notes == diary.lost(second) / 5_000
    and line.filled == diary.filling / 1000
    and line.added == diary.supply(second) / 1000 - diary.filling / 1000
    and (line.left * 1000 - diary.water(second)).abs() < 1000
    and (line.sweated * 1000 - diary.lost(second)).abs() < 1000
}

pub data Totals {
  filled: Int,
  added: Int,
  left: Int,
  sweated: Int,
  notes: Int,
  unsung: Int,
  heat: Int,
}

// `unsung` is the water that's gone toward each jar's next note.
fn totals(lines: [Line]) -> Totals {
  proved require every line in lines { adds_up(line) }
  claim result.left + result.sweated == result.filled + result.added
  claim result.notes * 5 + result.unsung == result.sweated
  claim result.heat == result.sweated * 2_400

  Totals {
    filled: lines.sum(line => line.filled),
    added: lines.sum(line => line.added),
    left: lines.sum(line => line.left),
    sweated: lines.sum(line => line.sweated),
    notes: lines.sum(line => line.notes),
    unsung: lines.sum(line => line.sweated % (notes.spoonful / gram)),
    heat: lines.sum(line => line.heat),
  }
}

pub data Ledger { lines: List<Line>, totals: Totals, warmed: Int, cooled: Int, temperature: Int }

pub fn of(day: Day, second: Second) -> Ledger {
  claim result.temperature + result.cooled == dawn_temperature + result.warmed
  claim result.cooled == result.totals.sweated * 2_400 / joules_per_tenth
  claim result.lines.size == 12 and every row in result.lines { adds_up(row) }
  claim every jar: Jar { tells_of(result.lines[Int(jar)], day.diary(jar), second) }
  claim result.totals.filled == result.lines.sum(row => row.filled)
  claim result.totals.added == result.lines.sum(row => row.added)
  claim result.totals.left == result.lines.sum(row => row.left)
  claim result.totals.sweated == result.lines.sum(row => row.sweated)
  claim result.totals.notes == result.lines.sum(row => row.notes)
  claim result.totals.heat == result.lines.sum(row => row.heat)
  claim result.totals.notes * 5 + result.totals.unsung == result.totals.sweated

  lines = day.diaries.map(diary => line(diary, second))
  sums = totals(lines)
  warmed = warming(second / 60, day.minutes_door_was_open(second))
  cooled = sums.heat / joules_per_tenth
  Ledger { lines, totals: sums, warmed, cooled, temperature: dawn_temperature + warmed - cooled }
}

// The thick walls hold the day's heat back until noon, but an open door lets some straight in.
pub fn warming(minutes: Int, with_door_open: Int) -> Int {
  by_walls = (minutes + 10 * max(0, minutes - hours.minutes_to_noon)) / 36
  by_walls + with_door_open / 20
}
