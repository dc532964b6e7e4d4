// The amounts that the page shows. Each is a whole number of the last digit that's displayed, so
// they add up on the screen just as they do here.
import fields
import ./day { Day }
import ./diary { Diary }
import ./hours { Second }
import ./jars { Jar, gram }
import ./notes
import ./sweat

// Heat is in joules, and temperatures are in tenths of a degree Celsius.
pub const joules_per_gram = 2_400
pub const joules_per_tenth = 150_000
pub const dawn_temperature = 360
const mild_temperature = 300

// Water and hollows are in millilitres, each of which weighs a gram.
pub data Line {
  jar: Jar,
  filled: Int,
  // This is negative if more has been ladled out than poured in.
  added: Int,
  left: Int,
  sweated: Int,
  hollow: Int,
  pitch: F64,
  notes: Int,
  heat: Int,
}

pub Line is fields.Fields

pub fn line(diary: Diary, second: Second) -> Line {
  claim adds_up(result) and tells_of(result, diary, second)

  (filled, sweated) = (diary.filling / gram, diary.lost(second) / gram)
  added = diary.supply(second) / gram - filled
  left = filled + added - sweated
  Line {
    jar: diary.jar,
    filled,
    added,
    left,
    sweated,
    hollow: diary.jar.capacity / gram - left,
    pitch: diary.pitch(second),
    notes: notes.count(diary, second),
    heat: sweated * joules_per_gram,
  }
}

spec fn adds_up(line: Line) -> Bool {
  line.left + line.sweated == line.filled + line.added
    and (line.left + line.hollow) * 1000 == line.jar.capacity
    and line.notes == line.sweated / 5
    and line.heat == line.sweated * 2_400
}

// The line is this jar's at this second. Rounding never takes a figure a whole millilitre from the
// water that sets the pitch.
spec fn tells_of(line: Line, diary: Diary, second: Second) -> Bool {
  line.jar == diary.jar
    and line.pitch == diary.pitch(second)
    and line.notes == diary.lost(second) / 5_000
    and line.filled == diary.filling / 1000
    and line.added == diary.supply(second) / 1000 - diary.filling / 1000
    and (line.left * 1000 - diary.water(second)).abs() < 1000
    and (line.sweated * 1000 - diary.lost(second)).abs() < 1000
}

pub data Totals {
  filled: Int,
  added: Int,
  left: Int,
  sweated: Int,
  notes: Int,
  unsung: Int,
  heat: Int,
}

// `unsung` is the water that's gone toward each jar's next note.
fn totals(lines: [Line]) -> Totals {
  proved require every line in lines { adds_up(line) }
  claim result.left + result.sweated == result.filled + result.added
  claim result.notes * 5 + result.unsung == result.sweated
  claim result.heat == result.sweated * 2_400

  Totals {
    filled: lines.sum(line => line.filled),
    added: lines.sum(line => line.added),
    left: lines.sum(line => line.left),
    sweated: lines.sum(line => line.sweated),
    notes: lines.sum(line => line.notes),
    unsung: lines.sum(line => line.sweated % (notes.spoonful / gram)),
    heat: lines.sum(line => line.heat),
  }
}

pub data Ledger { lines: List<Line>, totals: Totals, warmed: Int, cooled: Int, temperature: Int }

pub fn of(day: Day, second: Second) -> Ledger {
  claim result.temperature + result.cooled == dawn_temperature + result.warmed
  claim result.cooled == result.totals.sweated * 2_400 / joules_per_tenth
  claim result.lines.size == 12 and every row in result.lines { adds_up(row) }
  claim every jar: Jar { tells_of(result.lines[Int(jar)], day.diary(jar), second) }
  claim result.totals.filled == result.lines.sum(row => row.filled)
  claim result.totals.added == result.lines.sum(row => row.added)
  claim result.totals.left == result.lines.sum(row => row.left)
  claim result.totals.sweated == result.lines.sum(row => row.sweated)
  claim result.totals.notes == result.lines.sum(row => row.notes)
  claim result.totals.heat == result.lines.sum(row => row.heat)
  claim result.totals.notes * 5 + result.totals.unsung == result.totals.sweated

  lines = day.diaries.map(diary => line(diary, second))
  sums = totals(lines)
  warmed = warming(second / 60, day.minutes_door_was_open(second))
  cooled = sums.heat / joules_per_tenth
  Ledger { lines, totals: sums, warmed, cooled, temperature: dawn_temperature + warmed - cooled }
}

// The thick walls hold the day's heat back until noon, but an open door lets some straight in.
fn warming(minutes: Int, with_door_open: Int) -> Int {
  by_walls = (minutes + 10 * max(0, minutes - hours.minutes_to_noon)) / 36
  by_walls + with_door_open / 20
}

// How oppressive the room is, from 0 when it's as cool as `mild` to 1 when it's as hot as at dawn.
pub fn Ledger.swelter(self, mild: Int = mild_temperature) -> F64 {
  require 300 <= mild < 360
  claim if @temperature <= mild { result == 0.0 } else { 0.0 < result <= 1.0 }
  claim if @temperature >= 360 { result == 1.0 }

  (F64(@temperature - mild) / F64(dawn_temperature - mild)).clamp(0.0, 1.0)
}

// The drone fades with every tenth of a degree, and doesn't just stop.
pub proof fn cooler_room_swelters_less(cooler: Ledger, warmer: Ledger, mild: Int) {
  require 300 <= mild <= cooler.temperature < warmer.temperature <= 360
  claim cooler.swelter(mild: mild) < warmer.swelter(mild: mild)
}

// The drone is silent from this temperature down. Shaded jars may never cool the room to 30 °C.
pub fn silent_temperature(day: Day) -> Int {
  // Any room is cooler by noon than at dawn, so the drone always has some way to fall.
  claim 300 <= result < 360

  // This runs at every frame, so it reads the fillings and doesn't work out a second day.
  sweated = day.diaries.sum(diary => diary.planned_loss() / gram)

  // Even the least that the jars can sweat outweighs the walls and the door.
  prove every at in 0..12 {
    day.diaries[at].planned_loss() / gram
      >= 360 * sweat.least_in_a_minute(Jar.all[at], day.planned.is_door_open) / gram
  }

  with_door_open = if day.planned.is_door_open { hours.minutes_to_noon } else { 0 }
  warmed = warming(hours.minutes_to_noon, with_door_open)
  max(mild_temperature, dawn_temperature + warmed - sweated * joules_per_gram / joules_per_tenth)
}

// The mark is the undisturbed noon's own temperature, and no disturbance moves it.
pub proof fn drone_ends_at_the_undisturbed_noon(day: Day, undisturbed: Day) {
  require undisturbed.is_morning_undisturbed() and day.is_filled_like(undisturbed)
  claim silent_temperature(day) == max(300, of(undisturbed, hours.noon).temperature)

  lines = of(undisturbed, hours.noon).lines
  prove every at in 0..12 {
    undisturbed.diaries[at].lost(hours.noon) == day.diaries[at].planned_loss()
  } by {
    diary.loses_what_it_was_filled_for(undisturbed.diaries[at])
  }

  prove every at in 0..12 { lines[at].sweated == day.diaries[at].planned_loss() / gram }
  prove lines.sum(row => row.sweated) == day.diaries.sum(diary => diary.planned_loss() / gram)
  prove undisturbed.minutes_door_was_open(hours.noon)
    == if day.planned.is_door_open { 360 } else { 0 }

  // The same warmth is let in, and the same water carries it off.
  prove of(undisturbed, hours.noon).warmed == if day.planned.is_door_open { 28 } else { 10 }
  prove of(undisturbed, hours.noon).totals.sweated
    == day.diaries.sum(diary => diary.planned_loss() / gram)
}

// Only sweat cools the room, so a pour alters neither the temperature nor the drone's mark.
pub proof fn pours_leave_the_heat_alone(poured: Day, day: Day, second: Second) {
  require poured.differs_only_in_pours(day)
  claim of(poured, second).temperature == of(day, second).temperature
    and silent_temperature(poured) == silent_temperature(day)

  // Each jar sweats the same, and was filled to.
  (one, other) = (of(poured, second), of(day, second))
  prove every at in 0..12 { poured.diaries[at].losses == day.diaries[at].losses }
  prove every at in 0..12 { one.lines[at].sweated == other.lines[at].sweated }
  prove one.totals.sweated == other.totals.sweated
  prove one.warmed == other.warmed
  prove every at in 0..12 {
    poured.diaries[at].planned_loss() == day.diaries[at].planned_loss()
  }

  prove poured.diaries.sum(diary => diary.planned_loss() / gram)
    == day.diaries.sum(diary => diary.planned_loss() / gram)
}

pub proof fn pours_leave_tomorrow_alone(poured: Day, day: Day, chord: jars.Chord, jar: Jar) {
  require poured.differs_only_in_pours(day)
  claim poured.next(chord).diary(jar).filling == day.next(chord).diary(jar).filling
}

pub data Refill { jar: Jar, today: Int, change: Int, tomorrow: Int }

pub Refill is fields.Fields

// The jars whose fillings differ between two days.
pub fn refills(today: Day, tomorrow: Day) -> List<Refill> {
  claim every refill in result { refill.today + refill.change == refill.tomorrow }
  claim every refill in result {
    refill.today == today.diary(refill.jar).filling / 1000
      and refill.tomorrow == tomorrow.diary(refill.jar).filling / 1000
  }

  // A jar is listed once if it needs a fresh filling, however slight, and otherwise not at all.
  claim every jar: Jar {
    result.any(refill => refill.jar == jar)
      == (today.diary(jar).filling != tomorrow.diary(jar).filling)
  }

  claim every at in 1..result.size { Int(result[at - 1].jar) < Int(result[at].jar) }

  changed = Jar.all.filter(jar => today.diary(jar).filling != tomorrow.diary(jar).filling)
  listed = changed.map(jar => {
    (before, after) = (today.diary(jar).filling / gram, tomorrow.diary(jar).filling / gram)
    Refill { jar, today: before, change: after - before, tomorrow: after }
  })

  // The list has just the jars that changed.
  prove every at, jar in changed { listed[at].jar == jar }
  prove every jar: Jar { listed.any(refill => refill.jar == jar) == changed.has(jar) }
  listed
}
