// Lays out the score, with time across it and pitch up it. Positions are percentages.
import ../rules/cause
import ../rules/day { Day }
import ../rules/diary { Diary }
import ../rules/hours { Second }
import ../rules/notes { Note }
import ../rules/pours
import ../rules/sweat { Source }

const overshoot = 2.5

// The pitches at the score's bottom and top edges.
pub data Staff { lowest: F64, highest: F64 }

pub fn Staff.new(day: Day) -> Staff {
  var lowest = 115.0, highest = 720.0
  for diary in day.diaries {
    for second in bends(diary) {
      lowest = min(lowest, diary.pitch(second))
      highest = max(highest, diary.pitch(second))
    }
  }

  Staff { lowest: lowest / 1.08, highest: highest * 1.08 }
}

// A thread is drawn through each quarter hour, and both ends of each pour. It only sinks between
// pours, so these include its highest and lowest points.
fn bends(diary: Diary) -> List<Second> {
  var seconds = List<Second>()
  for minute in 0..hours.minutes_to_dusk {
    if minute % 15 == 0 or diary.poured_in(minute) != 0 or diary.poured_in(minute - 1) != 0 {
      seconds.push(minute * 60)
    }
  }

  seconds.push(hours.dusk)
  seconds
}

pub fn across(second: Second) -> F64 { (100.0 * F64(second) / F64(hours.dusk)).round_to(3) }

pub fn Staff.down(self, pitch: F64) -> F64 {
  (100.0 * (@highest / pitch).ln() / (@highest / @lowest).ln()).round_to(2)
}

fn Staff.point(self, diary: Diary, second: Second) -> Text {
  "{across(second)} {@down(diary.pitch(second))}"
}

// The path of a jar's pitch through the day.
pub fn Staff.thread(self, diary: Diary) -> Text {
  "M" + bends(diary).map(second => @point(diary, second)).join("L")
}

// An upright for each of a jar's pours. It overshoots the step, which may be too small to see.
pub fn Staff.uprights(self, diary: Diary) -> Text {
  marks = pours.between(diary, 0, hours.dusk).map(pour => {
    start = pour.minute * 60
    (before, after) = (@down(diary.pitch(start)), @down(diary.pitch(start + 60)))
    (top, bottom) = (min(before, after) - overshoot, max(before, after) + overshoot)
    "M{across(start + 30)} {top.round_to(2)}V{bottom.round_to(2)}"
  })

  marks.join("")
}

// A jar's notes, as one path of dots for each colour. A day has too many for an element each.
pub fn Staff.beads(self, diary: Diary) -> Map<Source, Text> {
  var paths = Map<Source, Text>()
  for note in notes.between(diary, 0, hours.dusk) {
    source = cause.of(diary, note).chief_source()
    paths.get_or_insert(source, "").add("M{@point(diary, note.second)}h0.001")
  }

  paths
}

// The note nearest to a touch. The touch and the score's size are in pixels.
pub fn Staff.note_near(self, day: Day, touch: (F64, F64), size: (F64, F64)) -> Note? {
  notes.of_all_jars(day, 0, hours.dusk).min_by(note => {
    x = across(note.second) / 100.0 * size.0
    y = @down(day.diary(note.jar).pitch(note.second)) / 100.0 * size.1
    (x - touch.0).hypot(y - touch.1)
  })
}
