// The rhythm. A jar sounds a note in the second that it finishes losing each spoonful.
import ./day { Day }
import ./diary { Diary }
import ./hours { Second }
import ./jars { Jar }

// Some claims spell this out as 5_000, from README.md's 5 ml. If they all used the name, a
// slip here would change them along with the code, and they would still be proved.
pub const spoonful = 5 * jars.gram

// `number` counts the jar's spoonfuls since dawn, from 1.
pub data Note { jar: Jar, number: Int, second: Second }

// The minute in which the last of the spoonful left.
pub fn Note.minute(self) -> hours.Minute { max(@second - 1, 0) / 60 }

pub fn count(diary: Diary, second: Second) -> Int { diary.lost(second) / spoonful }

pub fn numbered(diary: Diary, number: Int) -> Note? {
  claim (result is none) == (number < 1 or diary.lost(hours.dusk) < number * spoonful)
  claim if result is some(note) { note.jar == diary.jar and note.number == number }
  claim if result is some(note) { is_on_time(diary, note) }

  if not (1 <= number <= count(diary, hours.dusk)) { return none }
  Note { jar: diary.jar, number, second: when_lost(diary, number * spoonful) }
}

spec fn is_on_time(diary: Diary, note: Note) -> Bool {
  note.second > 0
    and diary.lost(note.second - 1) < note.number * spoonful <= diary.lost(note.second)
}

// The notes that sound after `from`, and by `to`.
pub fn between(diary: Diary, from: Second, to: Second) -> List<Note> {
  // No spoonful is skipped, and none is sounded twice.
  claim result.size == max(0, diary.lost(to) / spoonful - diary.lost(from) / spoonful)
  claim every index, note in result {
    note.number == diary.lost(from) / spoonful + 1 + index and is_on_time(diary, note)
  }

  claim every note in result { note.jar == diary.jar }

  heard = count(diary, from)
  List.filled_by(max(0, count(diary, to) - heard), index => {
    number = heard + 1 + index
    Note { jar: diary.jar, number, second: when_lost(diary, number * spoonful) }
  })
}

pub fn of_all_jars(day: Day, from: Second, to: Second) -> List<Note> {
  // No jar is left out, and none is heard twice. The 5_000 checks `spoonful`.
  claim result.size
    == day.diaries.sum(diary => max(0, diary.lost(to) / 5_000 - diary.lost(from) / 5_000))
  claim every note in result {
    is_on_time(day.diary(note.jar), note)
      and day.diary(note.jar).lost(from) < note.number * 5_000 <= day.diary(note.jar).lost(to)
  }

  claim every diary in day.diaries {
    every note in between(diary, from, to) { result.has(note) }
  }

  day.diaries.flat_map(diary => between(diary, from, to))
}

// The last note that any of these jars has sounded, or else the first that one will.
pub fn latest(day: Day, among: [Jar], second: Second) -> Note? {
  nearest = among.filter_map(jar => numbered(day.diary(jar), max(1, count(day.diary(jar), second))))
  nearest.min_by(note => (note.second > second, (note.second - second).abs()))
}

pub proof fn pours_leave_the_notes_alone(poured: Day, day: Day, jar: Jar, number: Int) {
  require poured.differs_only_in_pours(day)
  claim numbered(poured.diary(jar), number) == numbered(day.diary(jar), number)
}

// The first second by which this much water has gone.
fn when_lost(diary: Diary, water: Int) -> Second {
  require 0 < water <= diary.lost(hours.dusk)
  claim result > 0 and diary.lost(result - 1) < water <= diary.lost(result)

  var early: Second = 0, late: Second = hours.dusk
  while late - early > 1 {
    // The second that's wanted is always after `early`, and no later than `late`.
    invariant early < late and diary.lost(early) < water <= diary.lost(late)

    middle = (early + late) / 2
    if diary.lost(middle) < water { early = middle } else { late = middle }
  }

  late
}
