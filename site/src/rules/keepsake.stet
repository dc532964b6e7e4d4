// What the browser keeps between visits. All else about a day is worked out again from this.
import json { Json }
import ./day { Changes, Day, PouringsByJar }
import ./jars { Chord }
import ./room { Room }

pub type DayNumber = Int where it >= 1

pub data Keepsake {
  day_number: DayNumber,
  planned: Room,
  chord: Chord,
  changes: Changes,
  next_chord: Chord,
  // A day that was kept before there were pours has none.
  pourings: PouringsByJar = Map(),
}

Keepsake is Json { is_saved = true }

pub fn first_day() -> Keepsake {
  Keepsake { day_number: 1, planned: Room(), chord: :major, changes: Map(), next_chord: :major }
}

pub fn Keepsake.today(self) -> Day { Day.with_changes(@planned, @chord, @changes, @pourings) }

fn Keepsake.new(day_number: DayNumber, today: Day, next_chord: Chord) -> Keepsake {
  (planned, chord, changes) = (today.planned, today.chord, today.changes())
  Keepsake { day_number, planned, chord, changes, next_chord, pourings: today.pourings() }
}

pub fn write(day_number: DayNumber, today: Day, next_chord: Chord) -> Text {
  claim parse(result) == Keepsake(day_number, today, next_chord)

  json.encode(Keepsake(day_number, today, next_chord))
}

// This is none if the text is damaged, or breaks a rule of the room or the supply's limit.
pub fn parse(text: Str) -> Keepsake? { json.try_decode<Keepsake>(text) }

pub proof fn reload_brings_back_the_same_day(day_number: DayNumber, today: Day, next_chord: Chord) {
  claim parse(write(day_number, today, next_chord)) is some(kept)
    and kept.day_number == day_number
    and kept.today() == today
    and kept.next_chord == next_chord

  if parse(write(day_number, today, next_chord)) is some(kept) {
    day.changes_tell_the_whole_day(today, kept.changes, kept.pourings)
  }
}
