// What the browser keeps between visits. All else about a day is worked out again from this.
import json { Json }
import ./day { Day, SparesLeftByJar }
import ./jars { Chord }
import ./rebuilding { Rearrangements }
import ./room { Room }

pub type DayNumber = Int where it >= 1

pub data Keepsake {
  day_number: DayNumber,
  planned: Room,
  chord: Chord,
  rearrangements: Rearrangements,
  next_chord: Chord,
  // A day that was kept before there were pours has none.
  spares_left: SparesLeftByJar = Map(),
}

// Browsers already hold days under these two names.
Keepsake is Json {
  is_saved = true
  rearrangements as "changes"
  spares_left as "pourings"
}

pub fn first_day() -> Keepsake {
  Keepsake {
    day_number: 1,
    planned: Room(),
    chord: :major,
    rearrangements: Map(),
    next_chord: :major,
  }
}

pub fn Keepsake.today(self) -> Day {
  rebuilding.rebuild(@planned, @chord, @rearrangements, @spares_left)
}

fn Keepsake.new(day_number: DayNumber, today: Day, next_chord: Chord) -> Keepsake {
  Keepsake {
    day_number,
    planned: today.planned,
    chord: today.chord,
    rearrangements: rebuilding.rearrangements_of(today),
    next_chord,
    spares_left: rebuilding.spares_left_of(today),
  }
}

pub fn write(day_number: DayNumber, today: Day, next_chord: Chord) -> Text {
  claim parse(result) == Keepsake(day_number, today, next_chord)

  json.encode(Keepsake(day_number, today, next_chord))
}

// This is none if the text is damaged, or breaks a rule of the room or the supply's limit.
pub fn parse(text: Str) -> Keepsake? { json.try_decode<Keepsake>(text) }

pub proof fn reload_brings_back_the_same_day(day_number: DayNumber, today: Day, next_chord: Chord) {
  claim parse(write(day_number, today, next_chord)) is some(kept)
    and kept.day_number == day_number
    and kept.today() == today
    and kept.next_chord == next_chord

  if parse(write(day_number, today, next_chord)) is some(kept) {
    rebuilding.gives_back_the_whole_day(today, kept.rearrangements, kept.spares_left)
  }
}
