// Turns the jars' water into what the synthesizer plays.
import ../rules/day { Day }
import ../rules/diary { Diary }
import ../rules/hours { Second }
import ../rules/jars { Jar }
import ../rules/ledger
import ../rules/notes { Note }
import ../rules/playhead { Playhead }
import ../rules/swelter
import ./synth { Puff, Sustain, Tone }

// A jar that loses this much in a minute sounds its quickest notes.
const urgent_loss = 2_800.0

pub const silence = Sustain { tones: [], hum: 0.0, drone: 0.0 }

// The hum swells as the day slows, so that the last of the wobble is easy to hear.
pub fn sustain(day: Day, position: Playhead) -> Sustain {
  claim result.tones.size == 12
  claim every jar: Jar {
    result.tones[Int(jar)].pitch == day.diary(jar).pitch(position.second())
  }

  claim result.drone
    == swelter.above(swelter.silent_temperature(day), ledger.of(day, position.second()).temperature)

  second = position.second()
  Sustain {
    tones: day.diaries.map(diary => tone(diary, second)),
    hum: 0.22 + 0.78 * position.stillness().sqrt(),
    drone: swelter.of_drone(day, ledger.of(day, second).temperature),
  }
}

pub proof fn undisturbed_noon_has_no_drone(day: Day, position: Playhead) {
  require day.is_morning_undisturbed() and position.second() == hours.noon
  claim sustain(day, position).drone == 0.0

  swelter.drone_ends_at_the_undisturbed_noon(day, day)
}

pub fn puff(day: Day, note: Note) -> Puff {
  claim result.tone.pitch == day.diary(note.jar).pitch(note.second)
  claim 0.0 < result.urgency <= 1.0

  diary = day.diary(note.jar)
  loss = diary.lost_in(note.minute())
  Puff { tone: tone(diary, note.second), urgency: min(F64(loss) / urgent_loss, 1.0) }
}

fn tone(diary: Diary, second: Second) -> Tone {
  spot = diary.places[hours.minute_of(second)].spot
  Tone { pitch: diary.pitch(second), pan: 0.15 + 0.7 * F64(spot.x) / 1000.0 }
}
