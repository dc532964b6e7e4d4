// How far the jars are from their chord.
import ./day { Day }
import ./hours { Second }
import ./jars { Jar }

// Both pitches are in hertz.
pub data Voice { key jar: Jar, pitch: F64, part: Int }

pub fn voices(day: Day, second: Second) -> List<Voice> {
  day.diaries.map(diary => Voice {
    jar: diary.jar,
    pitch: diary.pitch(second),
    part: jars.part(diary.jar, day.chord),
  })
}

// How sharp the voice is, in hundredths of a semitone.
pub fn Voice.cents(self) -> F64 { 1200.0 * (@pitch / F64(@part)).log2() }

pub fn Voice.is_true(self) -> Bool { @pitch == F64(@part) }

pub fn is_pure(voices: [Voice]) -> Bool { voices.all(voice => voice.is_true()) }

// The fastest beating, in beats a second, between jars whose parts are the same or an octave apart.
// The upper jar of an octave beats against the lower one's first overtone.
pub fn wobble(voices: [Voice]) -> F64 {
  var fastest = 0.0
  for low in voices {
    for high in voices {
      if high.part != low.part and high.part != 2 * low.part { continue }
      fastest = max(fastest, (low.pitch * F64(high.part / low.part) - high.pitch).abs())
    }
  }

  fastest
}
