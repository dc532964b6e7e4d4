// How far the jars are from their chord.
import ./day { Day }
import ./diary { Diary }
import ./hours { Second }
import ./jars { Jar }

// A voice begins to sound sweet this many cents from its part.
const sweet_reach = 12.0

// Both pitches are in hertz.
pub data Voice { key jar: Jar, pitch: F64, part: Int }

pub fn voices(day: Day, second: Second) -> List<Voice> {
  claim result.size == 12
  claim every jar: Jar {
    result[Int(jar)]
      == Voice { jar, pitch: day.diary(jar).pitch(second), part: jars.part(jar, day.chord) }
  }

  day.diaries.map(diary => Voice {
    jar: diary.jar,
    pitch: diary.pitch(second),
    part: jars.part(diary.jar, day.chord),
  })
}

// How sharp the voice is, in hundredths of a semitone.
pub fn Voice.cents(self) -> F64 { 1200.0 * (@pitch / F64(@part)).log2() }

pub fn Voice.whole_cents(self) -> Int { @cents().round().to_int_clamped() }

// This rises from 0 as the voice nears its part, and is 1 when it's there.
pub fn Voice.sweetness(self) -> F64 { (1.0 - @cents().abs() / sweet_reach).clamp(0.0, 1.0) }

pub fn Voice.is_true(self) -> Bool { @pitch == F64(@part) }

pub fn is_pure(voices: [Voice]) -> Bool {
  claim result == every voice in voices { voice.pitch == F64(voice.part) }

  voices.all(voice => voice.is_true())
}

// A chord is only as sweet as its worst voice.
pub fn sweetness(voices: [Voice]) -> F64 {
  var least = 1.0
  for voice in voices { least = min(least, voice.sweetness()) }
  least
}

// The fastest beating, in beats a second, between jars whose parts are the same or an octave apart.
// The upper jar of an octave beats against the lower one's first overtone.
pub fn wobble(voices: [Voice]) -> F64 {
  var fastest = 0.0
  for low in voices {
    for high in voices {
      if high.part != low.part and high.part != 2 * low.part { continue }
      fastest = max(fastest, (low.pitch * F64(high.part / low.part) - high.pitch).abs())
    }
  }

  fastest
}

// Why a jar misses noon. `shortfall` is for pours that go only part of the way to mend its
// sweating.
pub type Blame = sweat | pours | both | shortfall

pub fn blame(diary: Diary) -> Blame {
  // Sweat is never blamed alone if pours moved noon, nor at all unless it pushed the jar that way.
  spec miss = diary.water(hours.noon) - diary.jar.tuned_water(diary.chord)
  spec unsweated = diary.planned_loss() - diary.lost(hours.noon)
  claim (result == :sweat) == (diary.supply(hours.noon) == diary.filling)
  claim if miss != 0 {
    (result == :pours) == (unsweated == 0 or (unsweated > 0) != (miss > 0))
  }

  added = diary.supply(hours.noon) - diary.filling
  kept = diary.planned_loss() - diary.lost(hours.noon)
  if added == 0 { return :sweat }
  if (added > 0) != (added + kept > 0) { return :shortfall }
  if kept != 0 and (kept > 0) == (added > 0) { :both } else { :pours }
}
