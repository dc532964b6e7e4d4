import math { tau }
import ../rules/day { Day }
import ../rules/harmony
import ../rules/hours
import ../rules/jars { Chord, Jar }
import ../rules/playhead { Playhead }
import ../rules/room { Room }
import ./mix

const rate = 8_000.0

// Returns both channels added together.
fn listen(edit synth: Synth, seconds: F64) -> List<F64> {
  var heard = List<F64>(), block = List.filled(200, F32(0.0))
  while F64(heard.size) < seconds * synth.rate {
    synth.fill(edit block)
    for pair in block.chunks(2) { heard.push(F64(pair[0]) + F64(pair[1])) }
  }

  heard
}

// The amplitude of one pitch in a sound.
fn strength(sound: [F64], pitch: F64) -> F64 {
  var sine = 0.0, cosine = 0.0
  for index, sample in sound {
    sine += sample * (tau * pitch * F64(index) / rate).sin()
    cosine += sample * (tau * pitch * F64(index) / rate).cos()
  }

  2.0 * sine.hypot(cosine) / F64(sound.size)
}

fn peak(sound: [F64]) -> F64 {
  var highest = 0.0
  for sample in sound { highest = max(highest, sample.abs()) }
  highest
}

fn humming(pitches: [F64], drone: F64 = 0.0) -> Synth {
  var synth = Synth(rate)
  synth.hums.truncate(pitches.size)
  synth.hold(Sustain { tones: pitches.map(pitch => Tone { pitch, pan: 0.5 }), hum: 1.0, drone })
  _ = listen(edit synth, 2.0)
  synth
}

// How many times in two seconds the sound sinks well below its loudest.
fn count_beats(take synth: Synth) -> Int {
  count_dips(listen(edit synth, 2.0).chunks(200).map(chunk => peak(chunk)), 0.7)
}

// How many times the levels sink below this fraction of the highest.
fn count_dips(levels: [F64], fraction: F64) -> Int {
  is_low = levels.map(level => level < fraction * peak(levels))
  List
    .filled_by(levels.size, at => is_low[at] and not is_low[(at + 1) % levels.size])
    .count(it => it)
}

test "twins three hertz apart beat three times a second, and in tune they're still" {
  expect count_beats(humming([243.0, 240.0])) == 6
  expect count_beats(humming([240.0, 240.0])) == 0
}

test "a jar hums at its pitch" {
  var synth = humming([300.0])
  sound = listen(edit synth, 1.0)
  expect strength(sound, 300.0) > 0.1
  expect strength(sound, 299.0) < 0.001 and strength(sound, 301.0) < 0.001
}

// None of these is within ten hertz of another, or of another's overtone.
const unrelated: List<F64> = [113, 151, 199, 263, 317, 359, 419, 487, 563, 659, 743, 877]

test "all twelve jars hum at their own pitches, and follow them as they sink" {
  var synth = humming(unrelated)
  for drop in [0.0, 3.0] {
    pitches = unrelated.map(pitch => pitch - drop)
    tones = pitches.map(pitch => Tone { pitch, pan: 0.5 })
    synth.hold(Sustain { tones, hum: 1.0, drone: 0.0 })
    _ = listen(edit synth, 0.5)
    sound = listen(edit synth, 1.0)
    for pitch in pitches {
      // A fiftieth of a hertz out, a hum would leak more than this into its neighbours.
      leak = max(strength(sound, pitch - 1.0), strength(sound, pitch + 1.0))
      expect strength(sound, pitch) > 0.035 and leak < 0.015 * strength(sound, pitch)
    }
  }
}

// The parts are all multiples of `root`, so a pure chord repeats that many times a second.
test "each chord's samples are still at noon, and weren't a minute before" {
  (chord, root) = each((Chord.major, 60), (:minor, 12), (:seventh, 60), (:suspended, 30))
  day = Day(Room(), chord)
  var synth = Synth(6_000.0)
  for second in [hours.noon - 60, hours.noon] {
    synth.hold(mix.sustain(day, Playhead(second)))
    _ = listen(edit synth, 3.0)
    sound = listen(edit synth, 0.5)
    change = peak(List.filled_by(2_000, at => sound[at + 6_000 / root] - sound[at]))
    expect peak(sound) > 0.3
    expect if second == hours.noon { change < 1e-5 } else { change > 1e-3 }
  }
}

test "whichever jar strays from the chord, the wobble that's shown is heard" {
  var voices = harmony.voices(Day(Room(), :major), hours.noon)
  stray = Int(each(Jar.all))
  voices[stray].pitch += 1.5
  var synth = humming(voices.map(voice => voice.pitch))

  // It beats fastest against the octave above it, if a jar sings that.
  part = voices[stray].part
  meeting = if voices.any(voice => voice.part == 2 * part) { 2 * part } else { part }
  levels = listen(edit synth, 2.0).chunks(400).map(chunk => strength(chunk, F64(meeting)))
  expect F64(count_dips(levels, 0.85)) / 2.0 == harmony.wobble(voices)
}

test "a jar beats against one an octave above it, and in tune they're still" {
  (high, beats) = each((243.0, 6), (240.0, 0))
  var synth = humming([120.0, high])
  levels = listen(edit synth, 2.0).chunks(200).map(chunk => strength(chunk, 240.0))
  expect count_dips(levels, 0.7) == beats
}

test "a hum and a note each come from their jar's side of the room" {
  (pan, side) = each((0.15, 0), (0.85, 1))
  var synth = Synth(rate), block = List.filled(1_600, F32(0.0))
  tone = Tone { pitch: 300.0, pan }
  if each(true, false) {
    synth.hold(Sustain { tones: List.filled(jar_count, tone), hum: 1.0, drone: 0.0 })
    _ = listen(edit synth, 1.0)
  } else {
    synth.blow(Puff { tone, urgency: 1.0 })
  }

  synth.fill(edit block)
  peaks = [0, 1].map(channel => peak(block.chunks(2).map(pair => F64(pair[channel]))))
  expect peaks[side] > 3.0 * peaks[1 - side]
}

test "twelve notes at once are all heard" {
  var synth = Synth(rate)
  for pitch in unrelated {
    synth.blow(Puff { tone: Tone { pitch, pan: 0.5 }, urgency: 0.0 })
  }

  sound = listen(edit synth, 1.0)
  for pitch in unrelated {
    expect strength(sound, pitch) > max(0.03, 2.0 * strength(sound, pitch + 15.0))
  }
}

test "a note sounds at its pitch, and dies away" {
  var synth = Synth(rate)
  expect peak(listen(edit synth, 0.1)) < 1e-9
  synth.blow(Puff { tone: Tone { pitch: 480.0, pan: 0.5 }, urgency: each(0.0, 1.0) })
  sound = listen(edit synth, 0.5)
  expect strength(sound, 480.0) > 5.0 * max(strength(sound, 440.0), strength(sound, 520.0))
  _ = listen(edit synth, 6.0)
  expect synth.breaths.is_empty() and peak(listen(edit synth, 0.1)) < 0.001
}

test "a note is breathy, with a hiss far above its pitch" {
  var synth = Synth(rate)
  synth.blow(Puff { tone: Tone { pitch: 300.0, pan: 0.5 }, urgency: 1.0 })
  sound = listen(edit synth, 1.0)
  expect peak(List.filled_by(20, step => strength(sound, 1_520.0 + 10.0 * F64(step)))) > 1e-4
}

test "twins can't cancel each other, however they come to rest" {
  hums = Synth(rate).hums
  for first in [Jar.tinaja, :matka, :olla, :botijo] {
    expect (hums[Int(first)].loudness - hums[Int(first) + 1].loudness).abs() > 0.25
  }
}

test "the drone fades to silence" {
  var synth = humming([], drone: 1.0)
  expect peak(listen(edit synth, 1.0)) > 0.05
  synth.hold(Sustain { tones: [], hum: 0.0, drone: 0.0 })
  _ = listen(edit synth, 3.0)
  expect peak(listen(edit synth, 0.1)) < 0.0001
}

test "a storm of notes doesn't clip, at any sample rate" {
  var synth = Synth(each(8_000.0, 44_100.0, 96_000.0))
  for _ in 0..200 {
    synth.blow(Puff { tone: Tone { pitch: 1_800.0, pan: 0.5 }, urgency: 1.0 })
  }

  expect listen(edit synth, 0.2).all(both => both.abs() <= 2.0)
}
