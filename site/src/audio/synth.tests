import math { tau }

const rate = 8_000.0

// Returns both channels added together.
fn listen(edit synth: Synth, seconds: F64) -> List<F64> {
  var heard = List<F64>(), block = List.filled(200, F32(0.0))
  while F64(heard.size) < seconds * synth.rate {
    synth.fill(edit block)
    for pair in block.chunks(2) { heard.push(F64(pair[0]) + F64(pair[1])) }
  }

  heard
}

// The amplitude of one pitch in a sound.
fn strength(sound: [F64], pitch: F64) -> F64 {
  var sine = 0.0, cosine = 0.0
  for index, sample in sound {
    sine += sample * (tau * pitch * F64(index) / rate).sin()
    cosine += sample * (tau * pitch * F64(index) / rate).cos()
  }

  2.0 * sine.hypot(cosine) / F64(sound.size)
}

fn peak(sound: [F64]) -> F64 {
  var highest = 0.0
  for sample in sound { highest = max(highest, sample.abs()) }
  highest
}

fn humming(pitches: [F64], drone: F64 = 0.0) -> Synth {
  var synth = Synth(rate)
  synth.hums.truncate(pitches.size)
  synth.hold(Sustain { tones: pitches.map(pitch => Tone { pitch, pan: 0.5 }), hum: 1.0, drone })
  _ = listen(edit synth, 2.0)
  synth
}

// How many times in two seconds the sound sinks well below its loudest.
fn count_beats(take synth: Synth) -> Int {
  levels = listen(edit synth, 2.0).chunks(200).map(chunk => peak(chunk))
  is_low = levels.map(level => level < 0.7 * peak(levels))
  List
    .filled_by(levels.size, at => is_low[at] and not is_low[(at + 1) % levels.size])
    .count(it => it)
}

test "twins three hertz apart beat three times a second, and in tune they're still" {
  expect count_beats(humming([243.0, 240.0])) == 6
  expect count_beats(humming([240.0, 240.0])) == 0
}

test "a jar hums at its pitch" {
  var synth = humming([300.0])
  sound = listen(edit synth, 1.0)
  expect strength(sound, 300.0) > 0.1
  expect strength(sound, 299.0) < 0.001 and strength(sound, 301.0) < 0.001
}

test "a note sounds at its pitch, and dies away" {
  var synth = Synth(rate)
  expect peak(listen(edit synth, 0.1)) < 1e-9
  synth.blow(Puff { tone: Tone { pitch: 480.0, pan: 0.5 }, urgency: each(0.0, 1.0) })
  sound = listen(edit synth, 0.5)
  expect strength(sound, 480.0) > 5.0 * max(strength(sound, 440.0), strength(sound, 520.0))
  _ = listen(edit synth, 6.0)
  expect synth.breaths.is_empty() and peak(listen(edit synth, 0.1)) < 0.001
}

test "the drone fades to silence" {
  var synth = humming([], drone: 1.0)
  expect peak(listen(edit synth, 1.0)) > 0.05
  synth.hold(Sustain { tones: [], hum: 0.0, drone: 0.0 })
  _ = listen(edit synth, 3.0)
  expect peak(listen(edit synth, 0.1)) < 0.0001
}

test "a storm of notes doesn't clip, at any sample rate" {
  var synth = Synth(each(8_000.0, 44_100.0, 96_000.0))
  for _ in 0..200 {
    synth.blow(Puff { tone: Tone { pitch: 1_800.0, pan: 0.5 }, urgency: 1.0 })
  }

  expect listen(edit synth, 0.2).all(both => both.abs() <= 2.0)
}
