// Makes the piece's sound, sample by sample: the jars' hum, their notes, and the drone of the heat.
import ../rules/jars { jar_count }
import ./signal { Glide, Noise, Oscillator, Resonator, Reverb, Stereo }

const most_breaths = 48

pub data Tone { pitch: F64, pan: F64 }

// The sounds that last. `hum` and `drone` are levels from 0 to 1.
pub data Sustain { tones: List<Tone>, hum: F64, drone: F64 }

// A note. `urgency` goes from 0 for a long soft murmur to 1 for a quick bright puff.
pub data Puff { tone: Tone, urgency: F64 }

type Hum { wave: Oscillator, loudness: F64, pitch: Glide = Glide {}, pan: Glide = Glide {} }

// The second harmonic is what lets a jar beat against one that's an octave higher.
fn Hum.next(edit self, rate: F64) -> F64 {
  sine = @wave.sine(@pitch.next(0.04, rate), rate)
  (second, third) = (2.0 * sine * sine - 1.0, sine * (3.0 - 4.0 * sine * sine))
  @loudness * (sine + 0.22 * second + 0.07 * third)
}

type Breath {
  puff: Puff,
  wave: Oscillator = Oscillator(),
  hollow: Resonator,
  lip: Resonator,
  swell: Glide = Glide { goal: 1.0 },
  fade: Glide = Glide { now: 1.0 },
}

fn Breath.new(puff: Puff, rate: F64) -> Breath {
  pitch = puff.tone.pitch
  Breath {
    puff,
    hollow: Resonator(pitch, 0.05, rate),
    lip: Resonator(900.0 + 2.0 * pitch, 0.9, rate),
  }
}

// A blown jar is a pure tone, the rush of air that rings round it, and a hiss at the lip.
fn Breath.next(edit self, air: F64, rate: F64) -> F64 {
  urgency = @puff.urgency
  fade = @fade.next(0.6 - 0.45 * urgency, rate)
  loudness = @swell.next(0.2 - 0.18 * urgency, rate) * fade * (0.65 + 0.35 * urgency)
  loudness
    * (@wave.sine(@puff.tone.pitch, rate) + 0.7 * @hollow.next(air) + 0.8 * fade * @lip.next(air))
}

type Drone { low: Oscillator, high: Oscillator, throat: Resonator, wings: Resonator }

fn Drone.new(rate: F64) -> Drone {
  Drone {
    low: Oscillator(),
    high: Oscillator(),
    throat: Resonator(420.0, 1.6, rate),
    wings: Resonator(3_700.0, 0.2, rate),
  }
}

// Two sawtooths that belong to none of the chords, and a cicada's rasp that pulses with them.
fn Drone.next(edit self, air: F64, rate: F64) -> F64 {
  saw = @low.ramp(63.5, rate) + @high.ramp(64.1, rate) - 1.0
  2.0 * @throat.next(saw) + 0.3 * @wings.next(air * saw * saw)
}

pub type Synth {
  rate: F64,
  hums: List<Hum>,
  hum_level: Glide = Glide {},
  breaths: List<Breath> = [],
  drone: Drone,
  drone_level: Glide = Glide {},
  noise: Noise = Noise(),
  reverb: Reverb,
}

pub fn Synth.new(rate: F64) -> Synth {
  // Twins are unequally loud, or they could come to rest out of phase at noon, and cancel.
  hums = List.filled_by(jar_count, index => Hum {
    wave: Oscillator(F64(index) * 0.382),
    loudness: (if index % 2 == 0 { 1.0 } else { 0.55 }) * (1.0 - 0.045 * F64(index)),
  })

  Synth { rate, hums, drone: Drone(rate), reverb: Reverb(rate) }
}

pub fn Synth.hold(edit self, sustain: Sustain) {
  @hum_level.goal = sustain.hum
  @drone_level.goal = sustain.drone
  for index, tone in sustain.tones {
    edit hum = @hums[index]
    hum.pitch.goal = tone.pitch
    hum.pan.goal = tone.pan

    // After a silence there's no pitch to slide from.
    if @hum_level.now < 0.01 { hum.pitch.now = tone.pitch }
  }
}

pub fn Synth.blow(edit self, puff: Puff) {
  if @breaths.size == most_breaths { _ = @breaths.remove(0) }
  @breaths.push(Breath(puff, @rate))
}

// The block's samples are left and right in turn.
pub fn Synth.fill(edit self, edit block: [F32]) {
  for frame in 0..block.size / 2 {
    sample = @next()
    block[2 * frame] = F32(soften(sample.left))
    block[2 * frame + 1] = F32(soften(sample.right))
  }

  @breaths.retain(breath => breath.fade.now > 0.002)
}

fn Synth.next(edit self) -> Stereo {
  var out = Stereo {}
  for edit breath in @breaths {
    out.mix_in(0.24 * breath.next(@noise.next(), @rate), breath.puff.tone.pan)
  }

  // Only the notes echo. An echo of a sliding hum would add a wobble that no jar has caused.
  echo = @reverb.next(out.left + out.right)
  out.left += 0.11 * echo.left
  out.right += 0.11 * echo.right

  hum_level = 0.15 * @hum_level.next(0.25, @rate)
  for edit hum in @hums {
    out.mix_in(hum_level * hum.next(@rate), hum.pan.next(0.04, @rate))
  }

  out.mix_in(0.2 * @drone_level.next(0.3, @rate) * @drone.next(@noise.next(), @rate), 0.5)
  out
}

// Leaves a quiet sample almost as it is, and bends a loud one so that it stays inside ±1.
fn soften(sample: F64) -> F64 {
  square = sample * sample
  sample / (1.0 + square * square).sqrt().sqrt()
}
