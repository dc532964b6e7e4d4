// The small parts that the sounds are built from. A `rate` is in samples a second.
import math { pi, tau }

pub data Stereo { left: F64 = 0.0, right: F64 = 0.0 }

// `pan` goes from 0 at the left to 1 at the right.
pub fn Stereo.mix_in(edit self, sample: F64, pan: F64) {
  @left += sample * (1.0 - pan)
  @right += sample * pan
}

pub type Oscillator { phase: F64 }

pub fn Oscillator.new(phase: F64 = 0.0) -> Oscillator { Oscillator { phase } }

// Moves on by one sample, and returns the part of a cycle that has passed.
pub fn Oscillator.ramp(edit self, pitch: F64, rate: F64) -> F64 {
  @phase += pitch / rate
  @phase -= @phase.floor()
  @phase
}

pub fn Oscillator.sine(edit self, pitch: F64, rate: F64) -> F64 { (tau * @ramp(pitch, rate)).sin() }

pub type Noise { state: u32 }

pub fn Noise.new() -> Noise { Noise { state: 2_463_534_242 } }

// White noise from -1 to 1, by Marsaglia's xorshift.
pub fn Noise.next(edit self) -> F64 {
  @state ^= @state <<% 13
  @state ^= @state >> 17
  @state ^= @state <<% 5
  F64(@state) / 2_147_483_648.0 - 1.0
}

// A band-pass filter, which rings for longer the less damping it has.
pub type Resonator { gain: F64, damping: F64, band: F64 = 0.0, low: F64 = 0.0 }

pub fn Resonator.new(pitch: F64, damping: F64, rate: F64) -> Resonator {
  Resonator { gain: (pi * min(pitch / rate, 0.45)).tan(), damping }
}

pub fn Resonator.next(edit self, input: F64) -> F64 {
  band = (@band + @gain * (input - @low)) / (1.0 + @gain * (@gain + @damping))
  @low += 2.0 * @gain * band
  @band = 2.0 * band - @band
  band
}

// A value that moves smoothly to its goal, since a jump would click.
pub data Glide { now: F64 = 0.0, goal: F64 = 0.0 }

pub fn Glide.next(edit self, seconds: F64, rate: F64) -> F64 {
  @now += (@goal - @now) / (seconds * rate)
  if (@goal - @now).abs() < 1e-9 { @now = @goal }
  @now
}

type Echo { samples: List<F64>, at: Int = 0, muffled: F64 = 0.0 }

// The sound of a stone room, from four echoes that feed one another.
pub type Reverb { echoes: List<Echo> }

pub fn Reverb.new(rate: F64) -> Reverb {
  lengths = [0.0431, 0.0599, 0.0773, 0.0971].map(seconds => (seconds * rate).to_int_clamped(1))
  Reverb { echoes: lengths.map(length => Echo { samples: List.filled(length, 0.0) }) }
}

pub fn Reverb.next(edit self, input: F64) -> Stereo {
  var total = 0.0
  for edit echo in @echoes {
    echo.muffled += 0.45 * (echo.samples[echo.at] - echo.muffled)
    total += echo.muffled
  }

  for edit echo in @echoes {
    // The tiny offset keeps a dying echo out of the subnormal numbers, which are very slow.
    echo.samples[echo.at] = input + 0.84 * (echo.muffled - total / 2.0) + 1e-20
    echo.at = if echo.at + 1 == echo.samples.size { 0 } else { echo.at + 1 }
  }

  Stereo {
    left: @echoes[0].muffled - @echoes[3].muffled,
    right: @echoes[1].muffled - @echoes[2].muffled,
  }
}
