// The tempo. The day slows as noon nears, rests on it, and gathers speed again.
import ./hours { Second }

const noon = F64(hours.noon)
const dusk = F64(hours.dusk)

// Paces are in seconds of the day for each real second.
const full_pace = 170.0
const slowest_pace = 12.0

// The last 40 minutes of the morning slow evenly, and noon then lasts for nine real seconds.
const slowing_span = 2_400.0
const noon_rest = 9.0

pub type Playhead { pub readonly time: F64, rested: F64 = 0.0 }

pub fn Playhead.new(second: Second) -> Playhead { Playhead { time: F64(second) } }

pub fn Playhead.second(self) -> Second { @time.floor().to_int_clamped(0, hours.dusk) }

pub fn Playhead.advance(edit self, real_seconds: F64) {
  // However long a frame takes, noon is never skipped.
  claim not (old @time < noon and @time > noon)

  // It never runs backward, which would sound notes twice, or on past dusk.
  claim if 0.0 <= old @time <= dusk and real_seconds >= 0.0 { old @time <= @time <= dusk }

  // It doesn't stall on the way, so a morning that's played reaches noon.
  claim if 0.0 <= old @time < noon and 0.001 <= real_seconds <= 1.0 {
    @time == noon or @time >= old @time + 0.01
  }

  if @time == noon and @rested < noon_rest {
    @rested += real_seconds
    return
  }

  next_stop = if @time < noon { noon } else { dusk }
  reached = @time + @pace() * real_seconds
  @time = if reached < next_stop { reached } else { next_stop }
}

// This rises from 0 as the day starts to slow, and is 1 at noon.
pub fn Playhead.stillness(self) -> F64 {
  1.0 - min((@time - noon).abs() / slowing_span, 1.0).sqrt()
}

fn Playhead.pace(self) -> F64 { max(full_pace * (1.0 - @stillness()), slowest_pace) }
