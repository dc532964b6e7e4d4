// Playing the day: where the clock is, how it moves, and what's heard.
import ./audio/mix
import ./audio/speaker { Speaker }
import ./piece
import ./rules/hours { Second }
import ./rules/notes { Note }
import ./rules/playhead { Playhead }
import ./selection

// After a longer gap, as when a laptop has slept, the piece goes on from where it was.
const longest_step = 250ms

pub var position = Playhead(0)
pub var is_playing = false
pub var is_muted = false
var last_step = Clock.monotonic()

pub live second: Second = @position.second()
pub live whole_minute: Second = @second - @second % 60

live sustain = if @is_muted {
  mix.silence
} else if hear_noon.running {
  mix.sustain(piece.today, Playhead(hours.noon))
} else if @is_playing {
  mix.sustain(piece.today, @position)
} else {
  mix.silence
}

pub fn play() {
  Speaker.wake()
  if @second == hours.dusk { seek(0) }
  @last_step = Clock.monotonic()
  @is_playing = true
}

pub fn pause() { @is_playing = false }

pub fn seek(to: Second) { @position = Playhead(to) }

pub fn toggle_mute() { @is_muted = not @is_muted }

pub fn sound_again(note: Note) {
  Speaker.wake()
  sound(note)
}

// Goes back to dawn, and cuts short any forecast that's being heard.
pub fn rewind() {
  hear_noon.stop()
  seek(0)
}

// While this runs, noon is heard in place of the present.
pub action hear_noon() {
  restart if running

  Speaker.wake()
  @is_muted = false
  await sleep(5s)
}

fn step() {
  before = @second
  now = Clock.monotonic()
  @position.advance(min(now - @last_step, longest_step).float_seconds())
  @last_step = now
  if not hear_noon.running {
    for note in notes.of_all_jars(piece.today, before, @second) { sound(note) }
  }

  if @second == hours.dusk {
    pause()
    selection.show(:noon)
  }
}

fn sound(note: Note) {
  if not @is_muted { Speaker.blow(mix.puff(piece.today, note)) }
}

task hum {
  restart on @sustain

  Speaker.hold(@sustain)
}

task step_each_frame {
  run while @is_playing

  loop {
    _ = await Window.next_frame()
    step()
  }
}

// A hidden tab gets no frames, but the music should go on.
task step_while_hidden {
  run while @is_playing

  loop {
    await sleep(40ms)
    if not Window.is_visible() { step() }
  }
}
