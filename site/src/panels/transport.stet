// The controls for playing the day and moving through it.
import icons { Icon }
import ../audio/speaker
import ../piece
import ../playback
import ../rules/hours { Second }

const approach_to_noon: Second = hours.noon - 30 * 60

// Dusk's "Begin tomorrow" goes at the first click, so it can't refuse a second by `click_count`, as
// the one in tomorrow.stet does. The slider widens into its place, and would take that click.
action shield_slider() {
  restart if running

  await sleep(500ms)
}

pub view Transport() {
  <div class="transport">
    <Playing/>
    <Seeking/>
  </div>
  if speaker.is_unavailable {
    <p role="alert" class="alert warning">
      "There's no sound, since that needs Web Audio and a page that's served by https."
    </p>
  }
}

view Playing() {
  live is_dusk = playback.second == hours.dusk

  fn begin_tomorrow() {
    // The button that was pressed goes with the dusk.
    Window.focus("play")
    shield_slider()
    piece.begin_tomorrow()
  }

  <div class="playing">
    <button
      id="play"
      class="primary play"
      on.click={if playback.is_playing { playback.pause() } else { playback.play() }}
    >
      if playback.is_playing {
        <Icon name={icons.pause}/>"Pause"
      } else if @is_dusk {
        <Icon name={icons.rotate_ccw}/>"Replay today"
      } else {
        <Icon name={icons.play}/>"Play"
      }
    </button>
    if @is_dusk {
      <button on.click={begin_tomorrow()}>"Begin tomorrow"</button>
    }
    <span class="muted">"Day {piece.day_number}"</span>
    <span class="clock">{hours.clock(playback.second)}</span>
  </div>
}

view Seeking() {
  <div class="seeking">
    <input
      type="range"
      class.shielded={shield_slider.running}
      aria-label="Time of day"
      aria-valuetext={hours.clock(playback.second)}
      min="0"
      max={hours.minutes_to_dusk}
      value={playback.second / 60}
      on.input={playback.seek(value * 60)}
    />
    <button
      on.click={
        playback.seek(approach_to_noon)
        playback.play()
      }
    >
      "Play from {hours.clock(approach_to_noon)}"
    </button>
    <button
      class="icon"
      aria-label="Mute"
      aria-pressed={playback.is_muted}
      on.click={playback.toggle_mute()}
    >
      <Icon name={if playback.is_muted { icons.volume_x } else { icons.volume_2 }}/>
    </button>
  </div>
}
