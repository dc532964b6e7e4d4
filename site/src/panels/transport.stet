// The controls for playing the day and moving through it.
import icons { Icon }
import ../audio/speaker
import ../piece
import ../rules/hours { Second }

const approach_to_noon: Second = hours.noon - 30 * 60

pub view Transport() {
  <div class="transport">
    <button
      class="primary play"
      on.click={if piece.is_playing { piece.pause() } else { piece.play() }}
    >
      if piece.is_playing {
        <Icon name={icons.pause}/>"Pause"
      } else {
        <Icon name={icons.play}/>"Play"
      }
    </button>
    <span class="muted">"Day {piece.day_number}"</span>
    <span class="clock">{hours.clock(piece.second)}</span>
    <input
      type="range"
      aria-label="Time of day"
      aria-valuetext={hours.clock(piece.second)}
      min="0"
      max={hours.minutes_to_dusk}
      value={piece.second / 60}
      on.input={piece.seek(value * 60)}
    />
    <button
      on.click={
        piece.seek(approach_to_noon)
        piece.play()
      }
    >
      "Play from {hours.clock(approach_to_noon)}"
    </button>
    <button
      class="icon"
      aria-label="Mute"
      aria-pressed={piece.is_muted}
      on.click={piece.toggle_mute()}
    >
      <Icon name={if piece.is_muted { icons.volume_x } else { icons.volume_2 }}/>
    </button>
  </div>
  if speaker.is_unavailable {
    <p role="alert" class="alert warning">
      "There's no sound, since that needs Web Audio and a page that's served by https."
    </p>
  }
}
