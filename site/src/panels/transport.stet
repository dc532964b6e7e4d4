// The controls for playing the day and moving through it.
import icons { Icon }
import ../piece
import ../rules/hours { Second }

const approach_to_noon: Second = hours.noon - 30 * 60

pub view Transport() {
  <div class="transport">
    <button
      class="primary play"
      on.click={if piece.is_playing { piece.pause() } else { piece.play() }}
    >
      if piece.is_playing {
        <Icon name={icons.pause}/>"Pause"
      } else {
        <Icon name={icons.play}/>"Play"
      }
    </button>
    <span class="clock">{hours.clock(piece.second)}</span>
    <input
      type="range"
      aria-label="Time of day"
      aria-valuetext={hours.clock(piece.second)}
      min="0"
      max={hours.minutes_to_dusk}
      value={piece.second / 60}
      on.input={piece.seek(value * 60)}
    />
    <button
      on.click={
        piece.seek(approach_to_noon)
        piece.play()
      }
    >
      "Play from {hours.clock(approach_to_noon)}"
    </button>
  </div>
}
