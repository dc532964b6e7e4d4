// How the room sounds at this moment.
import math { pi }
import ../picture/glazing
import ../piece
import ../playback
import ../rules/harmony
import ../rules/hours
import ./wording

pub view Gauges() {
  live exact_wobble = harmony.wobble(piece.voices)
  live wobble = @exact_wobble.round_to(1)
  live is_pure = harmony.is_pure(piece.voices)

  <div class="gauges" class.pure={@is_pure}>
    <div class="row">
      <p class="mood">{mood(playback.second, @is_pure, @wobble)}</p>
      <p class="wobble end muted">"{wording.rate(@exact_wobble)} wobbles a second"</p>
    </div>
    <svg viewBox="0 -20 400 40" preserveAspectRatio="none" aria-hidden="true">
      <path d={ribbon(@wobble)}/>
    </svg>
  </div>
}

fn mood(second: Int, is_pure: Bool, wobble: F64) -> Text {
  if is_pure { return "One pure chord" }
  if second == hours.dusk { return "Dusk" }
  if second > hours.noon { return "Unravelling" }
  if second == hours.noon { return "The chord is missed" }
  if wobble < 30.0 { "Sinking toward noon" } else { "Sourly out of tune" }
}

// One second of the fastest wobble, as the outline of its loudness.
fn ribbon(wobble: F64) -> Text {
  edge = List.filled_by(801, step => {
    (F64(step) / 2.0, 2.0 + 17.0 * (pi * wobble * F64(step - 400) / 800.0).cos().abs())
  })

  glazing.polygon(edge + edge.reversed().map(((x, y)) => (x, -y)))
}

expect not ribbon(0.0).contains(" 2.0") and ribbon(2.0).contains("L100.0 2.0L")
