// Carrying a jar across the floor, by pointer or by keys.
import ../piece
import ../rules/jars { Jar }
import ../rules/room { Spot }
import ../selection
import ./glazing { Point }
import ./jar_glass

const key_step = 24

// `shift` is in the picture's units.
pub fn carry(jar: Jar, from: Spot, shift: Point) {
  (across, down) = shift
  x = (F64(from.x) + across).round().to_int_clamped()
  depth = (F64(from.depth) + down / glazing.squash).round().to_int_clamped()
  piece.move_jar(jar, Spot.nearest(x, depth))
}

pub fn press_key(jar: Jar, event: KeyEvent) {
  if event.alt or event.ctrl or event.meta { return }
  match event.key {
    "ArrowLeft" => nudge(jar, -key_step, 0)
    "ArrowRight" => nudge(jar, key_step, 0)
    "ArrowUp" => nudge(jar, 0, -key_step)
    "ArrowDown" => nudge(jar, 0, key_step)
    "Enter" | " " => selection.trace_latest([jar])
    else => return
  }

  // The focus alone doesn't choose a jar, since Tab passes the others on its way to the ladle.
  selection.choose_jar(jar)
  event.prevent_default()
}

fn nudge(jar: Jar, across: Int, along: Int) {
  from = piece.arrangement.spot(jar)
  piece.move_jar(jar, Spot.nearest(from.x + across, from.depth + along))

  // A jar that passes in front of another is moved in the document, and would lose the focus.
  Window.focus(jar_glass.element_id(jar))
}
