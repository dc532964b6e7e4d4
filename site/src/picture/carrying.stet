// Carrying a jar across the floor, by pointer or by keys.
import ../piece
import ../rules/jars { Jar }
import ../rules/room { Spot }
import ./glazing { Point }
import ./jar_glass

// `shift` is in the picture's units.
pub fn carry(jar: Jar, from: Spot, shift: Point) {
  (across, down) = shift
  x = (F64(from.x) + across).round().to_int_clamped()
  depth = (F64(from.depth) + down / glazing.squash).round().to_int_clamped()
  piece.move_jar(jar, Spot.nearest(x, depth))
}

// `across` and `along` are in the floor's units.
pub fn nudge(jar: Jar, across: Int, along: Int) {
  from = piece.arrangement.spot(jar)
  piece.move_jar(jar, Spot.nearest(from.x + across, from.depth + along))

  // A jar that passes in front of another is moved in the document, and would lose the focus.
  Window.focus(jar_glass.element_id(jar))
}
