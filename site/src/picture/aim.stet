// What a press in the picture is on.
import ../rules/jars { Jar }
import ../rules/notes { Note }
import ./door
import ./glazing
import ./jar_glass
import ./quirks
import ./rising_notes

pub type Target = note(Note) | jar(Jar) | door

// The event has to be the whole picture's, since its width gives the scale.
pub fn target(event: PointerEvent) -> Target? {
  if on_top(event) is some(seen) { return seen }
  :note(try rising_notes.near(glazing.from_pixels((event.x, event.y), event.width)))
}

// Each file that draws a thing knows its own shapes, and no shape belongs to two of them.
fn on_top(event: PointerEvent) -> Target? {
  shape = try quirks.element_under(event)
  if rising_notes.note_drawn_by(shape) is some(note) { return :note(note) }
  if jar_glass.jar_drawn_by(shape) is some(jar) { return :jar(jar) }
  if door.is_drawn_by(shape) { :door } else { none }
}
