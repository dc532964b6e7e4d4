// What a press in the picture is on.
import browser
import ../rules/jars { Jar }
import ../rules/notes { Note }
import ./glazing
import ./rising_notes

pub type Target = note(Note) | jar(Jar) | door

// The event has to be the whole picture's, since its width gives the scale.
pub fn target(event: PointerEvent) -> Target? {
  if on_top(event) is some(seen) { return seen }
  scale = glazing.width / event.width
  :note(try rising_notes.near((event.x * scale, event.y * scale)))
}

fn on_top(event: PointerEvent) -> Target? {
  shape = try element_under(event)?.closest(".chip, .jar, .door")
  if shape.get_attribute("data-note") is some(name) { return :note(try rising_notes.named(name)) }
  if Jar.all.first_where(jar => shape.id == "jar-{jar.name}") is some(jar) { return :jar(jar) }
  :door
}

// A browser sends a finger's events to whatever control is near it, and not to what it's on.
fn element_under(event: PointerEvent) -> Element? {
  if event.touch or event.pen {
    return document.element_from_point(event.client_x, event.client_y)
  }

  browser.event_of(event.handle)?.target?.as<Element>()
}
