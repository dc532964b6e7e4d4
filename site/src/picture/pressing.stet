// A press in the picture, by mouse or by finger, from when it lands until it lifts.
import browser
import ../piece
import ../rules/notes { Note }
import ../rules/room { Spot }
import ../selection
import ./aim { Target }
import ./carrying
import ./glazing

// A press that strays less than this many pixels is a touch, and mustn't spoil the morning.
const slack = 5.0

// A press's click comes within this many milliseconds of its lifting.
const click_delay = 500.0

// `carried_from` is where a jar stood when the press began to carry it.
data Press { target: Target, pointer: Int, x: F64, y: F64, carried_from: Spot? = none }

var press: Press? = none
var touched: Element? = none
var lifted_at: F64? = none

fn details(event: PointerEvent) -> browser.PointerEvent? {
  browser.event_of(event.handle)?.as<browser.PointerEvent>()
}

// These events have to be the whole picture's, since its width gives the scale.
pub fn land(event: PointerEvent) {
  is_second_finger = details(event)?.is_primary == false
  if event.button != 0 or is_second_finger { return }
  @press = aim.target(event)
    .map(target => Press { target, pointer: event.id, x: event.client_x, y: event.client_y })
  @touched = details(event)?.target?.as<Element>()

  // Otherwise the browser would give the focus to a jar or a door that's only nearby.
  if event.touch and @press?.target is none | some(:note(_)) { event.prevent_default() }
}

// This follows a finger's landing. While the page is still gliding from a swipe, nothing can keep
// that finger from scrolling it, so it isn't a press.
pub fn touch(handle: EventHandle) {
  if browser.event_of(handle)?.cancelable == false { @press = none }
}

pub fn slide(event: PointerEvent) {
  // A menu can take the button's release, so that the page never hears of it.
  if details(event)?.buttons == 0 { cancel(event) }
  held = @press else return
  :jar(jar) = held.target else return
  (across, down) = (event.client_x - held.x, event.client_y - held.y)
  if event.id != held.pointer or (held.carried_from is none and across.hypot(down) < slack) {
    return
  }

  from = held.carried_from else piece.arrangement.spot(jar)
  scale = glazing.width / event.width
  selection.choose_jar(jar)
  carrying.carry(jar, from, across * scale, down * scale)
  @press = Press { ..held, carried_from: from }
}

pub fn lift(event: PointerEvent) {
  @lifted_at = event.time_stamp
  held = @press else return
  if event.id != held.pointer { return }
  @press = none
  match held.target {
    // The keys may have changed the day while the note was held.
    :note(note) => if is_todays(note) { selection.trace_note(note) }
    :jar(jar) => if held.carried_from is none {
      selection.choose_jar(jar)
      selection.trace_latest([jar])
    }
    // As with a button, sliding off the door takes the press back.
    :door => if aim.target(event) is some(:door) { piece.toggle_door() }
  }
}

fn is_todays(note: Note) -> Bool {
  notes.numbered(piece.today.diary(note.jar), note.number) == note
}

// Whether a click comes from a press, which has been dealt with. A screen reader's may not.
pub fn made(click: PointerEvent) -> Bool {
  @lifted_at is some(time) and click.time_stamp - time < click_delay
}

pub fn cancel(event: PointerEvent) {
  if @press?.pointer == event.id { @press = none }
}

// A second finger ends the first one's press, even from outside the picture, and they may then
// pinch. This is heard before `land`.
task end_press_at_the_next { document.on_pointerdown(_ => @press = none, capture: true) }

// `touch-action` does nothing on a part of an <svg>. This listens on the shape that was touched,
// since the finger's events still go there if it leaves the picture, as a note or a jar's light
// may.
task hold_page_still {
  run while @press?.target is some(:jar(_))
  restart on @touched

  shape = @touched else return
  shape.on_touchmove(event => event.prevent_default(), passive: false)
}
