// A press in the picture, by mouse or by finger. It's aimed when it lands, carries a jar if it
// slides, and acts when it lifts, unless it has been called off. The events have to be the whole
// picture's, since its width gives the scale.
import browser
import ../piece
import ../rules/notes { Note }
import ../rules/room { Spot }
import ../selection
import ./aim { Target }
import ./carrying
import ./glazing
import ./quirks

// A press that strays less than this many pixels is a touch, and mustn't spoil the morning.
const slack = 5.0

// `carried_from` is where a jar stood when the press began to carry it.
data Press { target: Target, pointer: Int, x: F64, y: F64, carried_from: Spot? = none }

var press: Press? = none
var landed_on: Element? = none

pub fn land(event: PointerEvent) {
  if event.button != 0 or quirks.is_second_finger(event) { return }
  @press = aim.target(event)
    .map(target => Press { target, pointer: event.id, x: event.client_x, y: event.client_y })
  @landed_on = quirks.recipient(event)
  if @press?.target is none | some(:note(_)) { quirks.withhold_focus(event) }
}

pub fn slide(event: PointerEvent) {
  if quirks.has_lost_release(event) { call_off(event) }
  held = @press else return
  :jar(jar) = held.target else return
  (across, down) = (event.client_x - held.x, event.client_y - held.y)
  if event.id != held.pointer or (held.carried_from is none and across.hypot(down) < slack) {
    return
  }

  from = held.carried_from else piece.arrangement.spot(jar)
  selection.choose_jar(jar)
  carrying.carry(jar, from, glazing.from_pixels((across, down), event.width))
  @press = Press { ..held, carried_from: from }
}

pub fn lift(event: PointerEvent) {
  quirks.expect_click(event)
  held = @press else return
  if event.id != held.pointer { return }
  @press = none
  match held.target {
    // The keys may have changed the day while the note was held.
    :note(note) => if is_todays(note) { selection.trace_note(note) }
    :jar(jar) => if held.carried_from is none {
      selection.choose_jar(jar)
      selection.trace_latest([jar])
    }
    // As with a button, sliding off the door takes the press back.
    :door => if aim.target(event) is some(:door) { piece.toggle_door() }
  }
}

fn is_todays(note: Note) -> Bool {
  notes.numbered(piece.today.diary(note.jar), note.number) == note
}

pub fn call_off(event: PointerEvent) {
  if @press?.pointer == event.id { @press = none }
}

// A finger that lands on a gliding page presses nothing. This is heard just after `land`.
pub fn call_off_if_gliding(touch_start: EventHandle) {
  if quirks.is_gliding(touch_start) { @press = none }
}

// A second finger ends the first one's press, even from outside the picture, and they may then
// pinch. This is heard before `land`.
task call_off_at_the_next_landing { document.on_pointerdown(_ => @press = none, capture: true) }

// A finger on a jar carries it, and doesn't scroll.
task hold_page_still {
  run while @press?.target is some(:jar(_))
  restart on @landed_on

  if @landed_on is some(shape) { quirks.prevent_scrolling(shape) }
}
