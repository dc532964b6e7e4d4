// Carrying a jar across the floor, by pointer or by keys.
import browser
import ../piece
import ../rules/jars { Jar }
import ../rules/room { Spot }
import ./glazing

// A press that strays less than this many pixels is a touch, and mustn't spoil the morning.
const slack = 5.0
const key_step = 24

data Grip { jar: Jar, pointer: Int, from: Spot, x: F64, y: F64, has_moved: Bool = false }

var grip: Grip? = none

fn details(event: PointerEvent) -> browser.PointerEvent? {
  browser.event_of(event.handle)?.as<browser.PointerEvent>()
}

pub fn pick_up(jar: Jar, event: PointerEvent) {
  // A first finger can always take over, so a grip that's left behind can't lock the jars.
  is_second_finger = @grip is not none and details(event)?.is_primary == false
  if event.button != 0 or is_second_finger { return }
  piece.choose_jar(jar)
  from = piece.arrangement.spot(jar)
  @grip = Grip { jar, pointer: event.id, from, x: event.client_x, y: event.client_y }
}

// The event has to be the whole picture's, since its width gives the scale.
pub fn carry(event: PointerEvent) {
  // A menu can take the button's release, so that the page never hears of it.
  if details(event)?.buttons == 0 { let_go(event) }
  held = @grip else return
  (across, down) = (event.client_x - held.x, event.client_y - held.y)
  if event.id != held.pointer or (not held.has_moved and across.hypot(down) < slack) { return }

  scale = glazing.width / event.width
  x = (F64(held.from.x) + across * scale).round().to_int_clamped()
  depth = (F64(held.from.depth) + down * scale / glazing.squash).round().to_int_clamped()
  piece.move_jar(held.jar, Spot.nearest(x, depth))
  @grip = Grip { ..held, has_moved: true }
}

pub fn put_down(event: PointerEvent) {
  held = @grip else return
  if event.id != held.pointer { return }
  if not held.has_moved { piece.trace_latest([held.jar]) }
  let_go(event)
}

pub fn let_go(event: PointerEvent) {
  if @grip?.pointer == event.id { @grip = none }
}

pub fn press_key(jar: Jar, event: KeyEvent) {
  if event.alt or event.ctrl or event.meta { return }
  match event.key {
    "ArrowLeft" => nudge(jar, -key_step, 0)
    "ArrowRight" => nudge(jar, key_step, 0)
    "ArrowUp" => nudge(jar, 0, -key_step)
    "ArrowDown" => nudge(jar, 0, key_step)
    "Enter" | " " => piece.trace_latest([jar])
    else => return
  }

  // The focus alone doesn't choose a jar, since Tab passes the others on its way to the ladle.
  piece.choose_jar(jar)
  event.prevent_default()
}

fn nudge(jar: Jar, across: Int, along: Int) {
  from = piece.arrangement.spot(jar)
  piece.move_jar(jar, Spot.nearest(from.x + across, from.depth + along))

  // A jar that passes in front of another is moved in the document, and would lose the focus.
  Window.focus("jar-{jar.name}")
}
