// Where a browser's events aren't what they seem. These are kept apart, so that pressing.stet and
// aim.stet have only the rules.
import browser

// A press's click comes within this many milliseconds of its lifting.
const click_delay = 500.0

var lifted_at: F64? = none

// The browser's own event says more than Stet's does.
fn native(event: PointerEvent) -> browser.PointerEvent? {
  browser.event_of(event.handle)?.as<browser.PointerEvent>()
}

pub fn is_second_finger(event: PointerEvent) -> Bool { native(event)?.is_primary == false }

// A menu can take a button's release, so that the page only learns of it from the next move.
pub fn has_lost_release(event: PointerEvent) -> Bool { native(event)?.buttons == 0 }

// While the page is still gliding from a swipe, nothing can keep a new finger from scrolling it.
pub fn is_gliding(touch_start: EventHandle) -> Bool {
  browser.event_of(touch_start)?.cancelable == false
}

// The element that an event was sent to. For a finger, that may be a control that's only nearby.
pub fn recipient(event: PointerEvent) -> Element? {
  browser.event_of(event.handle)?.target?.as<Element>()
}

// The element that the pointer is really on.
pub fn element_under(event: PointerEvent) -> Element? {
  if event.touch or event.pen {
    return document.element_from_point(event.client_x, event.client_y)
  }

  recipient(event)
}

// Otherwise a finger would give the focus to a jar or a door that's only nearby.
pub fn withhold_focus(landing: PointerEvent) {
  if landing.touch { landing.prevent_default() }
}

// Keeps a finger from scrolling, for as long as the calling task runs. `touch-action` does nothing
// on a part of an <svg>. This listens on the landing's recipient, since the finger's events still
// go there if it leaves the picture, as a note or a jar's light may.
pub fn prevent_scrolling(from: Element) {
  from.on_touchmove(event => event.prevent_default(), passive: false)
}

// The browser follows each lifting with a click, which mustn't count as a second press.
pub fn expect_click(lifting: PointerEvent) { @lifted_at = lifting.time_stamp }

// A screen reader's click may come with no press before it.
pub fn is_echo_of_a_press(click: PointerEvent) -> Bool {
  @lifted_at is some(time) and click.time_stamp - time < click_delay
}
