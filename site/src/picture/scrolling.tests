import test_tabs { css }
import ../audio/speaker { Speaker }
import ../helpers { SilentSpeaker, foot, in_picture, is_door_open, middle, middle_of_jar, open_phone, show_noon, swipe, tap_at }

with test_tabs, Speaker = SilentSpeaker {}

test "on an upright phone, a swipe scrolls from the wall and from the door" {
  tab = open_phone()
  from = each(in_picture(tab, 40.0, 200.0), middle(tab, ".door"))
  expect swipe(tab, from, 0.0, -100.0) > 50.0
  expect not is_door_open(tab)
  show_noon(tab)
  expect tab.is_disabled("Undo today's changes")
}

test "a jar that's carried out of the light stays under the finger, and the page stays still" {
  tab = open_phone()
  (x, y) = middle_of_jar(tab, "matka")
  tab.finger_down(css(".room"), x, y)
  room = tab.bounding_box(css(".room"))
  tab.finger_move(css(".room"), 900.0, 560.0)
  expect tab.count(css("#jar-matka .lit")) == 0
  tab.finger_move(css(".room"), x + 250.0, y - 100.0)
  tab.finger_up()
  expect tab.bounding_box(css(".room")) == room
  expect foot(tab, "matka")?.starts_with("translate(440 388.") == true
}

test "a swipe from just beside a jar scrolls, though that jar has been touched" {
  tab = open_phone()
  (x, y) = middle_of_jar(tab, "zeer")
  for across in [-35.0, -20.0, 0.0] { tap_at(tab, (x + across, y)) }
  expect tab.value("Chosen jar") == "zeer"
  expect swipe(tab, (x - 55.0, y), 0.0, -100.0) > 50.0
  show_noon(tab)
  expect tab.is_disabled("Undo today's changes")
}
