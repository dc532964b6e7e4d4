import test_tabs
import ../audio/speaker { Speaker }
import ../helpers {
  SilentSpeaker, has_nothing_to_undo, in_picture, is_door_open, middle, open_phone, swipe,
}

with test_tabs, Speaker = SilentSpeaker {}

test "on an upright phone, a swipe scrolls from the wall and from the door" {
  tab = open_phone()
  from = each(in_picture(tab, 40.0, 200.0), middle(tab, ".door"))
  expect swipe(tab, from, 0.0, -100.0) > 50.0
  expect not is_door_open(tab) and has_nothing_to_undo(tab)
}
