import test_tabs { BrowserTab, css }
import ../audio/speaker { Speaker }
import ../helpers {
  SilentSpeaker, foot, go_to, has_nothing_to_undo, middle_of_jar, open_phone, swipe,
}

with test_tabs, Speaker = SilentSpeaker {}

// On a phone that's 390 wide, a pixel is this many of the picture's units.
const pixel = 2.7

// The fingers spread by 30 pixels each, in two goes. The first lands on `first`.
fn pinch(tab: BrowserTab, first: (F64, F64), second: (F64, F64)) {
  tab.finger_down(css(".room"), first.0, first.1)
  tab.finger_down(css(".room"), second.0, second.1, finger: 2)
  away = if first.1 > second.1 { pixel } else { -pixel }
  for spread in [6.0, 30.0] {
    tab.finger_move(css(".room"), first.0, first.1 + spread * away)
    tab.finger_move(css(".room"), second.0, second.1 - spread * away, finger: 2)
  }

  tab.finger_up()
  tab.finger_up(finger: 2)
}

test "a pinch with a finger on the Zeer leaves it, where one finger alone moves it" {
  tab = open_phone()
  go_to(tab, 9, 0)
  (x, y) = middle_of_jar(tab, "zeer")
  pinch(tab, (x, y), (x, y - 100.0 * pixel))
  expect tab.texts(css(".glance p"))[1] == "Noon will be pure" and has_nothing_to_undo(tab)
  expect swipe(tab, (x, y), 0.0, 30.0) == 0.0 and foot(tab, "zeer") != "translate(700 378.5)"
  expect tab.texts(css(".glance p"))[1] == "Noon will be sour"
}
