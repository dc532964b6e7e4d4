import test_tabs { css }
import ../audio/speaker { Speaker }
import ../helpers {
  SilentSpeaker, change_door_then_kendi, expect_noon_of_door_and_kendi, go_to, hold_key,
  is_door_open, middle, middle_of_note, open_phone, open_piece, open_window, tap_at,
}

with test_tabs, Speaker = SilentSpeaker {}

test "Enter opens the door, and the space bar shuts it again" {
  tab = open_piece()
  tab.press_in("The door is open", "enter")
  expect is_door_open(tab)
  tab.press_in("The door is open", "space")
  expect not is_door_open(tab)
}

test "a held Enter opens the door once" {
  tab = open_piece()
  go_to(tab, 10, 0)
  hold_key(tab, "The door is open", "enter", 5)
  expect is_door_open(tab)
  tab.press("enter")
  expect not is_door_open(tab)
}

test "however long a key is held on the door, it swings once" {
  tab = open_piece()
  (key, repeats) = (each("enter", "space"), each(0..4))
  for is_open in [true, false] {
    hold_key(tab, "The door is open", key, repeats)
    expect is_door_open(tab) == is_open
  }
}

test "two quick clicks on the door open it and shut it" {
  tab = open_window(1400, 1000)
  tab.double_click("The door is open")
  expect not is_door_open(tab) and tab.is_visible("Noon will be pure")
}

test "a press that slides off the door leaves it shut, and one that slides within it opens it" {
  tab = open_window(1400, 1000)
  for (x, opens) in [(600.0, false), (860.0, true)] {
    tab.point_at(css(".room"), 820.0, 240.0)
    tab.pointer_down()
    tab.point_at(css(".room"), x, 240.0)
    tab.pointer_up()
    expect is_door_open(tab) == opens
  }
}

test "a click that no pointer made, as a screen reader's may be, opens the door" {
  tab = open_piece()
  tab.fire_event("The door is open", "click")
  expect is_door_open(tab)
}

test "tapping a note beside the door traces it, and leaves the door and Redo alone" {
  tab = open_phone()
  go_to(tab, 10, 30)
  tap_at(tab, middle(tab, ".door"))
  expect is_door_open(tab)
  tab.tap("Undo today's changes")
  tap_at(tab, middle_of_note(tab, "Ghara 15"))
  expect tab.texts(css(".glance p")) == ["Ghara's note, from the hot air", "Noon will be pure"]
  expect not is_door_open(tab)
  tab.tap("Noon and tomorrow")
  tab.tap("Redo")
  expect is_door_open(tab)
}

// With the focus on the door, a space that was meant to scroll would open it.
test "a tap beside the door doesn't give it the focus, and a tap on it does" {
  tab = open_phone()
  go_to(tab, 10, 30)
  tap_at(tab, middle_of_note(tab, "Ghara 15"))
  expect not tab.is_focused("The door is open")
  tap_at(tab, middle(tab, ".door"))
  expect tab.is_focused("The door is open")
}

test "moving a jar doesn't stop the door from opening later" {
  tab = open_piece()
  change_door_then_kendi(tab)
  go_to(tab, 9, 59)
  expect not is_door_open(tab)
  go_to(tab, 10, 0)
  expect is_door_open(tab)
  expect_noon_of_door_and_kendi(tab)
}
