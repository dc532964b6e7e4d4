import test_tabs { BrowserTab, css }
import ../audio/speaker { Speaker }
import ../helpers { SilentSpeaker, click_at, go_to, is_door_open, listed_pours, middle, middle_of_jar, middle_of_note, open_phone, open_piece, open_window, show_noon, tap_at }

with test_tabs, Speaker = SilentSpeaker {}

fn traced(tab: BrowserTab) -> Text { tab.texts(css("aside h2"))[0] }

test "tapping a note beside the door traces it, and leaves the door and Redo alone" {
  tab = open_phone()
  go_to(tab, 10, 30)
  tap_at(tab, middle(tab, ".door"))
  expect is_door_open(tab)
  tab.tap("Undo today's changes")
  tap_at(tab, middle_of_note(tab, "Ghara 15"))
  expect tab.texts(css(".glance p")) == ["Ghara's note, from the hot air", "Noon will be pure"]
  expect not is_door_open(tab)
  tab.tap("Noon and tomorrow")
  tab.tap("Redo")
  expect is_door_open(tab)
}

test "tapping a note beside a jar traces that very note, and chooses no jar" {
  tab = open_phone()
  for (hour, jar, number) in [
    (9, "Kendi", 9), (9, "Hydria", 27), (12, "Botijo", 64), (12, "Ghara", 20),
  ] {
    go_to(tab, hour, 0)
    tap_at(tab, middle_of_note(tab, "{jar} {number}"))
    expect traced(tab) == "{jar}, note {number}"
  }

  expect tab.value("Chosen jar") == "pithos" and not is_door_open(tab)
  show_noon(tab)
  expect tab.is_disabled("Undo today's changes")
}

test "a note that has faded away doesn't take a click on the jar behind it" {
  tab = open_window(1400, 1000)
  go_to(tab, 14, 50)
  tab.type("Chosen jar", "zeer")
  click_at(tab, middle_of_jar(tab, "pithos"))
  expect traced(tab) == "Pithos, note 50" and tab.value("Chosen jar") == "pithos"
  tab.click("Pour 50 ml a cup")
  expect listed_pours(tab) == ["14:50, Pithos, +50 ml"]
}

test "a note in front of a jar takes a click on its own glass, and not one on the jar" {
  tab = open_window(1400, 1000)
  go_to(tab, 9, 0)
  click_at(tab, middle_of_jar(tab, "tinaja"))
  expect traced(tab) == "Tinaja, note 44" and tab.value("Chosen jar") == "tinaja"
  click_at(tab, middle_of_note(tab, "Surahi 69"))
  expect traced(tab) == "Surahi, note 69" and tab.value("Chosen jar") == "tinaja"
}

test "a note is traced if it has risen from under the press, but not if its day has gone" {
  tab = open_window(1400, 1000)
  tab.click("The door is open")
  go_to(tab, 6, 8)
  (x, y) = middle_of_note(tab, "Pithos 1")
  tab.point_at(css(".room"), x, y)
  tab.pointer_down()
  is_undone = each(false, true)
  if is_undone { tab.press_in("Undo today's changes", "enter") } else { go_to(tab, 6, 30) }
  tab.pointer_up()
  expect tab.texts(css(".tracing text")) == if is_undone { [] } else { ["6:06"] }
}

test "a press that slides off the door leaves it shut, and one that slides within it opens it" {
  tab = open_window(1400, 1000)
  for (x, opens) in [(600.0, false), (860.0, true)] {
    tab.point_at(css(".room"), 820.0, 240.0)
    tab.pointer_down()
    tab.point_at(css(".room"), x, 240.0)
    tab.pointer_up()
    expect is_door_open(tab) == opens
  }
}

test "a click that no pointer made, as a screen reader's may be, opens the door" {
  tab = open_piece()
  tab.fire_event("The door is open", "click")
  expect is_door_open(tab)
}

// With the focus on the door, a space that was meant to scroll would open it.
test "a tap beside the door doesn't give it the focus, and a tap on it does" {
  tab = open_phone()
  go_to(tab, 10, 30)
  tap_at(tab, middle_of_note(tab, "Ghara 15"))
  expect not tab.is_focused("The door is open")
  tap_at(tab, middle(tab, ".door"))
  expect tab.is_focused("The door is open")
}

test "two quick clicks on the door open it and shut it" {
  tab = open_window(1400, 1000)
  tab.double_click("The door is open")
  expect not is_door_open(tab) and tab.is_visible("Noon will be pure")
}
