// Some controls count a double click or a held key once, and others count all of it.
import test_tabs { BrowserTab, css, wait }
import ./audio/speaker { Speaker }
import ./helpers { SilentSpeaker, clock, foot, go_to, is_door_open, listed_pours, open_phone, open_piece, open_window, pour, show_noon }

with test_tabs, Speaker = SilentSpeaker {}

fn day_shown(tab: BrowserTab) -> Text { tab.texts(css(".playing .muted"))[0] }

fn hold(tab: BrowserTab, target: Str, key: Str, repeats: Int) {
  tab.focus(target)
  tab.key_down(key)
  for _ in 0..repeats { tab.key_repeat(key) }
  tab.key_up(key)
}

test "a double click begins one day, and a separate click another" {
  tab = open_piece()
  go_to(tab, 10, 0)
  show_noon(tab)
  tab.double_click("Begin tomorrow")
  expect day_shown(tab) == "Day 2"
  tab.reload()
  expect day_shown(tab) == "Day 2"
  show_noon(tab)
  tab.click("Begin tomorrow")
  expect day_shown(tab) == "Day 3"
}

test "a held Enter opens the door once, and a double click still pours two cups" {
  tab = open_piece()
  go_to(tab, 10, 0)
  hold(tab, "The door is open", "enter", 5)
  expect is_door_open(tab)
  tab.press("enter")
  expect not is_door_open(tab)
  tab.double_click("Pour 50 ml a cup")
  expect listed_pours(tab) == ["10:00, Pithos, +100 ml"]
}

test "a held arrow goes on moving a jar" {
  tab = open_piece()
  hold(tab, "Qulla jar", "right", 3)
  expect foot(tab, "qulla") == "translate(591 584.75)"
}

// Beginning a day moves things about, so the second half of a press may land on something else.
test "however either button is pressed once, it begins just one day, and does nothing else" {
  set_time_limit(120s)
  tab = if each(false, true) { open_phone() } else { open_piece() }
  if each(false, true) { pour(tab, "olla", 5) } else { show_noon(tab) }
  go_to(tab, 18, 0)
  button = css("{each("aside", ".playing")} button", text: "Begin tomorrow")
  match each("double click", "enter", "space") {
    "double click" => tab.double_click(button)
    key => hold(tab, button, key, 5)
  }

  expect day_shown(tab) == "Day 2" and clock(tab) == "6:00" and tab.is_visible("Pause")
  show_noon(tab)
  expect tab.is_disabled("Undo today's changes")
}

test "however long a key is held on the door, it swings once" {
  tab = open_piece()
  (key, repeats) = (each("enter", "space"), each(0..4))
  for is_open in [true, false] {
    hold(tab, "The door is open", key, repeats)
    expect is_door_open(tab) == is_open
  }
}

test "a double click on any part of dusk's button leaves the new day at dawn" {
  tab = open_window(each(820, 1400), 1000)
  go_to(tab, 18, 0)
  button = tab.bounding_box("Begin tomorrow")
  tab.point_at("Begin tomorrow", each(0.05, 0.5, 0.95) * button.width, button.height / 2.0)
  tab.double_click("Begin tomorrow")
  expect day_shown(tab) == "Day 2" and clock(tab) == "6:00"

  // The slider works again a moment later.
  tab.press_in("Pause", "enter")
  wait(1s)
  tab.click("Time of day")
  expect clock(tab) == "12:00"
}
