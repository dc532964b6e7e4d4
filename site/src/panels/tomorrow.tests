import test_tabs { css, wait }
import ../audio/speaker { Speaker }
import ../helpers {
  SilentSpeaker, clock, day_shown, go_to, hold_key, hummed_pitches, is_door_open, ledger_figure,
  listed_refills, major, open_phone, open_piece, open_window, pour, show_noon,
}

with test_tabs, Speaker = SilentSpeaker {}

// The Pithos should hold 7,000 ml at noon. It loses 480 mg a minute, or 763 in the draught.
test "a door that's opened late is allowed for all of tomorrow morning, which ends pure" {
  tab = open_piece()
  go_to(tab, 10, 0)
  tab.click("The door is open")
  expect listed_refills(tab)[0] == "Pithos, 7,172 ml, +102 ml, 7,274 ml"
  tab.click("Begin tomorrow")
  expect clock(tab) == "6:00" and tab.is_visible("Day 2") and tab.count(css(".refills")) == 0
  expect is_door_open(tab)
  go_to(tab, 12, 0)
  expect hummed_pitches() == major
}

test "only the jar that was moved needs a fresh filling" {
  tab = open_piece()
  for _ in 0..17 { tab.press_in("Qulla jar", "right") }

  // It should hold 3,207.9 ml at noon, and will lose 86.8 in place of 329.0.
  expect listed_refills(tab) == ["Qulla, 3,536 ml, −242 ml, 3,294 ml"]
}

test "tomorrow can be filled for another chord" {
  tab = open_piece()
  show_noon(tab)
  tab.type("Tomorrow's chord", "minor")
  tab.click("Hear noon")
  expect hummed_pitches() == major
  tab.click("Begin tomorrow")
  go_to(tab, 12, 0)
  expect hummed_pitches() == [120, 180, 240, 240, 288, 288, 360, 360, 480, 480, 576, 720]
}

test "dusk offers tomorrow" {
  tab = open_piece()
  go_to(tab, 17, 59)
  tab.click("Play")
  expect not tab.is_visible("Begin tomorrow")
  wait(2s)
  expect tab.is_visible("Begin tomorrow")
}

test "undoing today's changes doesn't bring tomorrow's chord forward" {
  tab = open_piece()
  tab.click("The door is open")
  tab.type("Tomorrow's chord", "seventh")
  tab.click("Undo today's changes")
  tab.click("Hear noon")
  expect hummed_pitches() == major
}

test "tomorrow is filled for tonight's room, even when the slider is taken back before the change" {
  tab = open_piece()
  go_to(tab, 10, 0)
  tab.click("The door is open")
  go_to(tab, 8, 0)
  expect not is_door_open(tab)
  expect listed_refills(tab)[0] == "Pithos, 7,172 ml, +102 ml, 7,274 ml"
  tab.click("Begin tomorrow")
  expect is_door_open(tab)
  expect ledger_figure(tab, "Pithos", "Filled") == "7,274 ml"
}

test "undoing a later day's changes goes back to that day's own room and chord" {
  tab = open_piece()
  tab.click("The door is open")
  tab.type("Tomorrow's chord", "seventh")
  tab.click("Begin tomorrow")
  tab.click("Pause")
  tab.click("The door is open")
  expect tab.is_visible("Noon will be sour")
  tab.click("Undo today's changes")
  expect tab.is_visible("Noon will be pure") and tab.is_visible("Day 2")
  expect is_door_open(tab)
  tab.click("Hear noon")
  expect hummed_pitches() == [120, 180, 240, 240, 300, 300, 360, 420, 480, 480, 600, 840]
}

test "the days are counted" {
  tab = open_piece()
  show_noon(tab)
  for number in 2..=4 {
    tab.click("Begin tomorrow")
    expect tab.is_visible("Day {number}")
  }
}

test "a filling that changes by less than its figures show is said to be under a millilitre" {
  tab = open_piece()
  go_to(tab, 11, 59)
  tab.click("The door is open")
  tab.click("Undo today's changes")
  tab.press_in("Olla jar", "up")
  tab.click("Begin tomorrow")
  tab.press_in("Olla jar", "left")
  expect listed_refills(tab) == ["Olla, 5,273 ml, under 1 ml, 5,273 ml"]
}

test "a double click begins one day, and a separate click another" {
  tab = open_piece()
  go_to(tab, 10, 0)
  show_noon(tab)
  tab.double_click("Begin tomorrow")
  expect day_shown(tab) == "Day 2"
  tab.reload()
  expect day_shown(tab) == "Day 2"
  show_noon(tab)
  tab.click("Begin tomorrow")
  expect day_shown(tab) == "Day 3"
}

// Beginning a day moves things about, so the second half of a press may land on something else.
test "however either button is pressed once, it begins just one day, and does nothing else" {
  set_time_limit(120s)
  tab = if each(false, true) { open_phone() } else { open_piece() }
  if each(false, true) { pour(tab, "olla", 5) } else { show_noon(tab) }
  go_to(tab, 18, 0)
  button = css("{each("aside", ".playing")} button", text: "Begin tomorrow")
  match each("double click", "enter", "space") {
    "double click" => tab.double_click(button)
    key => hold_key(tab, button, key, 5)
  }

  expect day_shown(tab) == "Day 2" and clock(tab) == "6:00" and tab.is_visible("Pause")
  show_noon(tab)
  expect tab.is_disabled("Undo today's changes")
}

test "a double click on any part of dusk's button leaves the new day at dawn" {
  tab = open_window(each(820, 1400), 1000)
  go_to(tab, 18, 0)
  button = tab.bounding_box("Begin tomorrow")
  tab.point_at("Begin tomorrow", each(0.05, 0.5, 0.95) * button.width, button.height / 2.0)
  tab.double_click("Begin tomorrow")
  expect day_shown(tab) == "Day 2" and clock(tab) == "6:00"

  // The slider works again a moment later.
  tab.press_in("Pause", "enter")
  wait(1s)
  tab.click("Time of day")
  expect clock(tab) == "12:00"
}

test "a suspended chord needs three fresh fillings, and outlasts a reload, unlike the chosen jar" {
  tab = open_piece()
  tab.type("Chosen jar", "kendi")
  show_noon(tab)
  tab.type("Tomorrow's chord", "suspended")
  expect listed_refills(tab) == [
    "Matka, 5,885 ml, −643 ml, 5,242 ml",
    "Hydria, 5,531 ml, −700 ml, 4,831 ml",
    "Surahi, 4,413 ml, −536 ml, 3,877 ml",
  ]
  tab.click("Begin tomorrow")
  expect tab.value("Chosen jar") == "kendi"
  tab.reload()
  expect day_shown(tab) == "Day 2" and tab.value("Chosen jar") == "pithos"
  go_to(tab, 12, 0)
  expect tab.texts(css(".mood")) == ["One pure chord"]
  expect ["Matka", "Hydria", "Surahi"].map(title => ledger_figure(tab, title, "Pitch"))
    == ["270.0 Hz", "270.0 Hz", "540.0 Hz"]
}
