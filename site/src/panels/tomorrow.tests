import test_tabs { css, wait }
import ../audio/speaker { Speaker }
import ../helpers {
  SilentSpeaker, clock, go_to, hummed_pitches, is_door_open, ledger_figure, listed_refills, major,
  open_piece, show_noon,
}

with test_tabs, Speaker = SilentSpeaker {}

// The Pithos should hold 7,000 ml at noon. It loses 480 mg a minute, or 763 in the draught.
test "a door that's opened late is allowed for all of tomorrow morning, which ends pure" {
  tab = open_piece()
  go_to(tab, 10, 0)
  tab.click("The door is open")
  expect listed_refills(tab)[0] == "Pithos, 7,172 ml, +102 ml, 7,274 ml"
  tab.click("Begin tomorrow")
  expect clock(tab) == "6:00" and tab.is_visible("Day 2") and tab.count(css(".refills")) == 0
  expect is_door_open(tab)
  go_to(tab, 12, 0)
  expect hummed_pitches() == major
}

test "only the jar that was moved needs a fresh filling" {
  tab = open_piece()
  for _ in 0..17 { tab.press_in("Qulla jar", "right") }

  // It should hold 3,207.9 ml at noon, and will lose 86.8 in place of 329.0.
  expect listed_refills(tab) == ["Qulla, 3,536 ml, −242 ml, 3,294 ml"]
}

test "tomorrow can be filled for another chord" {
  tab = open_piece()
  show_noon(tab)
  tab.type("Tomorrow's chord", "minor")
  tab.click("Hear noon")
  expect hummed_pitches() == major
  tab.click("Begin tomorrow")
  go_to(tab, 12, 0)
  expect hummed_pitches() == [120, 180, 240, 240, 288, 288, 360, 360, 480, 480, 576, 720]
}

test "dusk offers tomorrow" {
  tab = open_piece()
  go_to(tab, 17, 59)
  tab.click("Play")
  expect not tab.is_visible("Begin tomorrow")
  wait(2s)
  expect tab.is_visible("Begin tomorrow")
}

test "undoing today's changes doesn't bring tomorrow's chord forward" {
  tab = open_piece()
  tab.click("The door is open")
  tab.type("Tomorrow's chord", "seventh")
  tab.click("Undo today's changes")
  tab.click("Hear noon")
  expect hummed_pitches() == major
}

test "tomorrow is filled for tonight's room, even when the slider is taken back before the change" {
  tab = open_piece()
  go_to(tab, 10, 0)
  tab.click("The door is open")
  go_to(tab, 8, 0)
  expect not is_door_open(tab)
  expect listed_refills(tab)[0] == "Pithos, 7,172 ml, +102 ml, 7,274 ml"
  tab.click("Begin tomorrow")
  expect is_door_open(tab)
  expect ledger_figure(tab, "Pithos", "Filled") == "7,274 ml"
}

test "undoing a later day's changes goes back to that day's own room and chord" {
  tab = open_piece()
  tab.click("The door is open")
  tab.type("Tomorrow's chord", "seventh")
  tab.click("Begin tomorrow")
  tab.click("Pause")
  tab.click("The door is open")
  expect tab.is_visible("Noon will be sour")
  tab.click("Undo today's changes")
  expect tab.is_visible("Noon will be pure") and tab.is_visible("Day 2")
  expect is_door_open(tab)
  tab.click("Hear noon")
  expect hummed_pitches() == [120, 180, 240, 240, 300, 300, 360, 420, 480, 480, 600, 840]
}

test "the days are counted" {
  tab = open_piece()
  show_noon(tab)
  for number in 2..=4 {
    tab.click("Begin tomorrow")
    expect tab.is_visible("Day {number}")
  }
}

test "a filling that changes by less than its figures show is said to be under a millilitre" {
  tab = open_piece()
  go_to(tab, 11, 59)
  tab.click("The door is open")
  tab.click("Undo today's changes")
  tab.press_in("Olla jar", "up")
  tab.click("Begin tomorrow")
  tab.press_in("Olla jar", "left")
  expect listed_refills(tab) == ["Olla, 5,273 ml, under 1 ml, 5,273 ml"]
}
