import test_tabs { css, wait }
import ./helpers {
  SilentSpeaker, clock, go_to, hummed_pitches, is_door_open, ledger_row, listed_pours, major,
  open_phone, open_piece, sustained, tuner,
}

with test_tabs, Speaker = SilentSpeaker {}

test "README.md's example spoils noon and rescues it, with the figures that it gives" {
  tab = open_piece()
  tab.click("The door is open")
  expect tab.is_visible("Noon will be sour") and tuner(tab) == "Noon: −22 cents"
  tab.click("Hear noon")
  expect sustained().hum == 1.0 and hummed_pitches() != major
  wait(5.1s)
  expect sustained().hum == 0.0
  tab.click("Rescue noon")
  expect listed_pours(tab).size == 12 and listed_pours(tab)[0] == "6:00, Pithos, +102 ml"
  expect tab.is_visible("Noon will be pure") and tuner(tab) == "Noon: 0 cents"
  tab.click("Play from 11:30")
  wait(27s)
  expect clock(tab) == "12:00" and tab.texts(css(".mood")) == ["One pure chord"]
  expect ledger_row(tab, "Pithos")
    == "Pithos, 7,172 ml, 102 ml, 274 ml, 7,000 ml, 4,000 ml, 120.0 Hz, 54, 657.6 kJ"
}

test "on a phone, dusk offers tomorrow next to the replay, and the slider stays put" {
  tab = open_phone(width: each(360, 390))
  tab.click("The door is open")
  go_to(tab, 17, 59)
  expect tab.texts(css(".playing button")) == ["Play"]
  slider = tab.bounding_box("Time of day")
  go_to(tab, 18, 0)
  offer = css(".playing button", text: "Begin tomorrow")
  expect tab.bounding_box(offer).y == tab.bounding_box("Replay today").y
  expect tab.bounding_box("Time of day") == slider and not tab.overflows_horizontally(css("html"))
  tab.click(offer)
  expect tab.is_visible("Day 2") and is_door_open(tab) and tab.is_focused("Pause")
}

test "the page fits a phone, where a finger can move a jar" {
  tab = open_phone(width: 360)
  tab.finger_down(css(".room"), 700.0, 330.0)
  tab.finger_move(css(".room"), 440.0, 380.0)
  tab.finger_up()
  expect tab.texts(css(".stray .name")) == ["Zeer"]
  expect not tab.overflows_horizontally(css("html"))
}

test "nothing that's done at random breaks the page" {
  set_time_limit(120s)
  open_piece().run_random_steps(80)
}
