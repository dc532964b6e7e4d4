import test_tabs { css }
import ./helpers { SilentSpeaker, go_to, is_door_open, open_phone, open_piece }

with test_tabs, Speaker = SilentSpeaker {}

test "on a phone, dusk offers tomorrow next to the replay, and the slider stays put" {
  tab = open_phone(width: each(360, 390))
  tab.click("The door is open")
  go_to(tab, 17, 59)
  expect tab.texts(css(".playing button")) == ["Play"]
  slider = tab.bounding_box("Time of day")
  go_to(tab, 18, 0)
  offer = css(".playing button", text: "Begin tomorrow")
  expect tab.bounding_box(offer).y == tab.bounding_box("Replay today").y
  expect tab.bounding_box("Time of day") == slider and not tab.overflows_horizontally(css("html"))
  tab.click(offer)
  expect tab.is_visible("Day 2") and is_door_open(tab) and tab.is_focused("Pause")
}

test "the page fits a phone, where a finger can move a jar" {
  tab = open_phone(width: 360)
  tab.finger_down(css(".room"), 700.0, 330.0)
  tab.finger_move(css(".room"), 440.0, 380.0)
  tab.finger_up()
  expect tab.texts(css(".stray .name")) == ["Zeer"]
  expect not tab.overflows_horizontally(css("html"))
}

test "nothing that's done at random breaks the page" {
  set_time_limit(120s)
  open_piece().run_random_steps(80)
}
