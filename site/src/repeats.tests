// Some controls count a double click or a held key once, and others count all of it.
import test_tabs { BrowserTab, css }
import ./audio/speaker { Speaker }
import ./helpers { SilentSpeaker, foot, go_to, is_door_open, listed_pours, open_piece }

with test_tabs, Speaker = SilentSpeaker {}

fn day_shown(tab: BrowserTab) -> Text { tab.texts(css(".playing .muted"))[0] }

fn hold(tab: BrowserTab, target: Str, key: Str, repeats: Int) {
  tab.focus(target)
  tab.key_down(key)
  for _ in 0..repeats { tab.key_repeat(key) }
  tab.key_up(key)
}

test "a double click begins one day, and a separate click another" {
  tab = open_piece()
  go_to(tab, 10, 0)
  tab.click("Noon and tomorrow")
  tab.double_click("Begin tomorrow")
  expect day_shown(tab) == "Day 2"
  tab.reload()
  expect day_shown(tab) == "Day 2"
  tab.click("Noon and tomorrow")
  tab.click("Begin tomorrow")
  expect day_shown(tab) == "Day 3"
}

test "a held Enter opens the door once, and a double click still pours two cups" {
  tab = open_piece()
  go_to(tab, 10, 0)
  hold(tab, "The door is open", "enter", 5)
  expect is_door_open(tab)
  tab.press("enter")
  expect not is_door_open(tab)
  tab.double_click("Pour 50 ml a cup")
  expect listed_pours(tab) == ["10:00, Pithos, +100 ml"]
}

test "a held arrow goes on moving a jar" {
  tab = open_piece()
  hold(tab, "Qulla jar", "right", 3)
  expect foot(tab, "qulla") == "translate(591 584.75)"
}
