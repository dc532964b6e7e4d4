import test_tabs
import ../audio/speaker { Speaker }
import ../helpers { SilentSpeaker, foot, go_to, hold_key, open_piece }

with test_tabs, Speaker = SilentSpeaker {}

test "the arrow keys move a jar as far as the wall, from that moment on" {
  tab = open_piece()
  go_to(tab, 9, 0)
  tab.focus("Amphora jar")
  for _ in 0..10 { tab.press("up") }
  expect foot(tab, "amphora") == "translate(905 367.5)" and tab.is_focused("Amphora jar")
  go_to(tab, 8, 59)
  expect foot(tab, "amphora") == "translate(905 477.5)"
}

test "a held arrow goes on moving a jar" {
  tab = open_piece()
  hold_key(tab, "Qulla jar", "right", 3)
  expect foot(tab, "qulla") == "translate(591 584.75)"
}

test "Alt+Left is left to the browser" {
  tab = open_piece()
  tab.press_in("Olla jar", "alt+left")
  expect foot(tab, "olla") == "translate(405 496.75)"
}

test "no shortcut moves a jar or traces it" {
  tab = open_piece()
  key = each("left", "right", "up", "down", "enter", "space")
  for held in ["alt", "ctrl", "meta"] { tab.press_in("Olla jar", "{held}+{key}") }
  expect foot(tab, "olla") == "translate(405 496.75)" and tab.is_visible("Every note has a cause")
  tab.press(key)
  expect not tab.is_visible("Every note has a cause")
}
