import test_tabs { css, wait }
import ./helpers { clock, go_to, open_piece }

with test_tabs

test "the day waits for Play, and stands still when it's paused" {
  tab = open_piece()
  wait(5s)
  expect clock(tab) == "6:00"
  tab.click("Play")
  wait(10.1s)
  expect clock(tab) == "6:28"
  tab.click("Pause")
  wait(60s)
  tab.click("Play")
  expect clock(tab) == "6:28"
}

test "the day goes on in a hidden tab" {
  tab = open_piece()
  tab.click("Play")
  tab.hide()
  wait(10.1s)
  tab.show()
  expect clock(tab) == "6:28"
}

test "the day rests at noon, and then goes on" {
  tab = open_piece()
  tab.click("Play from 11:30")
  wait(25s)
  expect clock(tab) == "12:00"
  wait(20s)
  expect clock(tab) != "12:00"
}

test "the day stops at dusk, and Play begins it again" {
  tab = open_piece()
  go_to(tab, 17, 55)
  tab.click("Play")
  wait(5s)
  expect clock(tab) == "18:00"
  tab.click("Play")
  expect clock(tab) == "6:00"
}

test "the wall's hot colours have gone by noon" {
  tab = open_piece()
  expect tab.attribute(css(".hot-wall"), "style") == "opacity: 1;"
  go_to(tab, 12, 0)
  expect tab.attribute(css(".hot-wall"), "style") == "opacity: 0;"
}
