import test_tabs { BrowserTab, css, wait }
import ../audio/speaker { Speaker }
import ../helpers {
  SilentSpeaker, foot, go_to, listed_refills, notices, open_piece, open_window, tomorrows_filling,
}

with test_tabs, Speaker = SilentSpeaker {}

// Points at a place in the picture's own units.
fn point(tab: BrowserTab, x: F64, y: F64) { tab.point_at(css(".room"), x, y) }

// At this size, a unit of the picture is 1.25 pixels, so a drag has to be scaled.
test "a jar follows the pointer past the others, and stays where it's dropped" {
  tab = open_window(1800, 1192)
  point(tab, 700.0, 330.0)
  tab.pointer_down()
  point(tab, 700.0, 500.0)
  point(tab, 880.0, 550.0)
  tab.pointer_up()
  point(tab, 500.0, 500.0)
  expect foot(tab, "zeer") == "translate(880 598.5)"
  expect tab.texts(css(".jar text")).last() == "Zeer"
}

test "a shaky touch traces a jar's latest note, and doesn't move it" {
  tab = open_window(1800, 1192)
  go_to(tab, 7, 0)
  point(tab, 700.0, 330.0)
  tab.pointer_down()
  point(tab, 702.0, 332.0)
  tab.pointer_up()
  expect foot(tab, "zeer") == "translate(700 378.5)" and tab.is_visible("Zeer, note 5")
}

test "only the main button picks a jar up" {
  tab = open_window(1800, 1192)
  tab.right_click("Zeer jar")
  expect not tab.is_visible("Zeer, note 1")
  tab.click("Zeer jar")
  expect tab.is_visible("Zeer, note 1")
}

test "a jar that's pushed against another isn't drawn inside it" {
  tab = open_window(1800, 1192)
  tab.press_in("Tinaja jar", "up")
  for _ in 0..8 { tab.press("left") }
  pithos = tab.bounding_box(css("#jar-pithos .outline"))
  tinaja = tab.bounding_box(css("#jar-tinaja .outline"))
  expect 0.0 <= tinaja.x - (pithos.x + pithos.width) < 10.0
}

test "a touch that's interrupted leaves its jar, and the next touch works" {
  tab = open_window(1800, 1192)
  tab.finger_down(css(".room"), 700.0, 330.0)
  tab.cancel_touch()
  tab.tap("Pithos jar")
  expect foot(tab, "zeer") == "translate(700 378.5)" and tab.is_visible("Pithos, note 1")
}

test "a jar's later move outlasts the door's changes, and is replaced by its own earlier one" {
  tab = open_piece()
  go_to(tab, 11, 50)
  tab.press_in("Olla jar", "down")
  go_to(tab, 11, 30)
  for _ in 0..2 { tab.click("The door is open") }
  go_to(tab, 11, 49)
  expect foot(tab, "olla") == "translate(405 496.75)"
  go_to(tab, 11, 50)
  expect foot(tab, "olla")?.starts_with("translate(405 509.95") == true
  expect listed_refills(tab) == ["Olla, 5,254 ml, −21 ml, 5,233 ml"]

  go_to(tab, 9, 0)
  tab.press_in("Olla jar", "up")
  go_to(tab, 11, 50)
  expect foot(tab, "olla") == "translate(405 483.55)"
  expect tab.texts(css(".stray .cents")) == ["−8"] and tomorrows_filling(tab, "Olla") == "5,273 ml"
}

test "a jar falls short of a spot that another will need, and the page names that one" {
  tab = open_piece()
  go_to(tab, 10, 0)
  for _ in 0..2 { tab.press_in("Olla jar", "right") }
  go_to(tab, 8, 0)
  for x in [606, 582, 558] {
    tab.press_in("Kendi jar", "left")
    expect foot(tab, "kendi") == "translate({x} 532.5)" and notices(tab).is_empty()
  }

  for _ in 0..2 {
    tab.press_in("Kendi jar", "left")
    expect foot(tab, "kendi") == "translate(550 532.5)"
    expect notices(tab) == ["The Olla needs that spot at 10:00."]
  }

  go_to(tab, 9, 59)
  expect foot(tab, "olla") == "translate(405 496.75)"
  go_to(tab, 10, 0)
  expect foot(tab, "olla") == "translate(453 496.75)"
    and foot(tab, "kendi") == "translate(550 532.5)"

  // The notice goes by itself, and comes back at the next try.
  wait(6s)
  expect notices(tab).is_empty()
  go_to(tab, 8, 0)
  tab.press_in("Kendi jar", "left")
  expect notices(tab) == ["The Olla needs that spot at 10:00."]
}

test "a neighbour that's in plain sight isn't named" {
  tab = open_piece()
  for _ in 0..6 { tab.press_in("Kendi jar", "left") }
  expect foot(tab, "kendi") == "translate(502 532.5)" and notices(tab).is_empty()
}
