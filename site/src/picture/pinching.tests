import test_tabs { BrowserTab, css }
import ../audio/speaker { Speaker }
import ../helpers {
  SilentSpeaker, foot, go_to, middle, middle_of_jar, middle_of_note, open_phone, open_window, puffs,
  show_noon, swipe,
}

import ../rules/jars { Jar }
import ../shelf

with test_tabs, Speaker = SilentSpeaker {}

// On a phone that's 390 wide, a pixel is this many of the picture's units.
const pixel = 2.7

// The fingers spread by 30 pixels each, in two goes. The first lands on `first`.
fn pinch(tab: BrowserTab, first: (F64, F64), second: (F64, F64)) {
  tab.finger_down(css(".room"), first.0, first.1)
  tab.finger_down(css(".room"), second.0, second.1, finger: 2)
  away = if first.1 > second.1 { pixel } else { -pixel }
  for spread in [6.0, 30.0] {
    tab.finger_move(css(".room"), first.0, first.1 + spread * away)
    tab.finger_move(css(".room"), second.0, second.1 - spread * away, finger: 2)
  }

  tab.finger_up()
  tab.finger_up(finger: 2)
}

test "a pinch with a finger on the Zeer leaves it, where one finger alone moves it" {
  tab = open_phone()
  go_to(tab, 9, 0)
  (x, y) = middle_of_jar(tab, "zeer")
  pinch(tab, (x, y), (x, y - 100.0 * pixel))
  expect tab.texts(css(".glance p"))[1] == "Noon will be pure"
  show_noon(tab)
  expect tab.is_disabled("Undo today's changes")
  expect swipe(tab, (x, y), 0.0, 30.0) == 0.0 and foot(tab, "zeer") != "translate(700 378.5)"
  expect tab.texts(css(".glance p"))[1] == "Noon will be sour"
}

type Sequel = both_lift | first_slides | second_lifts_and_first_slides | second_slides

test "two fingers change nothing, wherever they land and whatever they do next" {
  set_time_limit(120s)
  tab = open_phone()
  go_to(tab, 9, 0)
  for label in ["The door is open", "Undo today's changes"] { tab.press_in(label, "enter") }
  kept = tab.stored(:local, shelf.key)
  places = Jar.all.map(jar => middle_of_jar(tab, jar.name))
    + [middle(tab, ".door"), middle_of_note(tab, "Kendi 9"), (350.0, 100.0)]

  // Every place has each finger in turn, and the other is on the next place, or on the heading.
  sequel = each(Sequel.both_lift, :first_slides, :second_lifts_and_first_slides, :second_slides)
  is_on_heading = each(false, true)
  for index, (x, y) in places {
    (other, other_x, other_y) = if is_on_heading {
      (css("h1"), 20.0, 10.0)
    } else {
      (css(".room"), places[(index + 1) % places.size].0, places[(index + 1) % places.size].1)
    }

    // Swipes may have scrolled the heading away.
    tab.scroll_by(css(".room"), 0.0, -1_000.0)
    if sequel == :second_slides { tab.finger_down(other, other_x, other_y, finger: 2) }
    tab.finger_down(css(".room"), x, y)
    if sequel != :second_slides { tab.finger_down(other, other_x, other_y, finger: 2) }
    if sequel == :second_lifts_and_first_slides { tab.finger_up(finger: 2) }
    if sequel != :both_lift { tab.finger_move(css(".room"), x, y + 30.0 * pixel) }
    tab.finger_up()
    if sequel != :second_lifts_and_first_slides { tab.finger_up(finger: 2) }
    expect tab.stored(:local, shelf.key) == kept and tab.value("Chosen jar") == "pithos"
  }

  expect puffs().is_empty() and tab.is_enabled("Redo")
}

test "a second finger sets down the jar that's being carried, and moves no other" {
  set_time_limit(120s)
  tab = open_window(1800, 1192)
  before = Jar.all.map(jar => foot(tab, jar.name))

  // These are on the jar that's held, two other jars, the floor and the wall.
  (x, y) = each((885.0, 560.0), (905.0, 420.0), (95.0, 340.0), (250.0, 530.0), (100.0, 100.0))
  tab.finger_down(css(".room"), 700.0, 330.0)
  tab.finger_move(css(".room"), 880.0, 550.0)
  tab.finger_down(css(".room"), x, y, finger: 2)
  if each(false, true) { tab.finger_move(css(".room"), x + 30.0, y, finger: 2) }
  tab.finger_up(finger: 2)
  tab.finger_move(css(".room"), 700.0, 330.0)
  tab.finger_up()
  expect tab.value("Chosen jar") == "zeer"
  for jar in Jar.all {
    expect foot(tab, jar.name)
      == if jar == :zeer { "translate(880 598.5)" } else { before[Int(jar)] }
  }

  tab.tap("Pithos jar")
  expect tab.is_visible("Pithos, note 1")
}
