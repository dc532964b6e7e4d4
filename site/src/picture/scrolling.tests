import test_tabs { css }
import ../audio/speaker { Speaker }
import ../helpers {
  SilentSpeaker, foot, go_to, in_picture, is_door_open, middle, middle_of_jar, open_phone, puffs,
  show_noon, swipe, tap_at,
}
import ../rules/jars { Jar }
import ../shelf
import ./aim { chips, foot_of, places_to_press, seen_at }
import ./pottery { Form }

with test_tabs, Speaker = SilentSpeaker {}

test "on an upright phone, a swipe scrolls from the wall and from the door" {
  tab = open_phone()
  from = each(in_picture(tab, 40.0, 200.0), middle(tab, ".door"))
  expect swipe(tab, from, 0.0, -100.0) > 50.0
  expect not is_door_open(tab)
  show_noon(tab)
  expect tab.is_disabled("Undo today's changes")
}

test "a jar that's carried out of the light stays under the finger, and the page stays still" {
  tab = open_phone()
  (x, y) = middle_of_jar(tab, "matka")
  tab.finger_down(css(".room"), x, y)
  room = tab.bounding_box(css(".room"))
  tab.finger_move(css(".room"), 900.0, 560.0)
  expect tab.count(css("#jar-matka .lit")) == 0
  tab.finger_move(css(".room"), x + 250.0, y - 100.0)
  tab.finger_up()
  expect tab.bounding_box(css(".room")) == room
  expect foot(tab, "matka")?.starts_with("translate(440 388.") == true
}

test "a swipe from just beside a jar scrolls, though that jar has been touched" {
  tab = open_phone()
  (x, y) = middle_of_jar(tab, "zeer")
  for across in [-35.0, -20.0, 0.0] { tap_at(tab, (x + across, y)) }
  expect tab.value("Chosen jar") == "zeer"
  expect swipe(tab, (x - 55.0, y), 0.0, -100.0) > 50.0
  show_noon(tab)
  expect tab.is_disabled("Undo today's changes")
}

test "a swipe from anywhere but a jar scrolls, and changes nothing" {
  set_time_limit(120s)
  tab = open_phone()
  go_to(tab, 9, 0)
  for label in ["The door is open", "Undo today's changes"] { tab.press_in(label, "enter") }
  (aloft, kept) = (chips(tab, 3 * 3_600), tab.stored(:local, shelf.key))
  points = places_to_press(aloft)
    .filter(((x, y)) => { seen_at(aloft, x, y) is not (:jar(_) | :too_close_to_call) })

  // Each run takes a quarter of the points, and swipes up and down by turns.
  var down = if tab.bounding_box(css(".room")).y < 100.0 { 60.0 } else { -60.0 }
  quarter = each(0..4)
  for index in quarter..points.size by 4 {
    expect (points[index], swipe(tab, points[index], 0.0, down) * down < 0.0)
      == (points[index], true)
    down = -down
  }

  expect points.size > 60 and puffs().is_empty() and tab.value("Chosen jar") == "pithos"
  expect tab.stored(:local, shelf.key) == kept and tab.is_enabled("Redo")
}

test "a finger on a jar carries it in any direction, and doesn't scroll" {
  set_time_limit(120s)
  tab = open_phone()
  go_to(tab, 9, 0)
  aloft = chips(tab, 3 * 3_600)
  (across, down) = each((0.0, -40.0), (0.0, 40.0), (-40.0, 0.0), (40.0, 0.0))
  for jar in Jar.all {
    before = foot(tab, jar.name)
    (x, y) = foot_of(jar)
    rises = [0.4, 0.3, 0.2].map(rise => (x, y - rise * Form.for_jar(jar).height))
    from =
      rises.first_where(it => seen_at(aloft, it.0, it.1) == :jar(jar)) else panic("it's hidden")
    expect swipe(tab, from, across, down) == 0.0
    expect foot(tab, jar.name) != before and tab.value("Chosen jar") == jar.name
    tab.press_in("Undo today's changes", "enter")
  }
}
