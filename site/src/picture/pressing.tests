import test_tabs { BrowserTab, css }
import ../audio/speaker { Speaker }
import ../helpers {
  SilentSpeaker, click_at, go_to, is_door_open, listed_pours, middle_of_jar, middle_of_note,
  open_phone, open_window, show_noon, tap_at,
}
import ../rules/day { Day }
import ../rules/hours
import ../rules/room { Room }

with test_tabs, Speaker = SilentSpeaker {}

fn traced(tab: BrowserTab) -> Text { tab.texts(css("aside h2"))[0] }

test "tapping a note beside a jar traces that very note, and chooses no jar" {
  tab = open_phone()
  for (hour, jar, number) in [
    (9, "Kendi", 9), (9, "Hydria", 27), (12, "Botijo", 64), (12, "Ghara", 20),
  ] {
    go_to(tab, hour, 0)
    tap_at(tab, middle_of_note(tab, "{jar} {number}"))
    expect traced(tab) == "{jar}, note {number}"
  }

  expect tab.value("Chosen jar") == "pithos" and not is_door_open(tab)
  show_noon(tab)
  expect tab.is_disabled("Undo today's changes")
}

test "a note that has faded away doesn't take a click on the jar behind it" {
  tab = open_window(1400, 1000)
  go_to(tab, 14, 50)
  tab.type("Chosen jar", "zeer")
  click_at(tab, middle_of_jar(tab, "pithos"))
  expect traced(tab) == "Pithos, note 50" and tab.value("Chosen jar") == "pithos"
  tab.click("Pour 50 ml a cup")
  expect listed_pours(tab) == ["14:50, Pithos, +50 ml"]
}

test "a note in front of a jar takes a click on its own glass, and not one on the jar" {
  tab = open_window(1400, 1000)
  go_to(tab, 9, 0)
  click_at(tab, middle_of_jar(tab, "tinaja"))
  expect traced(tab) == "Tinaja, note 44" and tab.value("Chosen jar") == "tinaja"
  click_at(tab, middle_of_note(tab, "Surahi 69"))
  expect traced(tab) == "Surahi, note 69" and tab.value("Chosen jar") == "tinaja"
}

test "a note is traced if it has risen from under the press, but not if its day has gone" {
  tab = open_window(1400, 1000)
  tab.click("The door is open")
  go_to(tab, 6, 8)
  (x, y) = middle_of_note(tab, "Pithos 1")
  tab.point_at(css(".room"), x, y)
  tab.pointer_down()
  is_undone = each(false, true)
  if is_undone { tab.press_in("Undo today's changes", "enter") } else { go_to(tab, 6, 30) }
  tab.pointer_up()
  expect tab.texts(css(".tracing text")) == if is_undone { [] } else { ["6:06"] }
}

test "touching the foot of a chattering jar's note doesn't trace the next one" {
  tab = open_window(1800, 1192)
  go_to(tab, 12, 0)
  (x, y) = middle_of_note(tab, "Qulla 64")
  click_at(tab, (x, y + 4.0))
  expect tab.is_visible("Qulla, note 64")
}

test "each note that can be seen is traced by a touch on its glass, and a lone one by a near miss" {
  set_time_limit(120s)
  tab = open_window(1800, 1192)
  go_to(tab, 12, 0)
  aloft = notes.of_all_jars(Day(Room(), :major), hours.noon - 780, hours.noon)
  middles = aloft.map(note => middle_of_note(tab, "{note.jar.title} {note.number}"))
  var clicked = 0
  for index, note in aloft {
    (x, y) = (middles[index].0, middles[index].1 + 4.0)

    // A note's glass is a diamond, 19 wide and 28 high with its lead.
    if middles.count(it => (it.0 - x).abs() / 9.5 + (it.1 - y).abs() / 14.0 < 1.05) > 1 { continue }

    // In its last 39 seconds, a note is under 15% opaque.
    if hours.noon - note.second > 741 { continue }
    click_at(tab, (x, y))
    expect tab.texts(css("aside h2")) == ["{note.jar.title}, note {note.number}"]
    clicked += 1
  }

  expect clicked > 25
  lone = middle_of_note(tab, "Pithos 34")
  click_at(tab, (lone.0 + 14.0, lone.1))
  expect tab.is_visible("Pithos, note 34")
}
