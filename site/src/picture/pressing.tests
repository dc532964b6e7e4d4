import test_tabs { BrowserTab, css }
import ../audio/speaker { Speaker }
import ../helpers {
  SilentSpeaker, go_to, has_nothing_to_undo, is_door_open, middle, middle_of_note, open_phone,
  tap_at,
}

with test_tabs, Speaker = SilentSpeaker {}

fn traced(tab: BrowserTab) -> Text { tab.texts(css("aside h2"))[0] }

test "tapping a note beside the door traces it, and leaves the door and Redo alone" {
  tab = open_phone()
  go_to(tab, 10, 30)
  tap_at(tab, middle(tab, ".door"))
  expect is_door_open(tab)
  tab.tap("Undo today's changes")
  tap_at(tab, middle_of_note(tab, "Ghara 15"))
  expect tab.texts(css(".glance p")) == ["Ghara's note, from the hot air", "Noon will be pure"]
  expect not is_door_open(tab)
  tab.tap("Noon and tomorrow")
  tab.tap("Redo")
  expect is_door_open(tab)
}

test "tapping a note beside a jar traces that very note, and chooses no jar" {
  tab = open_phone()
  for (hour, jar, number) in [
    (9, "Kendi", 9), (9, "Hydria", 27), (12, "Botijo", 64), (12, "Ghara", 20),
  ] {
    go_to(tab, hour, 0)
    tap_at(tab, middle_of_note(tab, "{jar} {number}"))
    expect traced(tab) == "{jar}, note {number}"
  }

  expect tab.value("Chosen jar") == "pithos" and not is_door_open(tab) and has_nothing_to_undo(tab)
}
