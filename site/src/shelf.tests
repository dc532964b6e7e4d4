import test_tabs { css, open_blank_tab, wait }
import ./audio/speaker { Speaker }
import ./helpers {
  SilentSpeaker, change_door_then_kendi, clock, expect_noon_of_door_and_kendi, foot, go_to,
  hummed_pitches, is_door_open, ledger_figure, listed_pours, notices, open_piece, pour,
  reload_and_show_noon, show_noon, sustained, tomorrows_filling,
}

with test_tabs, Speaker = SilentSpeaker {}

const unusable_notice: Text =
  "What was kept from your last visit couldn't be used, so this is Day 1."

test "a reload reopens the same day, paused at dawn" {
  tab = open_piece()
  change_door_then_kendi(tab)
  tab.type("Tomorrow's chord", "minor")
  tab.click("Play")
  reload_and_show_noon(tab)
  wait(2s)
  expect tab.is_visible("Day 1") and clock(tab) == "6:00" and notices(tab).is_empty()
  expect_noon_of_door_and_kendi(tab)
  expect tomorrows_filling(tab, "Matka") == "5,738 ml"

  tab.click("Begin tomorrow")
  reload_and_show_noon(tab)
  expect tab.is_visible("Day 2") and is_door_open(tab)
  expect ledger_figure(tab, "Matka", "Filled") == "5,738 ml"
  expect tab.is_visible("Noon will be pure")
  tab.click("Hear noon")
  expect hummed_pitches() == [120, 180, 240, 240, 288, 288, 360, 360, 480, 480, 576, 720]
}

// This is how the page has always written a room.
fn written_room(kendi_x: Int, is_door_open: Bool) -> Text {
  spots = [
    `{"x":95,"depth":90},{"x":700,"depth":70},{"x":300,"depth":110},{"x":905,"depth":250}`,
    `{"x":190,"depth":270},{"x":545,"depth":150},{"x":405,"depth":285},{"x":775,"depth":330}`,
    `{"x":100,"depth":440},{"x":KENDI,"depth":350},{"x":300,"depth":420},{"x":495,"depth":445}`,
  ]

  "\{\"spots\":[{spots.join(",").replace("KENDI", "{kendi_x}")}],\"is_door_open\":{is_door_open}\}"
}

test "a day that was kept before there were pours still opens" {
  tab = open_piece()
  text = `{"day_number":1,"planned":DAWN,"chord":"major","changes":LATER,"next_chord":"major"}`
    .replace("DAWN", written_room(630, false))
    .replace("LATER", "[[120,{written_room(606, false)}],[240,{written_room(606, true)}]]")
  tab.store(:local, key, text)
  reload_and_show_noon(tab)
  expect notices(tab).is_empty() and listed_pours(tab).is_empty()
  expect_noon_of_door_and_kendi(tab)
}

// This text was copied from a browser, so don't change it to suit the code.
test "a rescued day is written in the very text that browsers already hold, and opens from it" {
  spares = [
    `["pithos",[[300,206760]]],["zeer",[[300,235920]]],["tinaja",[[300,544500]]]`,
    `["amphora",[[300,216000]]],["matka",[[300,656804]]],["hydria",[[300,574914]]]`,
    `["olla",[[300,855613]]],["ghara",[[300,162240]]],["botijo",[[300,334602]]]`,
    `["kendi",[[300,370598]]],["surahi",[[300,725977]]],["qulla",[[300,365632]]]`,
  ]
  fields = [
    `"day_number":1,"planned":DAWN,"chord":"major","changes":LATER`,
    `"next_chord":"minor","pourings":[SPARES]`,
  ]
  text = "\{{fields.join(",")}\}"
    .replace("DAWN", written_room(630, false))
    .replace("LATER", "[[120,{written_room(606, false)}],[240,{written_room(606, true)}]]")
    .replace("SPARES", spares.join(","))

  writer = open_piece()
  change_door_then_kendi(writer)
  go_to(writer, 11, 0)
  writer.click("Rescue noon")
  writer.type("Tomorrow's chord", "minor")
  expect writer.stored(:local, key) == text

  reader = open_blank_tab(browser: "another")
  reader.store(:local, key, text)
  reader.visit("/")
  show_noon(reader)
  expect notices(reader).is_empty() and reader.is_visible("Noon will be pure")
  expect reader.value("Tomorrow's chord") == "minor"
  listed = listed_pours(reader)
  expect listed.size == 12 and listed.all(row => row.starts_with("11:00, "))
  expect listed.has("11:00, Pithos, +34 ml") and listed.has("11:00, Kendi, +102 ml")
}

test "text that can't be used stays in the browser until the day is changed" {
  tab = open_piece()
  tab.store(:local, key, "nonsense")
  tab.reload()
  expect notices(tab) == [unusable_notice]
  tab.click("Play")
  wait(2s)
  tab.click("Trace the latest note")
  expect tab.count(css(".tracing")) == 1 and tab.stored(:local, key) == "nonsense"
  tab.reload()
  expect notices(tab) == [unusable_notice]
  tab.click("The door is open")
  tab.reload()
  expect is_door_open(tab) and notices(tab).is_empty()
}

// The Pithos is filled with 172.8 ml to spare.
test "a kept day that breaks the supply's limit gives Day 1 and a notice" {
  tab = open_piece()
  pour(tab, "pithos", 50)
  text = tab.stored(:local, key) else panic("nothing was kept")
  tab.store(:local, key, text.replace("222800", each("-1", "1550001")))
  reload_and_show_noon(tab)
  expect listed_pours(tab).is_empty() and tab.is_visible("Noon will be pure")
  expect notices(tab) == [unusable_notice]
}

test "Undo and Redo are each kept" {
  tab = open_piece()
  is_redone = each(false, true)
  tab.click("The door is open")
  tab.click("Undo today's changes")
  if is_redone { tab.click("Redo") }
  reload_and_show_noon(tab)
  expect is_door_open(tab) == is_redone
}

test "what's cut off, or has two jars on one spot, gives Day 1 and a notice" {
  set_time_limit(120s)
  tab = open_piece()
  tab.click("The door is open")
  tab.click("Begin tomorrow")
  text = tab.stored(:local, key) else panic("nothing was kept")
  crowded = text.replace(`"x":405,"depth":285`, `"x":630,"depth":350`)
  tab.store(
    :local,
    key,
    if each(false, true) { crowded[..] } else { text.first_bytes(text.size / 2) },
  )
  reload_and_show_noon(tab)
  wait(60s)
  expect tab.is_visible("Day 1") and tab.is_visible("Noon will be pure") and not is_door_open(tab)
  expect notices(tab) == [unusable_notice]

  tab.click("The door is open")
  expect notices(tab).is_empty()
  reload_and_show_noon(tab)
  expect is_door_open(tab) and notices(tab).is_empty()
}

test "while the browser keeps nothing, the piece works and says so" {
  set_time_limit(120s)
  refusal: Text = "This browser won't keep the room, so a reload will lose your changes."
  is_refused_at_first = each(false, true)
  tab = open_blank_tab()
  tab.set_storage_full(is_refused_at_first)
  tab.visit("/")
  expect notices(tab).has(refusal) == is_refused_at_first
  tab.set_storage_full(true)
  change_door_then_kendi(tab)
  expect_noon_of_door_and_kendi(tab)
  expect notices(tab) == [refusal]

  // The next change that it does keep brings the earlier ones with it.
  tab.set_storage_full(false)
  tab.type("Tomorrow's chord", "minor")
  expect notices(tab).is_empty()
  reload_and_show_noon(tab)
  expect_noon_of_door_and_kendi(tab)
}

test "two tabs keep to their own days, and the one that was changed last is kept whole" {
  set_time_limit(120s)
  (first, second) = (open_piece(), open_piece())
  unmoved = foot(first, "olla")
  first.click("The door is open")
  second.press_in("Olla jar", "up")
  second.click("Begin tomorrow")
  wait(1s)
  expect first.is_visible("Day 1") and is_door_open(first) and foot(first, "olla") == unmoved
  expect not is_door_open(second)
  third = open_piece()
  expect third.is_visible("Day 2") and not is_door_open(third) and foot(third, "olla") != unmoved

  // Playing, looking and closing aren't changes.
  first.type("Tomorrow's chord", "seventh")
  wait(1s)
  go_to(third, 9, 0)
  third.press_in("Olla jar", "enter")
  third.close()
  reload_and_show_noon(second)
  expect second.is_visible("Day 1") and is_door_open(second) and foot(second, "olla") == unmoved
  expect second.value("Tomorrow's chord") == "seventh"
}

test "Start afresh asks first, and then goes back to the page as it first was" {
  tab = open_piece()
  at_first = tab.screen()
  change_door_then_kendi(tab)
  tab.type("Tomorrow's chord", "minor")
  tab.click("Begin tomorrow")
  tab.click("Pause")
  go_to(tab, 9, 0)
  tab.press_in("Olla jar", "enter")
  tab.click("Pour 50 ml a cup")
  (before, kept) = (tab.screen(), tab.stored(:local, key))
  tab.click("Start afresh")
  tab.click("Cancel")
  expect tab.screen() == before and tab.stored(:local, key) == kept

  tab.click("Start afresh")
  tab.click("Go back to Day 1")
  expect tab.screen() == at_first
  reload_and_show_noon(tab)
  expect tab.is_visible("Day 1") and not is_door_open(tab)
  expect ledger_figure(tab, "Matka", "Filled") == "5,885 ml"
  expect tab.value("Tomorrow's chord") == "major"
}

test "Start afresh stops the sound, and leaves nothing to redo" {
  tab = open_piece()
  tab.click("The door is open")
  for button in ["Undo today's changes", "Play", "Hear noon", "Start afresh", "Go back to Day 1"] {
    tab.click(button)
  }

  wait(1s)
  show_noon(tab)
  expect clock(tab) == "6:00" and sustained().hum == 0.0 and tab.is_disabled("Redo")
}

test "Start afresh goes back to the first jar and topic, and leaves Mute on and the door shut" {
  tab = open_piece()
  tab.click("Mute")
  pour(tab, "olla", 50)
  for button in ["Start afresh", "Go back to Day 1"] { tab.click(button) }
  expect tab.value("Chosen jar") == "pithos" and tab.is_visible("Every note has a cause")
  expect tab.attribute("Mute", "aria-pressed") == "true"
  tab.right_click("The door is open")
  expect not is_door_open(tab)
}
