import test_tabs { BrowserTab, css, wait }
import ../audio/speaker { Speaker }
import ../helpers {
  SilentSpeaker, change_door_then_kendi, clock, expect_noon_of_door_and_kendi, go_to,
  hummed_pitches, major, open_piece, pour, puffs, show_noon, sustained,
}
import ../rules/room { Room }

with test_tabs, Speaker = SilentSpeaker {}

fn cents(tab: BrowserTab) -> Text { tab.texts(css(".cents")).join(" ") }

// The draught takes 283 mg a minute from the Pithos, so its noon hollow is 4,101.88 ml, not 4,000.
test "an open door flattens every jar, and noon sounds just as it was forecast" {
  tab = open_piece()
  tab.click("The door is open")
  expect tab.is_visible("Noon will be sour") and tab.count(css(".stray")) == 12
  expect cents(tab).starts_with("−22 ")

  // The Kendi's hollow grows by 151 ml in 2,250, just ahead of the Amphora's 195 in 3,062.
  expect tab.has_text(css(".forecast p"), "The worst is the Kendi, which loses too much water")
  tab.click("Hear noon")
  forecast = hummed_pitches()
  expect forecast[0].is_near(118.5, 0.001)
  wait(6s)
  expect sustained().hum == 0.0

  tab.click("Play from 11:30")
  wait(27s)
  expect tab.is_visible("Noon is sour") and hummed_pitches() == forecast
}

// In the shade the Qulla loses 87 ml and not 329, so its noon hollow is 2,350 ml and not 2,592.
test "a jar that's taken out of the sun is the only one that's sharp" {
  tab = open_piece()
  for _ in 0..17 { tab.press_in("Qulla jar", "right") }
  expect cents(tab) == "0 0 0 0 0 0 0 0 0 0 0 +85"
  expect tab.attribute(css(".stray .mark"), "style") == "top: 16%;"
  expect tab.texts(css(".forecast p"))
    == ["The Qulla loses too little water, and is sharp. The chord wobbles 36.2 times a second."]
}

test "a door that's open for the last minute leaves noon a shade off" {
  tab = open_piece()
  go_to(tab, 11, 59)
  tab.click("The door is open")
  expect tab.is_visible("Noon will be a shade off")
  expect cents(tab) == "<1 <1 <1 <1 <1 <1 <1 <1 <1 <1 <1 <1"
  expect tab.texts(css(".forecast p"))
    == ["12 jars miss by less than a cent. The chord wobbles less than 0.1 times a second."]
  expect tab.is_visible("The needles are in cents. A cent is a hundredth of a semitone.")
}

// At 360 Hz, half a cent is 0.104 Hz.
test "words stand in only for a miss or a wobble that would show as nothing" {
  voices =
    [360.0, 360.1, 359.9, 360.11, 359.89].map(pitch => Voice { jar: :olla, pitch, part: 360 })
  expect voices.map(voice => wording.reading(voice)) == ["0", "<1", "<1", "+1", "−1"]
  day = Day(Room(), :major)
  expect explanation(voices[..2], day)
    == "The Olla misses by less than a cent. The chord wobbles 0.1 times a second."
  expect explanation(voices[..4], day).starts_with("3 jars miss. The worst is the Olla")
  expect [0.0, 0.049, 0.051].map(wobble => wording.rate(wobble)) == ["0.0", "less than 0.1", "0.1"]
}

test "a door that's shut again at once does no harm, but an hour later it has" {
  tab = open_piece()
  tab.click("The door is open")
  tab.click("The door is open")
  expect tab.is_visible("Noon will be pure") and tab.is_disabled("Undo today's changes")
  tab.click("The door is open")
  go_to(tab, 7, 0)
  tab.click("The door is open")
  expect tab.is_visible("Noon will be sour")
  tab.click("Undo today's changes")
  tab.click("Hear noon")
  expect cents(tab) == "0 0 0 0 0 0 0 0 0 0 0 0" and hummed_pitches() == major
}

test "the afternoon is too late to spoil noon" {
  tab = open_piece()
  go_to(tab, 12, 1)
  tab.click("The door is open")
  expect tab.is_visible("Noon was pure")
}

test "the forecast is heard alone, and the present comes back without the notes that it hid" {
  tab = open_piece()
  show_noon(tab)
  tab.click("Play")
  tab.click("Hear noon")
  wait(4.9s)
  expect clock(tab) == "6:13" and puffs().is_empty()
  expect hummed_pitches() == major and sustained().drone == 0.0
  hidden = tab.count(css(".chip"))
  wait(1s)
  expect 0 < puffs().size < hidden / 2
  expect hummed_pitches()[0] > 122.0 and sustained().drone > 0.9
}

test "Hear noon undoes Mute, and Mute silences it" {
  tab = open_piece()
  show_noon(tab)
  tab.click("Mute")
  tab.click("Hear noon")
  expect sustained().hum == 1.0 and tab.attribute("Mute", "aria-pressed") == "false"
  tab.click("Mute")
  expect sustained().hum == 0.0
}

test "tomorrow begins with its own dawn, though the forecast was being heard" {
  tab = open_piece()
  show_noon(tab)
  tab.click("Hear noon")
  tab.click("Begin tomorrow")
  expect hummed_pitches()[0] > 122.0 and sustained().drone == 1.0
}

test "Redo takes Undo back, even after listening and choosing a chord" {
  tab = open_piece()
  change_door_then_kendi(tab)
  expect tab.is_disabled("Redo")
  tab.click("Undo today's changes")
  expect tab.is_visible("Noon will be pure")
  go_to(tab, 11, 0)
  tab.click("Play")
  wait(1s)
  for chord in ["minor", "major"] { tab.type("Tomorrow's chord", chord) }
  tab.click("Redo")
  expect_noon_of_door_and_kendi(tab)
  expect tab.is_disabled("Redo")
}

test "Undo is for good once the room is changed, another day begins or the page is reloaded" {
  tab = open_piece()
  tab.click("The door is open")
  tab.click("Undo today's changes")
  match each(0..4) {
    0 => tab.click("The door is open")
    1 => tab.press_in("Olla jar", "up")
    2 => tab.click("Begin tomorrow")
    else => tab.reload()
  }

  show_noon(tab)
  expect tab.is_disabled("Redo")
}

test "a jar that's pushed against the wall changes nothing, so Redo still works" {
  tab = open_piece()
  tab.press_in("Zeer jar", "up")
  tab.click("Begin tomorrow")
  tab.click("The door is open")
  tab.click("Undo today's changes")
  tab.press_in("Zeer jar", "up")
  expect tab.is_enabled("Redo")
}

test "Redo ends the trace of a note from the day that it replaces" {
  tab = open_piece()
  tab.click("The door is open")
  tab.click("Undo today's changes")
  tab.press_in("Zeer jar", "enter")
  show_noon(tab)
  expect tab.count(css(".tracing")) == 1
  tab.click("Redo")
  expect tab.count(css(".tracing")) == 0
}

// Left takes the Kendi toward the morning's light, and Right away from it.
test "the forecast puts a miss down to sweat, to pours or to both, as each had a part in it" {
  (key, millilitres, said) = each(
    ("enter", 50, "has too much poured in, and is sharp"),
    ("enter", -50, "has too much ladled out, and is flat"),
    ("left", 100, "has too much poured in, and is sharp"),
    ("left", 5, "has too little poured in to make up for sweating more, and is flat"),
    ("left", -5, "has water ladled out as well as sweating more, and is flat"),
    ("right", -100, "has too much ladled out, and is flat"),
    ("right", -5, "has too little ladled out to make up for sweating less, and is sharp"),
    ("right", 5, "has water poured in as well as sweating less, and is sharp"),
  )

  tab = open_piece()
  tab.press_in("Kendi jar", key)
  pour(tab, "kendi", millilitres)
  expect tab.texts(css(".forecast p"))[0].starts_with("The Kendi {said}. The chord wobbles ")
}

test "a pour at noon has no part in the miss" {
  tab = open_piece()
  tab.press_in("Kendi jar", "left")
  go_to(tab, 12, 0)
  pour(tab, "kendi", -50)
  expect tab.has_text(css(".forecast"), "The Kendi loses too much water, and is flat.")
}
