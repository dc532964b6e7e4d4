import test_tabs { BrowserTab, css }
import ../audio/speaker { Speaker }
import ../helpers { SilentSpeaker, go_to, open_piece, pour, puffs, show_noon }

with test_tabs, Speaker = SilentSpeaker {}

// The Pithos seeps 480 mg a minute, so its dawn hollow is 4,000 - 172.8 ml.
test "touching a shaded note sounds it, and traces it to the hot air" {
  tab = open_piece()
  go_to(tab, 6, 24)
  tab.click(css(`[data-note="Pithos 2"]`))
  expect tab.is_visible("Pithos, note 2")
  expect tab.texts(css(".chain p")) == [
    "122.52 Hz at 6:20, from a hollow of 3,838 ml. Its part at noon is 120 Hz.",
    "5 ml seeped out between 6:10 and 6:20. It left 7,162 ml, and lowered the voice from 122.60 Hz.",
    "As it dried, it carried off 12 kJ, which cools the room by 0.008 °C.",
  ]
  expect tab.texts(css(".shares span")) == ["The hot air", "5.00 ml", "12.00 kJ"]
  expect puffs().map(puff => puff.tone.pitch.round_to(1)) == [122.5]
  expect tab.count(css(".ray")) == 0 and tab.texts(css(".tracing text")) == ["6:20"]
}

// At dawn the pearl draws 1,800 mg a minute from the Matka, and the air 443.
test "a sunlit note is traced to its pane, by a ray that ends over its jar" {
  tab = open_piece()
  tab.click("Trace the latest note")
  expect tab.is_visible("Matka, note 1")
  expect tab.texts(css(".shares span"))
    == ["The pearl pane", "4.00 ml", "9.60 kJ", "The hot air", "1.00 ml", "2.40 kJ"]
  expect tab.attribute(css(".ray"), "d") == "M500.0 168.0L190.0 382.5"
  tab.click("Stop tracing")
  expect tab.count(css(".ray")) == 0 and tab.is_visible("Every note has a cause")
}

test "a trace steps through its jar's notes, and no further back than the first" {
  tab = open_piece()
  tab.click("Trace the latest note")
  expect tab.is_disabled("Earlier note")
  tab.click("Later note")
  tab.click("Later note")
  tab.click("Earlier note")
  expect tab.is_visible("Matka, note 2") and puffs().size == 4
}

test "touching the score traces the nearest bead" {
  tab = open_piece()
  box = tab.bounding_box(css(".score"))

  // A quarter of the way through the day, the lowest jar has lost 86.4 ml.
  tab.point_at(css(".score"), box.width / 4.0, box.height - 5.0)
  tab.pointer_down()
  tab.pointer_up()
  expect tab.is_visible("Pithos, note 17")

  // That note sounds 10,625 seconds into the day, at 121.3 Hz.
  ring = tab.bounding_box(css(".traced"))
  expect ((ring.x + ring.width / 2.0 - box.x) / box.width).is_near(0.246, 0.002)
  expect ((ring.y + ring.height / 2.0 - box.y) / box.height).is_near(0.937, 0.005)
}

test "a petal's ray starts from that petal" {
  tab = open_piece()
  tab.press_in("Olla jar", "enter")
  expect tab.texts(css(".shares span"))[0] == "The ruby pane"
  expect tab.attribute(css(".ray"), "d") == "M595.0 168.0L405.0 396.8"
}

test "a ray ends where its jar stood for that note, though it has moved since" {
  tab = open_piece()
  go_to(tab, 6, 10)
  tab.click(css(`[data-note="Matka 1"]`))
  tab.press_in("Matka jar", "left")
  expect tab.attribute(css("#jar-matka"), "transform") == "translate(166 488.5)"
  expect tab.attribute(css(".ray"), "d") == "M500.0 168.0L190.0 382.5"
}

test "a draught's ray starts from the door, and goes when its day is undone or over" {
  tab = open_piece()
  tab.click("The door is open")
  go_to(tab, 18, 0)
  tab.press_in("Zeer jar", "enter")
  show_noon(tab)
  expect tab.attribute(css(".ray"), "d") == "M840.0 210.0L700.0 250.5"
  tab.click(css("aside button", text: each("Undo today's changes", "Begin tomorrow")))
  tab.click("A note's cause")
  expect tab.count(css(".tracing")) == 0 and tab.is_visible("Every note has a cause")
}

// The pitch that the trace gives for its note, and the one that it says the voice was lowered from.
fn traced_pitches(tab: BrowserTab) -> (F64, F64) {
  [note, seeping, _] = tab.texts(css(".chain p")) else panic("nothing is traced")
  figures = "{note} {seeping}".words().list().filter_map(word => word.to_float())
  (figures[0], figures[figures.size - 1])
}

test "the Pithos's fourth spoonful is seen to lower its voice" {
  tab = open_piece()
  go_to(tab, 6, 42)
  tab.press_in("Pithos jar", "enter")
  (after, before) = traced_pitches(tab)
  expect after < before
}

// A spoonful does least when the hollow is largest.
test "each jar's last spoonfuls of a draughty day are seen to lower its voice" {
  set_time_limit(120s)
  tab = open_piece()
  tab.click("The door is open")
  go_to(tab, 18, 0)
  jar = each(jars.Jar.all)
  tab.press_in("{jar.title} jar", "enter")
  for _ in 0..10 {
    (after, before) = traced_pitches(tab)
    tab.click("Earlier note")
    expect after < before and traced_pitches(tab).0 == before
  }
}

// The Pithos's notes come at 6:10:25, 6:20:50 and 6:31:15. This traces the second.
fn trace_after(pours_made: [(Int, Int)]) -> BrowserTab {
  tab = open_piece()
  for (minute, millilitres) in pours_made {
    go_to(tab, 6, minute)
    pour(tab, "pithos", millilitres)
  }

  go_to(tab, 6, 24)
  tab.press_in("Pithos jar", "enter")
  tab
}

test "a cup that's poured during a spoonful raises its note, and alters nothing else about it" {
  tab = trace_after([(15, 50)])
  expect tab.is_visible("Pithos, note 2")
  expect tab.texts(css(".chain p")) == [
    "123.33 Hz at 6:20, from a hollow of 3,788 ml. Its part at noon is 120 Hz.",
    "5 ml seeped out between 6:10 and 6:20. It left 7,212 ml, and the voice rose from 122.60 Hz.",
    "At 6:15, 50 ml was poured in.",
    "As it dried, it carried off 12 kJ, which cools the room by 0.008 °C.",
  ]
  expect tab.texts(css(".shares span")) == ["The hot air", "5.00 ml", "12.00 kJ"]
  expect puffs().map(puff => puff.tone.pitch.round_to(2)) == [123.33]
  tab.click("Later note")
  expect tab.count(css(".chain p")) == 3 and tab.has_text(css(".chain"), "lowered the voice")
}

test "a note stays traced when its pour is taken back, and then tells of none" {
  tab = trace_after([(15, 50)])
  expect tab.has_text(css(".chain"), "123.33 Hz at 6:20")
  show_noon(tab)

  // The note is still to come, as well as past.
  go_to(tab, 6, each(0, 24))
  tab.click(helpers.take_back_button("Pithos", "6:15"))
  tab.click("A note's cause")
  expect tab.is_visible("Pithos, note 2")
  expect tab.texts(css(".chain p")) == [
    "122.52 Hz at 6:20, from a hollow of 3,838 ml. Its part at noon is 120 Hz.",
    "5 ml seeped out between 6:10 and 6:20. It left 7,162 ml, and lowered the voice from 122.60 Hz.",
    "As it dried, it carried off 12 kJ, which cools the room by 0.008 °C.",
  ]
}

test "pours that cancel within a spoonful are each told" {
  expect trace_after([(12, 50), (17, -50)]).texts(css(".chain p"))[1..4] == [
    "5 ml seeped out between 6:10 and 6:20. It left 7,162 ml, and the voice sank from 122.60 Hz.",
    "At 6:12, 50 ml was poured in.",
    "At 6:17, 50 ml was ladled out.",
  ]
}

test "a spoonful that's poured straight back leaves the voice where it was" {
  expect trace_after([(12, 5)]).has_text(css(".chain"), "and the voice came back to 122.60 Hz.")
}

// Five sixths of the cup has gone by the note, which takes the supply from 7,172.8 ml to 7,131.1.
test "a pour that a note interrupts is shared between two spoonfuls" {
  tab = trace_after([(20, -50)])
  expect tab.texts(css(".chain p"))[2]
    == "At 6:20, 50 ml was ladled out, 41 ml of it during this spoonful."
  expect tab.has_text(css(".chain"), "It left 7,121 ml")
  tab.click("Later note")
  expect tab.texts(css(".chain p"))[2]
    == "At 6:20, 50 ml was ladled out, 9 ml of it during this spoonful."
  expect tab.has_text(css(".chain"), "It left 7,107 ml")
}

test "a pour doesn't end the trace of a note to come, which then tells of it" {
  tab = open_piece()
  tab.press_in("Pithos jar", "enter")
  pour(tab, "pithos", 50)
  tab.click("A note's cause")
  expect tab.is_visible("Pithos, note 1") and tab.is_visible("At 6:00, 50 ml was poured in.")
}

test "an open door's draught joins the causes of later notes" {
  tab = open_piece()
  tab.click("The door is open")
  go_to(tab, 7, 0)
  tab.press_in("Zeer jar", "enter")

  // The draught draws 595 mg a minute there, and the air 457.
  expect tab.texts(css(".shares span"))
    == ["The door's draught", "2.85 ml", "6.84 kJ", "The hot air", "2.15 ml", "5.16 kJ"]
}

test "the door ends the trace of a note to come, but not of one that was heard" {
  tab = open_piece()
  tab.press_in("Zeer jar", "enter")
  tab.click("The door is open")
  expect tab.count(css(".tracing")) == 0
  go_to(tab, 7, 0)
  tab.press_in("Zeer jar", "enter")
  tab.click("The door is open")
  expect tab.count(css(".tracing")) == 1
}

test "moving another jar ends the trace of a note to come, but not of one that was heard" {
  tab = open_piece()
  go_to(tab, 7, 0)
  tab.press_in("Zeer jar", "enter")
  expect tab.is_visible("Zeer, note 5") and tab.texts(css(".tracing text")) == ["6:54"]
  tab.press_in("Olla jar", "left")
  expect tab.texts(css(".tracing text")) == ["6:54"]
  tab.click("A note's cause")
  tab.click("Later note")
  expect tab.is_visible("Zeer, note 6") and tab.texts(css(".tracing text")) == ["7:05"]
  tab.press_in("Olla jar", "left")
  tab.click("A note's cause")
  expect tab.count(css(".tracing")) == 0 and tab.is_visible("Every note has a cause")
}
