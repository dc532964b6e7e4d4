import test_tabs { BrowserTab, css, wait }
import ../audio/speaker { Speaker }
import ../helpers {
  SilentSpeaker, change_door_then_kendi, go_to, hummed_pitches, is_on_screen, ledger_figure,
  ledger_row, listed_pours, major, needle, notices, open_phone, open_piece, pour,
  reload_and_show_noon, show_noon, sustained, tomorrows_filling, tuner,
}

with test_tabs, Speaker = SilentSpeaker {}

test "a cup flows into the Olla through its minute and sours noon, and ladling it out cancels it" {
  tab = open_piece()
  go_to(tab, 9, 0)
  pour(tab, "olla", 50)
  expect ledger_row(tab, "Olla")
    .starts_with("Olla, 5,254 ml, 0 ml, 319 ml, 4,935 ml, 2,065 ml, 400.9 Hz")
  go_to(tab, 9, 1)
  expect ledger_row(tab, "Olla")
    == "Olla, 5,254 ml, 50 ml, 321 ml, 4,983 ml, 2,017 ml, 405.6 Hz, 64, 770.4 kJ"
  expect tab.texts(css(".sums p"))[0]
    == "63,167 ml filled + 50 ml added − 2,079 ml sweated = 61,138 ml"
  expect tab.texts(css(".thermometer text")) == ["33.2 °C"]
  expect tab.is_visible("Noon will be sour") and tab.has_text(css(".forecast"), "wobbles 7.1 times")
  expect tab.texts(css(".stray .cents")) == ["+17"] and tuner(tab) == "Noon: +17 cents"
  expect tab.count(css(".refills")) == 0 and tab.is_enabled("Undo today's changes")

  go_to(tab, 9, 0)
  pour(tab, "olla", -50)
  expect tab.is_visible("Noon will be pure") and tab.is_disabled("Undo today's changes")
  expect notices(tab).is_empty() and listed_pours(tab).is_empty()
}

test "an earlier pour replaces only that jar's later ones, and says so" {
  tab = open_piece()
  go_to(tab, 10, 0)
  pour(tab, "olla", 50)
  pour(tab, "kendi", 5)
  go_to(tab, 8, 0)
  expect notices(tab).is_empty()
  pour(tab, "olla", -5)
  expect notices(tab) == ["The Olla's later pour was replaced."]
  expect tab.texts(css(".stray .cents")) == ["−2", "+2"]
  expect listed_pours(tab) == ["8:00, Olla, −5 ml", "10:00, Kendi, +5 ml"]
  go_to(tab, 7, 0)
  tab.press_in("Kendi jar", "left")
  expect listed_pours(tab) == ["8:00, Olla, −5 ml", "10:00, Kendi, +5 ml"]
  expect tab.texts(css(".stray .cents")) == ["−2", "−18"] and tuner(tab) == "Noon: −18 cents"
  go_to(tab, 9, 0)
  expect ledger_row(tab, "Olla").starts_with("Olla, 5,254 ml, −5 ml, ")
  expect tab.texts(css(".sums p"))[0].starts_with("63,167 ml filled + (−5 ml) added − ")
}

test "a pour that would take the supply past either limit is refused, and says why" {
  set_time_limit(120s)
  tab = open_piece()
  pour(tab, "qulla", -325)
  expect tuner(tab) == "Noon: −102 cents" and notices(tab).is_empty()
  for _ in 0..2 { pour(tab, "qulla", -5) }
  expect tuner(tab) == "Noon: −102 cents" and listed_pours(tab) == ["6:00, Qulla, −325 ml"]
  expect notices(tab)
    == ["The Qulla can't spare a spoonful. Its supply would be less than it holds at a pure noon."]

  tab.click("Undo today's changes")
  pour(tab, "qulla", 1_220)
  expect tuner(tab) == "Noon: +551 cents"
  pour(tab, "qulla", 5)
  expect tuner(tab) == "Noon: +551 cents" and listed_pours(tab) == ["6:00, Qulla, +1,220 ml"]
  expect notices(tab) == [
    "The Qulla can't take a spoonful. Its supply would be over 1,550 ml more than it holds at a pure noon.",
  ]
  tab.click("Rescue noon")
  expect listed_pours(tab).is_empty() and tuner(tab) == "Noon: 0 cents"
}

test "nothing can be poured at dusk, and only a pour that's made ends Redo" {
  tab = open_piece()
  pour(tab, "olla", 50)
  tab.click("Undo today's changes")
  go_to(tab, 18, 0)
  pour(tab, "olla", 5)
  expect notices(tab) == ["The day is over, so nothing can be poured or ladled at 18:00."]
  expect tab.is_enabled("Redo") and tab.is_disabled("Undo today's changes")
  go_to(tab, 17, 59)
  pour(tab, "olla", 5)
  expect tab.is_disabled("Redo") and tab.is_enabled("Undo today's changes")
}

test "the hum glides up through a pour's minute" {
  tab = open_piece()
  tab.set_frame_rate(20)
  pour(tab, "olla", 50)
  tab.click("Play")
  var heard = List<F64>()
  for _ in 0..6 {
    wait(50ms)
    heard.push(hummed_pitches()[6])
  }

  for at in 1..6 { expect 0.5 < heard[at] - heard[at - 1] < 1.5 }
}

test "a jar is chosen by a click or a key, and stays chosen while the focus passes the others" {
  tab = open_piece()
  tab.click("Zeer jar")
  expect tab.value("Chosen jar") == "zeer"
  tab.press_in("Olla jar", "enter")
  tab.focus("Qulla jar")
  tab.press_in("Pour 50 ml a cup", "enter")
  expect tab.texts(css(".stray .name")) == ["Olla"] and tab.is_focused("Pour 50 ml a cup")
}

test "a finger can pour on a phone, with the picture and the jar's needle in view" {
  tab = open_phone(width: each(360, 390))
  tab.tap("Olla jar")
  go_to(tab, 6, 15)
  tab.tap("Pithos jar")
  before = tab.bounding_boxes(css(".stage > *"))
  tab.tap("Pour 50 ml a cup")
  expect tuner(tab) == "Noon: +11 cents" and tab.texts(css(".stray .name")) == ["Pithos"]
  for part in ["h1", ".room", "#splash-pithos", ".ladle", ".seeking"] {
    expect is_on_screen(tab, part)
  }

  expect tab.bounding_boxes(css(".stage > *")) == before
  go_to(tab, 12, 0)
  expect tab.is_visible("Too late to rescue noon")
  expect tab.bounding_boxes(css(".stage > *")) == before
  expect not tab.overflows_horizontally(css("html"))
}

fn rescue_door_and_kendi() -> BrowserTab {
  tab = open_piece()
  change_door_then_kendi(tab)
  go_to(tab, 11, 0)
  tab.click("Rescue noon")
  tab
}

fn expect_rescued_noon(tab: BrowserTab) {
  listed = listed_pours(tab)
  expect listed.size == 12 and listed.all(row => row.starts_with("11:00, "))
  expect listed[0] == "11:00, Pithos, +34 ml" and listed[9] == "11:00, Kendi, +102 ml"
  go_to(tab, 12, 0)
  expect tab.is_visible("Noon is pure") and tab.is_disabled("Rescue noon")
  expect ledger_row(tab, "Kendi")
    .starts_with("Kendi, 4,018 ml, 102 ml, 370 ml, 3,750 ml, 2,250 ml, 480.0 Hz")
  expect tab.texts(css(".sums p"))[0]
    == "63,167 ml filled + 581 ml added − 5,242 ml sweated = 58,506 ml"
  expect tomorrows_filling(tab, "Kendi") == "4,218 ml"
}

test "a rescue makes noon pure, and outlasts Undo and Redo and a reload, but not the day" {
  set_time_limit(120s)
  tab = rescue_door_and_kendi()
  expect_rescued_noon(tab)
  for button in ["Undo today's changes", "Redo"] { tab.click(button) }
  expect_rescued_noon(tab)
  reload_and_show_noon(tab)
  expect_rescued_noon(tab)
  tab.click("Begin tomorrow")
  expect listed_pours(tab).is_empty()
}

test "a rescue's amounts stay fixed, so a further change needs another" {
  tab = rescue_door_and_kendi()
  first = listed_pours(tab)
  go_to(tab, 11, 30)
  tab.click("The door is open")
  expect listed_pours(tab) == first and tab.is_visible("Noon will be a shade off")
  expect needle(tab, "Kendi") == "+5"
  go_to(tab, 11, 59)
  tab.click("Rescue noon")
  listed = listed_pours(tab)
  expect listed.size == 24 and listed[..12] == first and listed[21] == "11:59, Kendi, −12 ml"
  expect tab.is_visible("Noon will be pure") and notices(tab).is_empty()
}

test "noon can be rescued at 11:59 and no later, which leaves the heat and its drone alone" {
  tab = open_piece()
  for _ in 0..3 { tab.press_in("Surahi jar", "down") }
  go_to(tab, 12, 0)
  tab.click("Hear noon")
  expect tuner(tab) == "Noon: +250 cents" and sustained().drone == 5.0 / 60.0
  expect tab.texts(css(".rescue")) == ["Too late to rescue noon"]
  go_to(tab, 11, 59)
  tab.click("Rescue noon")
  expect listed_pours(tab) == ["11:59, Surahi, −573 ml"]
    and ledger_figure(tab, "Surahi", "Pitch") == "693.1 Hz"
  go_to(tab, 12, 0)
  expect tab.is_visible("Noon is pure") and tab.texts(css(".thermometer text")) == ["30.5 °C"]
  expect hummed_pitches() == major and sustained().drone == 5.0 / 60.0
  expect tab.texts(css(".rescue")) == ["Rescue noon"] and tab.is_disabled("Rescue noon")
}

test "a rescue pours however little is needed" {
  tab = open_piece()
  go_to(tab, 11, 59)
  tab.click("The door is open")
  tab.click("Rescue noon")
  listed = listed_pours(tab)
  expect listed[0] == "11:59, Pithos, +1 ml" and listed[2] == "11:59, Tinaja, under 1 ml"
  expect listed.size == 12 and tab.is_visible("Noon will be pure")
}

test "a rescue replaces the later pours of the jars that miss, and no others" {
  tab = open_piece()
  go_to(tab, 10, 0)
  for name in ["zeer", "olla", "qulla"] { pour(tab, name, 5) }
  go_to(tab, 15, 0)
  for name in ["olla", "kendi"] { pour(tab, name, 5) }
  go_to(tab, 9, 0)
  tab.click("Rescue noon")
  expect listed_pours(tab) == ["15:00, Kendi, +5 ml"] and tab.is_visible("Noon will be pure")
  expect notices(tab) == ["The Zeer's, Olla's and Qulla's later pours were replaced."]
}

test "a double click pours two cups" {
  tab = open_piece()
  go_to(tab, 10, 0)
  show_noon(tab)
  tab.double_click("Pour 50 ml a cup")
  expect listed_pours(tab) == ["10:00, Pithos, +100 ml"]
}

test "the needle counts a cent either way, and more cents until the jar can't spare a cup" {
  tab = open_piece()
  go_to(tab, 9, 0)
  pour(tab, "pithos", 5)
  expect tuner(tab) == "Noon: +1 cent"
  pour(tab, "pithos", -10)
  expect tuner(tab) == "Noon: −1 cent"
  pour(tab, "pithos", -150)
  expect notices(tab).is_empty()
  pour(tab, "pithos", -50)
  expect notices(tab)
    == ["The Pithos can't spare a cup. Its supply would be less than it holds at a pure noon."]
  expect listed_pours(tab) == ["9:00, Pithos, −155 ml"] and tuner(tab) == "Noon: −33 cents"
}

test "a miss of under a cent is rescued, by pours that may be under a millilitre" {
  tab = open_piece()
  go_to(tab, 11, 59)
  tab.click("The door is open")
  expect tuner(tab) == "Noon: <1 cent"
  tab.click("Rescue noon")
  expect tuner(tab) == "Noon: 0 cents"
  expect tab.texts(css("#splash-pithos text")) == ["+1 ml"]
  expect tab.texts(css("#splash-tinaja text")) == ["<1 ml"]
  expect listed_pours(tab).has("11:59, Tinaja, under 1 ml")
}
