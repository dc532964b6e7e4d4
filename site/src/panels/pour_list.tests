import test_tabs { BrowserTab, css, wait }
import ../audio/speaker { Speaker }
import ../helpers {
  SilentSpeaker, change_door_then_kendi, clock, go_to, hummed_pitches, ledger_row, listed_pours,
  needle, notices, open_phone, open_piece, pour, reload_and_show_noon, take_back_button,
}
import ../rules/day { Day }
import ../rules/keepsake
import ../shelf

with test_tabs, Speaker = SilentSpeaker {}

test "pours are listed by time and then as the ledger is, through Undo, Redo and a reload" {
  tab = open_piece()
  go_to(tab, 10, 0)
  pour(tab, "qulla", 55)
  pour(tab, "zeer", -5)
  go_to(tab, 9, 0)
  pour(tab, "kendi", 5)
  listed: List<Text> = ["9:00, Kendi, +5 ml", "10:00, Zeer, −5 ml", "10:00, Qulla, +55 ml"]
  expect listed_pours(tab) == listed
  tab.click("Undo today's changes")
  expect listed_pours(tab).is_empty()
  tab.click("Redo")
  expect listed_pours(tab) == listed
  reload_and_show_noon(tab)
  expect listed_pours(tab) == listed
  tab.click("Begin tomorrow")
  expect listed_pours(tab).is_empty()
}

fn reopen(tab: BrowserTab, day: Day) {
  tab.store(:local, shelf.key, keepsake.write(1, day, :major))
  reload_and_show_noon(tab)
}

test "a long list goes on to a second page, and comes back when that's emptied" {
  var day = keepsake.first_day().today()
  for minute in 60..86 { day.pour(minute * 60, :olla, 5_000) }
  tab = open_piece()
  reopen(tab, day)
  expect listed_pours(tab).size == 25
  tab.click("Next page")
  expect listed_pours(tab) == ["7:25, Olla, +5 ml"]
  go_to(tab, 7, 0)
  pour(tab, "olla", 5)
  expect listed_pours(tab) == ["7:00, Olla, +10 ml"]
  expect notices(tab) == ["The Olla's later pours were replaced."]
}

test "when the only pour is taken back, the day is undisturbed" {
  tab = open_piece()
  go_to(tab, 9, 0)
  thread = tab.attribute(css("#thread-olla .thread"), "d")
  pour(tab, "olla", 50)
  expect tab.count(css("#splash-olla")) == 1
  tab.click(take_back_button("Olla", "9:00"))
  expect listed_pours(tab).is_empty() and tab.is_visible("Noon will be pure")
  expect tab.is_disabled("Undo today's changes") and tab.is_disabled("Redo")
  expect tab.is_focused("Hear noon")
  expect tab.count(css("#splash-olla")) == 0
  expect tab.attribute(css("#thread-olla .thread"), "d") == thread
  expect tab.attribute(css("#thread-olla .uprights"), "d") == ""
  go_to(tab, 9, 1)
  expect ledger_row(tab, "Olla")
    .starts_with("Olla, 5,254 ml, 0 ml, 321 ml, 4,933 ml, 2,067 ml, 400.6 Hz")
  expect tab.texts(css(".sums p"))[0]
    == "63,167 ml filled + 0 ml added − 2,079 ml sweated = 61,088 ml"
}

test "a pour that has flowed is taken back by keyboard, and the jar's others stand" {
  tab = open_piece()
  for (hour, millilitres) in [(7, 50), (8, -5), (10, 100)] {
    go_to(tab, hour, 0)
    pour(tab, "olla", millilitres)
  }

  expect needle(tab, "Olla") == "+50"
  go_to(tab, 15, 0)
  tab.type("Chosen jar", "zeer")
  tab.press_in(take_back_button("Olla", "8:00"), each("enter", "space"))
  listed: List<Text> = ["7:00, Olla, +50 ml", "10:00, Olla, +100 ml"]
  expect listed_pours(tab) == listed and notices(tab).is_empty()
  expect tab.is_focused(take_back_button("Olla", "10:00"))
  expect clock(tab) == "15:00"
    and tab.value("Chosen jar") == "zeer"
    and needle(tab, "Olla") == "+52"
  expect ledger_row(tab, "Olla")
    .starts_with("Olla, 5,254 ml, 150 ml, 1,153 ml, 4,251 ml, 2,749 ml, 347.4 Hz")
  reload_and_show_noon(tab)
  expect listed_pours(tab) == listed and needle(tab, "Olla") == "+52"
}

test "one line of a rescue is taken back, and noon can be rescued again" {
  tab = open_piece()
  change_door_then_kendi(tab)
  go_to(tab, 11, 0)
  tab.click("Rescue noon")
  others = listed_pours(tab).filter(row => not row.contains("Kendi"))
  tab.click(take_back_button("Kendi", "11:00"))
  expect listed_pours(tab) == others and others.size == 11
  expect tab.texts(css(".stray .name")) == ["Kendi"] and tab.texts(css(".stray .cents")) == ["−39"]
  go_to(tab, 11, 30)
  tab.click("Rescue noon")
  expect listed_pours(tab) == others + ["11:30, Kendi, +102 ml"]
  expect tab.is_visible("Noon will be pure")
}

test "a rescue stands when the pour that it mended is taken back, through Undo and Redo" {
  tab = open_piece()
  go_to(tab, 9, 0)
  pour(tab, "olla", 50)
  go_to(tab, 11, 0)
  tab.click("Rescue noon")
  tab.click(take_back_button("Olla", "9:00"))
  for _ in 0..2 {
    expect listed_pours(tab) == ["11:00, Olla, −50 ml"]
    expect tab.is_visible("Noon will be sour") and needle(tab, "Olla") == "−17"
    for button in ["Undo today's changes", "Redo"] { tab.click(button) }
  }
}

test "the piece plays on when a pour is taken back, and its hum falls at once" {
  tab = open_piece()
  pour(tab, "olla", 50)
  go_to(tab, 9, 1)
  tab.click("Play")
  expect hummed_pitches()[6].round_to(1) == 405.6
  tab.click(take_back_button("Olla", "6:00"))
  expect hummed_pitches()[6].round_to(1) == 400.6 and clock(tab) == "9:01"
  wait(1s)
  expect tab.is_visible("Pause") and clock(tab) != "9:01"
}

// The Pithos is filled with 172 ml to spare, so it has room for 1,377 ml more.
test "a pour that a later one depends on isn't taken back until that one is, and the page says so" {
  (first, second, breach) = each((200, -200, "less"), (-50, 1_400, "over 1,550 ml more"))
  var day = keepsake.first_day().today()
  for (hour, millilitres) in [(7, first), (8, 5), (9, second)] {
    day.pour((hour - 6) * 3_600, :pithos, millilitres * 1_000)
  }

  tab = open_piece()
  reopen(tab, day)
  (listed, kept) = (listed_pours(tab), tab.stored(:local, shelf.key))
  tab.click(take_back_button("Pithos", "7:00"))
  expect listed_pours(tab) == listed and tab.stored(:local, shelf.key) == kept
  expect tab.is_focused(take_back_button("Pithos", "7:00"))
  expect notices(tab) == [
    "First take back the Pithos's pour of 9:00. Without the one of 7:00, it would leave the jar's supply {breach} than it holds at a pure noon.",
  ]
  for time in ["9:00", "7:00"] { tab.click(take_back_button("Pithos", time)) }
  expect listed_pours(tab) == ["8:00, Pithos, +5 ml"] and notices(tab).is_empty()
}

// Has a spoonful poured into the Pithos in each of the day's first minutes.
fn reopen_with_spoonfuls(tab: BrowserTab, minutes: Int) {
  var day = keepsake.first_day().today()
  for minute in 0..minutes { day.pour(minute * 60, :pithos, 5_000) }
  reopen(tab, day)
}

test "the focus goes to the next line, even one from the next page, or else to the last" {
  (page, taken, focused, lines) = each(
    (1, "6:00", "6:01", 25),
    (1, "6:24", "6:25", 25),
    (2, "6:25", "6:26", 25),
    (3, "6:50", "6:51", 1),
    (3, "6:51", "6:50", 1),
  )

  tab = open_piece()
  reopen_with_spoonfuls(tab, 52)
  for _ in 1..page { tab.click("Next page") }
  tab.press_in(take_back_button("Pithos", taken), "enter")
  expect tab.is_focused(take_back_button("Pithos", focused)) and listed_pours(tab).size == lines
}

test "when a page empties the one before it shows, and stays when the list grows again" {
  tab = open_piece()
  reopen_with_spoonfuls(tab, 51)
  for _ in 0..2 { tab.click("Next page") }
  tab.click(take_back_button("Pithos", "6:50"))
  listed = listed_pours(tab)
  expect listed.size == 25 and listed[0] == "6:25, Pithos, +5 ml"
  expect tab.is_focused(take_back_button("Pithos", "6:49"))
  go_to(tab, 9, 0)
  pour(tab, "olla", 5)
  expect listed_pours(tab) == listed
}

test "a finger takes back the only pour on the second page" {
  set_time_limit(120s)
  tab = open_phone()
  for minute in 0..=25 {
    go_to(tab, 6, minute)
    tab.tap("Pour 5 ml a spoonful")
  }

  tab.tap("Next page")
  tab.tap(take_back_button("Pithos", "6:25"))
  expect listed_pours(tab) == List.filled_by(25, at => "6:{at.zero_pad(2)}, Pithos, +5 ml")
  expect needle(tab, "Pithos") == "+27"
  expect tab.is_focused(take_back_button("Pithos", "6:24"))
  expect helpers.is_on_screen(tab, ".pours :focus")
}

test "the widest lines fit on a phone without scrolling sideways" {
  var day = keepsake.first_day().today()
  day.pour(hours.noon, :amphora, 1)
  day.pour(hours.noon + 60, :amphora, 1_300_000)
  tab = open_phone(width: each(320, 360, 390))
  reopen(tab, day)
  expect listed_pours(tab) == ["12:00, Amphora, under 1 ml", "12:01, Amphora, +1,300 ml"]
  for part in ["html", ".pours"] { expect not tab.overflows_horizontally(css(part)) }
  button = tab.bounding_box(take_back_button("Amphora", "12:01"))
  list = tab.bounding_box(css(".pours"))
  expect button.x + button.width <= list.x + list.width
}

test "taking back a pour clears the notice of the one that it replaced, which stays gone" {
  tab = open_piece()
  go_to(tab, 10, 0)
  pour(tab, "olla", 50)
  go_to(tab, 8, 0)
  pour(tab, "olla", 5)
  expect notices(tab) == ["The Olla's later pour was replaced."]
  tab.click(take_back_button("Olla", "8:00"))
  expect notices(tab).is_empty() and listed_pours(tab).is_empty()
  expect tab.is_visible("Noon will be pure")
}
