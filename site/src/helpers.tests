import test_tabs { BrowserTab, css, open_blank_tab, open_tab }
import ./audio/speaker { Speaker }
import ./audio/synth { Puff, Sustain }
import ./rules/jars { Jar }

// Opens the page with few enough frames that a test can afford to play it.
pub fn open_piece() -> BrowserTab {
  tab = open_tab("/")
  tab.set_frame_rate(5)
  tab
}

pub fn open_window(width: Int, height: Int) -> BrowserTab {
  tab = open_piece()
  tab.resize(width, height)
  tab
}

// A touch screen gets larger text and buttons, so a narrow window alone isn't a fair test.
pub fn open_phone(width: Int = 390) -> BrowserTab {
  tab = open_blank_tab()
  tab.add_touch_screen()
  tab.resize(width, 740)
  tab.visit("/")
  tab
}

pub fn go_to(tab: BrowserTab, hour: Int, minute: Int) {
  tab.type("Time of day", "{(hour - 6) * 60 + minute}")
}

// Switches the sidebar to the forecast, today's pours and tomorrow's fillings.
pub fn show_noon(tab: BrowserTab) { tab.click("Noon and tomorrow") }

pub fn reload_and_show_noon(tab: BrowserTab) {
  tab.reload()
  show_noon(tab)
}

pub fn hold_key(tab: BrowserTab, target: Str, key: Str, repeats: Int) {
  tab.focus(target)
  tab.key_down(key)
  for _ in 0..repeats { tab.key_repeat(key) }
  tab.key_up(key)
}

pub fn clock(tab: BrowserTab) -> Text { tab.texts(css(".clock"))[0] }

pub fn day_shown(tab: BrowserTab) -> Text { tab.texts(css(".playing .muted"))[0] }

pub fn foot(tab: BrowserTab, name: Str) -> Text? { tab.attribute(css("#jar-{name}"), "transform") }

pub fn is_door_open(tab: BrowserTab) -> Bool {
  state = tab.attribute("The door is open", "aria-checked")
  expect state == "true" or state == "false"
  state == "true"
}

// Each toast's sentence, without its buttons.
pub fn notices(tab: BrowserTab) -> List<Text> {
  tab.texts(css(".toast")).map(text => "{text.cut_last('.').0}.")
}

// Opens the door at 10:00, and then goes back to move the Kendi at 8:00.
pub fn change_door_then_kendi(tab: BrowserTab) {
  go_to(tab, 10, 0)
  tab.click("The door is open")
  go_to(tab, 8, 0)
  tab.press_in("Kendi jar", "left")
}

pub fn expect_noon_of_door_and_kendi(tab: BrowserTab) {
  expect tab.texts(css(".forecast h2")) == ["Noon will be sour"]
  expect tab.has_text(css(".forecast"), "wobbles 9.3 times a second")
  expect needle(tab, "Kendi") == "−39" and needle(tab, "Pithos") == "−7"
  expect listed_refills(tab).size == 12
  expect tomorrows_filling(tab, "Kendi") == "4,218 ml"
  expect tomorrows_filling(tab, "Pithos") == "7,274 ml"
}

// Presses the buttons that pour this many millilitres into a jar, or ladle them out.
pub fn pour(tab: BrowserTab, name: Str, millilitres: Int) {
  tab.type("Chosen jar", name)
  verb = if millilitres < 0 { "Ladle" } else { "Pour" }
  for _ in 0..millilitres.abs() / 50 { tab.click("{verb} 50 ml a cup") }
  for _ in 0..millilitres.abs() % 50 / 5 { tab.click("{verb} 5 ml a spoonful") }
}

pub fn listed_pours(tab: BrowserTab) -> List<Text> {
  rows(tab, ".pours").map(row => row[..3].join(", "))
}

pub fn take_back_button(title: Str, time: Str) -> Text { "Take back the {title}'s pour of {time}" }

// The cells in each row of the ledger, which is ".lines", or of another table.
pub fn rows(tab: BrowserTab, table: Str) -> List<List<Text>> {
  cells = tab.texts(css("{table} td"))
  if cells.is_empty() { return [] }
  cells.chunks(tab.count(css("{table} th"))).map(row => row.list())
}

fn row_of(tab: BrowserTab, table: Str, title: Str) -> List<Text> {
  rows(tab, table).first_where(row => row[0] == title) else panic("that jar has no row")
}

fn figure(tab: BrowserTab, table: Str, title: Str, heading: Str) -> Text {
  column = tab.texts(css("{table} th")).find_where(it => it == heading)
    else panic("there's no such column")
  row_of(tab, table, title)[column]
}

pub fn ledger_row(tab: BrowserTab, title: Str) -> Text { row_of(tab, ".lines", title).join(", ") }

pub fn ledger_figure(tab: BrowserTab, title: Str, heading: Str) -> Text {
  figure(tab, ".lines", title, heading)
}

pub fn listed_refills(tab: BrowserTab) -> List<Text> {
  rows(tab, ".refills").map(row => row.join(", "))
}

pub fn tomorrows_filling(tab: BrowserTab, title: Str) -> Text {
  figure(tab, ".refills", title, "Tomorrow")
}

// What a jar's needle reads in the forecast, where they stand in the ledger's order.
pub fn needle(tab: BrowserTab, title: Str) -> Text {
  jar = Jar.all.first_where(it => it.title == title) else panic("there's no such jar")
  expect tab.texts(css(".needles .name"))[Int(jar)] == title
  tab.texts(css(".needles .cents"))[Int(jar)]
}

// What the chosen jar's needle reads, under the picture.
pub fn tuner(tab: BrowserTab) -> Text { tab.texts(css(".tuner"))[0] }

pub fn is_on_screen(tab: BrowserTab, selector: Str) -> Bool {
  box = tab.bounding_box(css(selector))
  box.height > 0.0 and box.y >= 0.0 and box.y + box.height <= 740.0
}

// Tests listen by reading the calls that this has had.
pub data SilentSpeaker {}

pub SilentSpeaker is Speaker {
  fn wake(self) {}

  fn hold(self, _sustain: Sustain) {}

  fn blow(self, _puff: Puff) {}
}

pub const major: List<F64> = [120, 180, 240, 240, 300, 300, 360, 360, 480, 480, 600, 720]

pub fn sustained() -> Sustain {
  Speaker.hold.calls.last()?.args.sustain else panic("nothing has been played")
}

pub fn hummed_pitches() -> List<F64> { sustained().tones.map(tone => tone.pitch) }

pub fn puffs() -> List<Puff> { Speaker.blow.calls.map(call => call.args.puff) }

// Turns a point of the window into the picture's own units, which the steps that point take.
pub fn in_picture(tab: BrowserTab, x: F64, y: F64) -> (F64, F64) {
  room = tab.bounding_box(css(".room"))
  ((x - room.x) * 1000.0 / room.width, (y - room.y) * 1000.0 / room.width)
}

pub fn middle(tab: BrowserTab, selector: Str) -> (F64, F64) {
  box = tab.bounding_box(css(selector))
  in_picture(tab, box.x + box.width / 2.0, box.y + box.height / 2.0)
}

pub fn middle_of_note(tab: BrowserTab, name: Str) -> (F64, F64) {
  middle(tab, "[data-note=\"{name}\"]")
}

pub fn middle_of_jar(tab: BrowserTab, name: Str) -> (F64, F64) {
  middle(tab, "#jar-{name} .outline")
}

pub fn tap_at(tab: BrowserTab, point: (F64, F64)) {
  tab.finger_down(css(".room"), point.0, point.1)
  tab.finger_up()
}

pub fn click_at(tab: BrowserTab, point: (F64, F64)) {
  tab.point_at(css(".room"), point.0, point.1)
  tab.pointer_down()
  tab.pointer_up()
}

// Slides a finger by so many pixels, and returns how far down the page has scrolled meanwhile.
pub fn swipe(tab: BrowserTab, from: (F64, F64), across: F64, down: F64) -> F64 {
  tab.finger_down(css(".room"), from.0, from.1)
  room = tab.bounding_box(css(".room"))
  scale = 1000.0 / room.width
  tab.finger_move(css(".room"), from.0 + across * scale, from.1 + down * scale)
  tab.finger_up()
  room.y - tab.bounding_box(css(".room")).y
}
