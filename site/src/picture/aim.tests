// Presses all over the picture, by mouse and by finger, and compares what happens with a plain
// model of what's seen there. The model goes by where things are drawn, and never asks the browser
// what's at a point.
import test_tabs { BrowserTab, css }
import ../audio/speaker { Speaker }
import ../helpers {
  SilentSpeaker, click_at, go_to, is_door_open, open_phone, open_window, puffs, show_noon, tap_at,
}
import ../rules/day { Day }
import ../rules/hours
import ../rules/jars { Jar }
import ../rules/notes { Note }
import ../rules/room { Room }
import ./glazing { Point }
import ./pottery { Form }

with test_tabs, Speaker = SilentSpeaker {}

pub data Chip { note: Note, x: F64, y: F64, opacity: F64 }
pub type Seen = note(Note) | near_miss(Note) | jar(Jar) | door | nothing | too_close_to_call

const door_x = 840.0
const door_foot = 340.0

// They're in the order that they're drawn.
pub fn chips(tab: BrowserTab, second: hours.Second) -> List<Chip> {
  notes.of_all_jars(Day(Room(), :major), max(0, second - 780), second).map(note => {
    chip = css("[data-note=\"{note.jar.title} {note.number}\"]")
    drawn = "{tab.attribute(chip, "transform") else ""} {tab.attribute(chip, "opacity") else ""}"
    figures = drawn.replace("translate(", "").replace(")", "").words().list()
    [x, y, opacity] = figures.filter_map(word => word.to_float()) else panic("it isn't drawn")
    Chip { note, x, y, opacity }
  })
}

// This is the model's own, so it doesn't call `glazing.foot`.
pub fn foot_of(jar: Jar) -> Point {
  glazing.on_floor(F64(Room().spot(jar).x), F64(Room().spot(jar).depth))
}

pub fn seen_at(aloft: [Chip], x: F64, y: F64) -> Seen {
  plain = aloft.filter(chip => chip.opacity >= 0.15)
  for chip in reverse plain {
    // A note's glass is a diamond, 19 wide and 28 high with its lead.
    outward = (x - chip.x).abs() / 9.5 + (y - chip.y).abs() / 14.0
    if outward < 0.7 { return :note(chip.note) }
    if outward < 1.3 { return :too_close_to_call }
  }

  for jar in reverse Jar.all.sorted_by(jar => Room().spot(jar).depth) {
    form = Form.for_jar(jar)
    (across, up) = ((x - foot_of(jar).0).abs(), foot_of(jar).1 - y)
    is_on_belly = across < 0.75 * form.belly and (up / form.height - form.belly_at).abs() < 0.15
    if is_on_belly or (across < 5.0 and 0.0 < up < form.height) { return :jar(jar) }
    if across < form.belly + 8.0 and -26.0 < up < form.height + 9.0 { return :too_close_to_call }
  }

  (aside, above) = ((x - door_x).abs(), door_foot - y)
  if aside < 52.0 and 0.0 < above < 150.0 { return :door }
  if aside < 68.0 and -16.0 < above < 246.0 { return :too_close_to_call }

  near = plain.map(chip => ((x - chip.x).hypot(y - chip.y), chip.note)).filter(it => it.0 < 20.0)
  nearest = near.min_by(it => it.0) else return :nothing
  is_clear = nearest.0 < 15.5 and near.count(it => it.0 < nearest.0 + 3.0) == 1
  if is_clear { :near_miss(nearest.1) } else { :too_close_to_call }
}

// These are on each note, beside it and further off, and on and beside each jar and the door.
pub fn places_to_press(aloft: [Chip]) -> List<Point> {
  var points: List<Point> = [(door_x, 260.0), (door_x - 72.0, 260.0), (door_x, door_foot + 20.0)]
  for chip in aloft {
    side = if chip.note.number % 2 == 0 { 1.0 } else { -1.0 }
    for across in [0.0, 14.0, -24.0] { points.push((chip.x + side * across, chip.y)) }
  }

  for jar in Jar.all {
    (form, foot) = (Form.for_jar(jar), foot_of(jar))
    for across in [0.0, form.belly + 10.0] {
      points.push((foot.0 + across, foot.1 - form.belly_at * form.height))
    }
  }

  points
}

test "a press goes to what's seen on top, and a near miss only to a note that can be seen" {
  set_time_limit(120s)
  is_finger = each(true, false)
  tab = if is_finger { open_phone() } else { open_window(1400, 1000) }

  // Notes crowd in front of the jars in the morning, and in front of the door at 16:00.
  (hour, minute) = each((9, 0), (14, 50), (16, 0))
  go_to(tab, hour, minute)
  second: hours.Second = (hour - 6) * 3_600 + minute * 60
  (aloft, today) = (chips(tab, second), Day(Room(), :major))
  var chosen = Jar.pithos, pressed = 0
  for (x, y) in places_to_press(aloft) {
    seen = seen_at(aloft, x, y)
    if seen is :too_close_to_call { continue }
    heard = puffs().size
    if is_finger { tap_at(tab, (x, y)) } else { click_at(tab, (x, y)) }
    if seen is :jar(jar) { chosen = jar }
    expected: Note? = match seen {
      :note(note) | :near_miss(note) => note
      :jar(jar) => notes.latest(today, [jar], second)
      else => none
    }

    traced: Text? = if puffs().size > heard { tab.texts(css("aside h2"))[0] } else { none }
    expect (seen, traced) == (seen, expected.map(note => "{note.jar.title}, note {note.number}"))
    expect (seen, is_door_open(tab), tab.value("Chosen jar"))
      == (seen, seen is :door, "{chosen.name}")
    if seen is :door { tab.press_in("The door is open", "enter") }
    pressed += 1
  }

  expect pressed > 60
  show_noon(tab)
  expect tab.is_disabled("Undo today's changes")
}
