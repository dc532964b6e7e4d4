// The latest notes, as chips of glass that drift up from their jars. They move with the time of
// day, so they hang in the air at noon, and wait to be touched when the piece is paused.
import browser
import ../piece
import ../playback
import ../rules/cause
import ../rules/notes { Note }
import ./glazing { Point }
import ./pottery { Form }

// A note lasts for this many seconds of the day, and rises this far.
const lifetime = 780
const rise = 150.0

// A note that's less opaque than this can't be seen, and takes no press.
const faintest = 0.15

// A near miss is within this distance of a note's middle.
const reach = 17.0

live latest = notes.of_all_jars(piece.today, max(0, playback.second - lifetime), playback.second)

pub view RisingNotes() {
  // The flashes all lie under the chips, so that none tints its neighbour's glass.
  for note in @latest key (note.jar, note.number) {
    <Rising note={note} class="flash">
      <circle r="17" fill-opacity={max(0.0, 0.6 - 4.0 * age(note)).round_to(2)}/>
    </Rising>
  }
  for note in @latest key (note.jar, note.number) {
    <Rising note={note} class="chip" class.faded={not can_be_seen(note)} data-note={name_of(note)}>
      <path class="glass" d="M0-12 8 0 0 12-8 0Z"/>
      <path class="glint" d="M0-9-6 0H0Z"/>
    </Rising>
  }
}

pub fn note_drawn_by(shape: Element) -> Note? {
  name = try shape.closest(".chip")?.get_attribute("data-note")
  @latest.first_where(note => name_of(note) == name)
}

// The nearest note that can be seen, if any is within reach.
pub fn near(point: Point) -> Note? {
  @latest
    .filter(note => can_be_seen(note) and distance(note, point) <= reach)
    .min_by(note => distance(note, point))
}

fn name_of(note: Note) -> Text { "{note.jar.title} {note.number}" }

fn age(note: Note) -> F64 { (playback.position.time - F64(note.second)) / F64(lifetime) }

fn opacity(note: Note) -> F64 { min(1.0, 3.0 * (1.0 - age(note))).round_to(2) }

fn can_be_seen(note: Note) -> Bool { opacity(note) >= faintest }

fn middle(note: Note) -> Point {
  spot = piece.today.diary(note.jar).places[note.minute()].spot
  (x, y) = glazing.foot(spot)
  sway = 34.0 * age(note) * (F64(note.number) * 2.4 + 3.0 * age(note)).sin()
  (x + sway, y - Form.for_jar(note.jar).height - 14.0 - rise * age(note))
}

fn distance(note: Note, point: Point) -> F64 {
  (x, y) = middle(note)
  (x - point.0).hypot(y - point.1)
}

view Rising(note: Note, children: view(), ...g) {
  live source = cause.of(piece.today.diary(note.jar), note).chief_source()
  live at = middle(note)

  <g
    class="rising tint-{@source.word()}"
    transform="translate({@at.0.round_to(1)} {@at.1.round_to(1)})"
    opacity={opacity(note)}
    ...
  >
    children()
  </g>
}
