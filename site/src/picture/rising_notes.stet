// The latest notes, as chips of glass that drift up from their jars. They move with the time of
// day, so they hang in the air at noon, and wait to be touched when the piece is paused.
import ../piece
import ../rules/cause
import ../rules/notes { Note }
import ./glazing
import ./pottery { Form }

// A note lasts for this many seconds of the day, and rises this far.
const lifetime = 780
const rise = 150.0

pub view RisingNotes() {
  live latest = notes.of_all_jars(piece.today, max(0, piece.second - lifetime), piece.second)

  // A flash stays on unseen, to catch a near miss. They all lie under the chips, so that none takes
  // a touch from its neighbour's glass.
  for note in @latest key (note.jar, note.number) {
    <Rising note={note}>
      <circle
        r="17"
        fill-opacity={max(0.0, 0.6 - 4.0 * age_at(note, piece.position.time)).round_to(2)}
      />
    </Rising>
  }
  for note in @latest key (note.jar, note.number) {
    <Rising note={note} class="chip" data-note="{note.jar.title} {note.number}">
      <path class="glass" d="M0-12 8 0 0 12-8 0Z"/>
      <path class="glint" d="M0-9-6 0H0Z"/>
    </Rising>
  }
}

fn age_at(note: Note, time: F64) -> F64 { (time - F64(note.second)) / F64(lifetime) }

view Rising(note: Note, children: view(), ...g) {
  live source = cause.of(piece.today.diary(note.jar), note).chief_source()
  live spot = piece.today.diary(note.jar).places[note.minute()].spot
  live foot = glazing.on_floor(F64(@spot.x), F64(@spot.depth))
  live age = age_at(note, piece.position.time)
  live x = @foot.0 + 34.0 * @age * (F64(note.number) * 2.4 + 3.0 * @age).sin()
  live y = @foot.1 - Form.for_jar(note.jar).height - 14.0 - rise * @age

  <g
    class="rising tint-{@source.word()}"
    on.pointerdown={piece.trace_note(note)}
    transform="translate({@x.round_to(1)} {@y.round_to(1)})"
    opacity={min(1.0, 3.0 * (1.0 - @age)).round_to(2)}
    ...
  >
    children()
  </g>
}
