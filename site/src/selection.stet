// What a listener is attending to: a traced note, a chosen jar and the sidebar's topic. None of it
// is part of the day, so none of it is kept.
import ./piece
import ./playback
import ./rules/cause
import ./rules/jars { Jar }
import ./rules/notes { Note }

pub table Topic | title: Str {
  note          | "A note's cause"
  noon          | "Noon and tomorrow"
}

const first_topic = Topic.note
const first_jar = Jar.pithos

pub var topic = first_topic
pub var chosen_jar = first_jar
pub var traced: Note? = none

// Tracing a note that today no longer has could panic, or show a cause that never was.
tested claim if @traced is some(note) {
  notes.numbered(piece.today.diary(note.jar), note.number) == note
}

pub live traced_cause = @traced.map(note => cause.of(piece.today.diary(note.jar), note))

pub fn show(chosen: Topic) { @topic = chosen }

pub fn choose_jar(jar: Jar) { @chosen_jar = jar }

// Sounds a note again, and shows its cause.
pub fn trace_note(note: Note) {
  claim never uses Storage

  @traced = note
  @topic = :note
  playback.sound_again(note)
}

pub fn trace_latest(among: [Jar]) {
  if notes.latest(piece.today, among, playback.second) is some(note) { trace_note(note) }
}

pub fn stop_tracing() { @traced = none }

pub fn reset() {
  stop_tracing()
  @topic = first_topic
  @chosen_jar = first_jar
}
