// The state of the performance, and everything that a listener can do to it.
import ./audio/mix
import ./audio/speaker { Speaker }
import ./notices
import ./panels/wording
import ./rules/cause
import ./rules/day { Day }
import ./rules/harmony
import ./rules/hours { Second }
import ./rules/jars { Chord, Jar, gram }
import ./rules/keepsake { DayNumber }
import ./rules/ledger
import ./rules/notes { Note }
import ./rules/playhead { Playhead }
import ./rules/pours { Measure, Pour }
import ./rules/room { Spot }
import ./shelf

// After a longer gap, as when a laptop has slept, the piece goes on from where it was.
const longest_step = 250ms

pub table Topic | title: Str {
  note          | "A note's cause"
  noon          | "Noon and tomorrow"
}

pub var today = shelf.opening.today()
pub var day_number: DayNumber = shelf.opening.day_number
pub var next_chord = shelf.opening.next_chord
pub var position = Playhead(0)
pub var is_playing = false
pub var is_muted = false
pub var traced: Note? = none
pub var topic = Topic.note
pub var chosen_jar = Jar.pithos

// Today as it was before Undo, for as long as that can be taken back.
var undone: Day? = none
var last_step = Clock.monotonic()

pub live second: Second = @position.second()
pub live whole_minute: Second = @second - @second % 60
pub live arrangement = @today.room(@second)
pub live tomorrow = @today.next(@next_chord)
pub live can_redo = @undone is not none
pub live todays_pours = pours.of_all_jars(@today)
pub live voices = harmony.voices(@today, @second)
pub live accounts = ledger.of(@today, @whole_minute)

// Tracing a note that today no longer has could panic, or show a cause that never was.
tested claim if @traced is some(note) {
  notes.numbered(@today.diary(note.jar), note.number) == note
}

pub live traced_cause = @traced.map(note => cause.of(@today.diary(note.jar), note))

live sustain = if @is_muted {
  mix.silence
} else if hear_noon.running {
  mix.sustain(@today, Playhead(hours.noon))
} else if @is_playing {
  mix.sustain(@today, @position)
} else {
  mix.silence
}

pub fn play() {
  Speaker.wake()
  if @second == hours.dusk { seek(0) }
  @last_step = Clock.monotonic()
  @is_playing = true
}

pub fn pause() { @is_playing = false }

pub fn seek(to: Second) { @position = Playhead(to) }

pub fn toggle_mute() { @is_muted = not @is_muted }

pub fn show(chosen: Topic) { @topic = chosen }

pub fn choose_jar(jar: Jar) { @chosen_jar = jar }

// Sounds a note again, and shows its cause.
pub fn trace_note(note: Note) {
  claim never uses Storage

  @traced = note
  @topic = :note
  Speaker.wake()
  sound(note)
}

pub fn trace_latest(among: [Jar]) {
  if notes.latest(@today, among, @second) is some(note) { trace_note(note) }
}

pub fn stop_tracing() { @traced = none }

pub fn move_jar(jar: Jar, to: Spot) {
  claim @today.differs_only_in_jar(old @today, jar)
    and @today.has_same_past(old @today, old @second)

  if @today.move_in_the_way(@second, jar, to) is some(later) { notices.name_blocking_move(later) }
  if @today.move_jar(@second, jar, to) { follow_disturbance() }
}

pub fn toggle_door() {
  claim @today.differs_only_in_door(old @today) and @today.has_same_past(old @today, old @second)
  claim @today.room(old @second).is_door_open != old @today.room(@second).is_door_open

  @today.toggle_door(@second)
  follow_disturbance()
}

pub fn pour(measure: Measure, is_ladled: Bool) {
  claim @today.differs_only_in_pours(old @today) and @today.has_same_past(old @today, old @second)
  claim @today == old @today or @undone is none

  before = copy @todays_pours
  water = measure.millilitres * (if is_ladled { -gram } else { gram })
  @today.pour(@second, @chosen_jar, water) catch why {
    notices.tell_of_pour(wording.refusal(why, @chosen_jar, measure))
    return
  }

  follow_pour(before)
}

pub fn rescue_noon() {
  claim if day.is_in_time_for_noon(old @second) {
    harmony.is_pure(harmony.voices(@today, hours.noon))
  }

  claim @today.differs_only_in_pours(old @today) and @today.has_same_past(old @today, old @second)
  claim @today == old @today or @undone is none

  // The clock may have moved on since the button was drawn.
  if not day.is_in_time_for_noon(@second) { return }
  before = copy @todays_pours
  @today.rescue(@second)
  follow_pour(before)
}

// Returns false if it's refused.
pub fn take_back(unwanted: Pour) -> Bool {
  claim result == (old @today).can_do_without(unwanted.jar, unwanted.minute)
  claim if result {
    @today.lacks_only(old @today, unwanted.jar, unwanted.minute) and @undone is none
  } else {
    identical(@today, old @today)
  }

  claim @today.differs_only_in_pours(old @today)
    and @today.has_same_past(old @today, unwanted.minute * 60)
  claim identical(@position, old @position) and @is_playing == old @is_playing
  claim @chosen_jar == old @chosen_jar and @traced == old @traced

  @today.take_back(unwanted.jar, unwanted.minute) catch dependent {
    notices.tell_of_pour(wording.dependence(unwanted, dependent.minute))
    return false
  }

  // What was last said of a pour may no longer be so.
  notices.forget_pour()
  follow_change()
  true
}

// A pour alters no note's time, so the one that's traced stays.
fn follow_pour(before: [Pour]) {
  claim identical(@today, old @today) and @undone is none

  follow_change()
  if wording.replacement(pours.replaced(before, @today, @second)) is some(text) {
    notices.tell_of_pour(text)
  }
}

fn follow_change() {
  claim identical(@today, old @today) and @undone is none

  @undone = none
  @topic = :noon
  keep()
}

fn follow_disturbance() {
  claim identical(@today, old @today) and @undone is none

  follow_change()

  // A note that was still to come may never happen now.
  if @traced is some(note) and note.second > @second { stop_tracing() }
}

pub fn undo_disturbances() {
  claim @today.is_filled_like(old @today) and @today.is_undisturbed()
  claim @undone == old @today

  stop_tracing()
  @undone = @today
  @today = Day(@today.planned, @today.chord)
  keep()
}

pub fn redo_disturbances() {
  claim @today == (old @undone else old @today) and @undone is none

  @today = @undone.take() else return
  stop_tracing()
  keep()
}

pub fn choose_chord(chord: Chord) {
  @next_chord = chord
  keep()
}

pub fn begin_tomorrow() {
  stop_tracing()
  hear_noon.stop()
  refill_jars()
  @day_number += 1
  keep()
  seek(0)
  play()
}

fn refill_jars() {
  // It's tonight's room that counts, wherever the slider is.
  claim @today.planned == old @today.room(hours.dusk)
  claim @today.chord == old @next_chord and @today.is_undisturbed()
  claim @undone is none

  @today = @tomorrow
  @undone = none
}

pub fn start_afresh() {
  stop_tracing()
  hear_noon.stop()
  pause()
  seek(0)
  first = keepsake.first_day()
  @today = first.today()
  @day_number = first.day_number
  @next_chord = first.next_chord
  @undone = none
  @topic = :note
  @chosen_jar = :pithos
  notices.forget_pour()
  keep()
}

fn keep() { shelf.keep(keepsake.write(@day_number, @today, @next_chord)) }

// While this runs, noon is heard in place of the present.
pub action hear_noon() {
  restart if running

  Speaker.wake()
  @is_muted = false
  await sleep(5s)
}

fn step() {
  before = @second
  now = Clock.monotonic()
  @position.advance(min(now - @last_step, longest_step).float_seconds())
  @last_step = now
  if not hear_noon.running {
    for note in notes.of_all_jars(@today, before, @second) { sound(note) }
  }

  if @second == hours.dusk {
    pause()
    @topic = :noon
  }
}

fn sound(note: Note) {
  if not @is_muted { Speaker.blow(mix.puff(@today, note)) }
}

task hum {
  restart on @sustain

  Speaker.hold(@sustain)
}

task step_each_frame {
  run while @is_playing

  loop {
    _ = await Window.next_frame()
    step()
  }
}

// A hidden tab gets no frames, but the music should go on.
task step_while_hidden {
  run while @is_playing

  loop {
    await sleep(40ms)
    if not Window.is_visible() { step() }
  }
}
