// The day that's being performed, and all that a listener can do to it.
//
// A change is a move, a swing of the door or a pour, and a day that has none is undisturbed. A
// rearrangement is a change that isn't a pour. Only those alter a jar's sweat, and so its notes.
import ./notices
import ./playback
import ./rules/day { Day }
import ./rules/harmony
import ./rules/hours
import ./rules/jars { Chord, Jar, gram }
import ./rules/keepsake { DayNumber }
import ./rules/ledger
import ./rules/pours { Measure, Pour }
import ./rules/room { Spot }
import ./selection
import ./shelf

pub var today = shelf.opening.today()
pub var day_number: DayNumber = shelf.opening.day_number
pub var next_chord = shelf.opening.next_chord

// Today as it was before Undo, for as long as that can be taken back.
var undone: Day? = none

pub live arrangement = @today.room(playback.second)
pub live tomorrow = @today.next(@next_chord)
pub live can_redo = @undone is not none
pub live todays_pours = pours.of_all_jars(@today)
pub live voices = harmony.voices(@today, playback.second)
pub live accounts = ledger.of(@today, playback.whole_minute)

pub fn move_jar(jar: Jar, to: Spot) {
  claim @today.differs_only_in_jar(old @today, jar)
    and @today.has_same_past(old @today, old playback.second)
  claim @today == old @today or @undone is none

  now = playback.second
  if @today.move_in_the_way(now, jar, to) is some(later) { notices.name_blocking_move(later) }
  if @today.move_jar(now, jar, to) { commit_rearrangement() }
}

pub fn toggle_door() {
  claim @today.differs_only_in_door(old @today)
    and @today.has_same_past(old @today, old playback.second)
  claim @today.room(old playback.second).is_door_open
    != old @today.room(playback.second).is_door_open
  claim @undone is none

  @today.toggle_door(playback.second)
  commit_rearrangement()
}

pub fn pour(measure: Measure, is_ladled: Bool) {
  claim @today.differs_only_in_pours(old @today)
    and @today.has_same_past(old @today, old playback.second)
  claim @today == old @today or @undone is none

  before = copy @todays_pours
  water = measure.millilitres * (if is_ladled { -gram } else { gram })
  @today.pour(playback.second, selection.chosen_jar, water) catch why {
    notices.refuse_pour(why, selection.chosen_jar, measure)
    return
  }

  commit_new_pours(before)
}

pub fn rescue_noon() {
  claim if day.is_in_time_for_noon(old playback.second) {
    harmony.is_pure(harmony.voices(@today, hours.noon))
  }

  claim @today.differs_only_in_pours(old @today)
    and @today.has_same_past(old @today, old playback.second)
  claim @today == old @today or @undone is none

  // The clock may have moved on since the button was drawn.
  if not day.is_in_time_for_noon(playback.second) { return }
  before = copy @todays_pours
  @today.rescue(playback.second)
  commit_new_pours(before)
}

// Returns false if it's refused.
pub fn take_back(unwanted: Pour) -> Bool {
  claim result == (old @today).can_do_without(unwanted.jar, unwanted.minute)
  claim if result {
    @today.lacks_only(old @today, unwanted.jar, unwanted.minute) and @undone is none
  } else {
    identical(@today, old @today)
  }

  claim @today.differs_only_in_pours(old @today)
    and @today.has_same_past(old @today, unwanted.minute * 60)
  claim identical(playback.position, old playback.position)
    and playback.is_playing == old playback.is_playing
  claim selection.chosen_jar == old selection.chosen_jar
    and selection.traced == old selection.traced

  @today.take_back(unwanted.jar, unwanted.minute) catch dependent {
    notices.refuse_taking_back(unwanted, dependent.minute)
    return false
  }

  // What was last said of a pour may no longer be so.
  notices.forget_pour()
  commit_any_change()
  true
}

// Every change ends Redo, turns the sidebar to what noon will now be, and is kept.
fn commit_any_change() {
  claim identical(@today, old @today) and @undone is none

  @undone = none
  selection.show(:noon)
  keep()
}

// A note that was still to come may never happen now, so its trace ends too.
fn commit_rearrangement() {
  claim identical(@today, old @today) and @undone is none

  commit_any_change()
  if selection.traced is some(note) and note.second > playback.second { selection.stop_tracing() }
}

// New pours may have replaced later ones. They alter no note's time, so a trace goes on.
fn commit_new_pours(before: [Pour]) {
  claim identical(@today, old @today) and @undone is none

  commit_any_change()
  notices.name_replaced_pours(pours.replaced(before, @today, playback.second))
}

pub fn undo_changes() {
  claim @today.is_filled_like(old @today) and @today.is_undisturbed()
  claim @undone == old @today

  selection.stop_tracing()
  @undone = @today
  @today = Day(@today.planned, @today.chord)
  keep()
}

pub fn redo_changes() {
  claim @today == (old @undone else old @today) and @undone is none

  @today = @undone.take() else return
  selection.stop_tracing()
  keep()
}

pub fn choose_chord(chord: Chord) {
  @next_chord = chord
  keep()
}

pub fn begin_tomorrow() {
  selection.stop_tracing()
  refill_jars()
  @day_number += 1
  keep()
  playback.rewind()
  playback.play()
}

fn refill_jars() {
  // It's tonight's room that counts, wherever the slider is.
  claim @today.planned == old @today.room(hours.dusk)
  claim @today.chord == old @next_chord and @today.is_undisturbed()
  claim @undone is none

  @today = @tomorrow
  @undone = none
}

pub fn start_afresh() {
  selection.reset()
  playback.pause()
  playback.rewind()
  first = keepsake.first_day()
  @today = first.today()
  @day_number = first.day_number
  @next_chord = first.next_chord
  @undone = none
  notices.forget_pour()
  keep()
}

fn keep() { shelf.keep(keepsake.write(@day_number, @today, @next_chord)) }
