// The state of the performance, and everything that a listener can do to it.
import ./notices
import ./panels/wording
import ./playback
import ./rules/day { Day }
import ./rules/harmony
import ./rules/hours
import ./rules/jars { Chord, Jar, gram }
import ./rules/keepsake { DayNumber }
import ./rules/ledger
import ./rules/pours { Measure, Pour }
import ./rules/room { Spot }
import ./selection
import ./shelf

pub var today = shelf.opening.today()
pub var day_number: DayNumber = shelf.opening.day_number
pub var next_chord = shelf.opening.next_chord

// Today as it was before Undo, for as long as that can be taken back.
var undone: Day? = none

pub live arrangement = @today.room(playback.second)
pub live tomorrow = @today.next(@next_chord)
pub live can_redo = @undone is not none
pub live todays_pours = pours.of_all_jars(@today)
pub live voices = harmony.voices(@today, playback.second)
pub live accounts = ledger.of(@today, playback.whole_minute)

pub fn move_jar(jar: Jar, to: Spot) {
  claim @today.differs_only_in_jar(old @today, jar)
    and @today.has_same_past(old @today, old playback.second)

  if @today.move_in_the_way(playback.second, jar, to) is some(later) {
    notices.name_blocking_move(later)
  }

  if @today.move_jar(playback.second, jar, to) { follow_disturbance() }
}

pub fn toggle_door() {
  claim @today.differs_only_in_door(old @today)
    and @today.has_same_past(old @today, old playback.second)
  claim @today.room(old playback.second).is_door_open
    != old @today.room(playback.second).is_door_open

  @today.toggle_door(playback.second)
  follow_disturbance()
}

pub fn pour(measure: Measure, is_ladled: Bool) {
  claim @today.differs_only_in_pours(old @today)
    and @today.has_same_past(old @today, old playback.second)
  claim @today == old @today or @undone is none

  before = copy @todays_pours
  water = measure.millilitres * (if is_ladled { -gram } else { gram })
  @today.pour(playback.second, selection.chosen_jar, water) catch why {
    notices.tell_of_pour(wording.refusal(why, selection.chosen_jar, measure))
    return
  }

  follow_pour(before)
}

pub fn rescue_noon() {
  claim if day.is_in_time_for_noon(old playback.second) {
    harmony.is_pure(harmony.voices(@today, hours.noon))
  }

  claim @today.differs_only_in_pours(old @today)
    and @today.has_same_past(old @today, old playback.second)
  claim @today == old @today or @undone is none

  // The clock may have moved on since the button was drawn.
  if not day.is_in_time_for_noon(playback.second) { return }
  before = copy @todays_pours
  @today.rescue(playback.second)
  follow_pour(before)
}

// Returns false if it's refused.
pub fn take_back(unwanted: Pour) -> Bool {
  claim result == (old @today).can_do_without(unwanted.jar, unwanted.minute)
  claim if result {
    @today.lacks_only(old @today, unwanted.jar, unwanted.minute) and @undone is none
  } else {
    identical(@today, old @today)
  }

  claim @today.differs_only_in_pours(old @today)
    and @today.has_same_past(old @today, unwanted.minute * 60)
  claim identical(playback.position, old playback.position)
    and playback.is_playing == old playback.is_playing
  claim selection.chosen_jar == old selection.chosen_jar
    and selection.traced == old selection.traced

  @today.take_back(unwanted.jar, unwanted.minute) catch dependent {
    notices.tell_of_pour(wording.dependence(unwanted, dependent.minute))
    return false
  }

  // What was last said of a pour may no longer be so.
  notices.forget_pour()
  follow_change()
  true
}

// A pour alters no note's time, so the one that's traced stays.
fn follow_pour(before: [Pour]) {
  claim identical(@today, old @today) and @undone is none

  follow_change()
  if wording.replacement(pours.replaced(before, @today, playback.second)) is some(text) {
    notices.tell_of_pour(text)
  }
}

fn follow_change() {
  claim identical(@today, old @today) and @undone is none

  @undone = none
  selection.show(:noon)
  keep()
}

fn follow_disturbance() {
  claim identical(@today, old @today) and @undone is none

  follow_change()
  selection.stop_tracing_ahead()
}

pub fn undo_disturbances() {
  claim @today.is_filled_like(old @today) and @today.is_undisturbed()
  claim @undone == old @today

  selection.stop_tracing()
  @undone = @today
  @today = Day(@today.planned, @today.chord)
  keep()
}

pub fn redo_disturbances() {
  claim @today == (old @undone else old @today) and @undone is none

  @today = @undone.take() else return
  selection.stop_tracing()
  keep()
}

pub fn choose_chord(chord: Chord) {
  @next_chord = chord
  keep()
}

pub fn begin_tomorrow() {
  selection.stop_tracing()
  refill_jars()
  @day_number += 1
  keep()
  playback.rewind()
  playback.play()
}

fn refill_jars() {
  // It's tonight's room that counts, wherever the slider is.
  claim @today.planned == old @today.room(hours.dusk)
  claim @today.chord == old @next_chord and @today.is_undisturbed()
  claim @undone is none

  @today = @tomorrow
  @undone = none
}

pub fn start_afresh() {
  selection.reset()
  playback.pause()
  playback.rewind()
  first = keepsake.first_day()
  @today = first.today()
  @day_number = first.day_number
  @next_chord = first.next_chord
  @undone = none
  notices.forget_pour()
  keep()
}

fn keep() { shelf.keep(keepsake.write(@day_number, @today, @next_chord)) }
