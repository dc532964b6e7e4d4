// The page's notices. A blocked move's runs its time. The others may have to go early, when they're
// replaced or are no longer true, so they have a button: such a toast goes when its task stops.
import widgets/toasts
import ./panels/wording
import ./rules/day { LaterMove, Refusal }
import ./rules/hours { Minute }
import ./rules/jars { Jar }
import ./rules/pours { Measure, Pour }
import ./shelf

const blocking_move_time = 5s

var blocking_move: LaterMove? = none
var about_pour: Text? = none

pub fn name_blocking_move(later: LaterMove) { @blocking_move = later }

pub fn refuse_pour(why: Refusal, jar: Jar, measure: Measure) {
  @about_pour = wording.refusal(why, jar, measure)
}

pub fn refuse_taking_back(pour: Pour, dependent: Minute) {
  @about_pour = wording.dependence(pour, dependent)
}

// If none was replaced, an earlier notice stays.
pub fn name_replaced_pours(replaced: [Pour]) {
  if wording.replacement(replaced) is some(text) { @about_pour = text }
}

pub fn forget_pour() { @about_pour = none }

// This goes once a day has been kept. Its task comes first, so that a pour's notice is listed
// before it when one press raises both.
task show_shelf_trouble {
  restart on shelf.trouble

  text = shelf.trouble?.text else return
  _ = await toasts.show_with_button(text, "OK", kind: :warning, duration: 0s)
}

// A jar that's carried meets the same move at every twitch, so it's remembered while it shows.
task show_blocking_move {
  restart on @blocking_move

  later = @blocking_move else return
  text = "The {later.jar.title} needs that spot at {hours.clock(later.second)}."
  toasts.show(text, duration: blocking_move_time)
  await sleep(blocking_move_time)
  @blocking_move = none
}

// Each replaces the last, so quick presses don't pile them up.
task show_pour_notice {
  restart on @about_pour

  text = @about_pour else return
  _ = await toasts.show_with_button(text, "OK")
  @about_pour = none
}
