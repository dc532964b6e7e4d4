// Where the browser keeps the day. A tab reads it once, as it opens, and writes all of it at each
// change. It isn't a `storage.slot`, since that would follow the other tabs.
import ./rules/keepsake { Keepsake }

pub const key = "jars-tuned-by-noon"
const trial_key = "{key}.trial"

pub table Trouble | text: Str {
  unusable        | "What was kept from your last visit couldn't be used, so this is Day 1."
  refused         | "This browser won't keep the room, so a reload will lose your changes."
}

var found = look()
pub var trouble: Trouble? = if @found is none { Trouble.unusable } else { none }

pub live opening = @found else keepsake.first_day()

fn look() -> Keepsake? {
  text = Storage.get(:local, key) else return keepsake.first_day()
  keepsake.parse(text)
}

pub fn keep(text: Str) {
  @trouble = if Storage.set(:local, key, text) { none } else { Trouble.refused }
}

// The warning is more use before a change than after it. Trying the real key could overwrite
// another tab's day.
task try_keeping {
  if not Storage.set(:local, trial_key, "yes") and @trouble is none { @trouble = :refused }
  _ = Storage.set(:local, trial_key, none)
}
