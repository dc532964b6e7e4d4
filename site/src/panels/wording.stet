// How amounts are written. Water and warmth come as whole numbers, so writing one never rounds it.
import ../rules/day { Refusal }
import ../rules/diary
import ../rules/harmony { Voice }
import ../rules/hours { Minute }
import ../rules/jars { Jar, gram }
import ../rules/pours { Measure, Pour }
import ../rules/sweat { Source }

const most_spare = millilitres(diary.most_spare / gram)

// Writes a count of tenths, or of hundredths, as a decimal.
pub fn decimal(units: Int, places: Int) -> Text {
  scale = Int(10).pow(places)
  sign = if units < 0 { "−" } else { "" }
  "{sign}{(units.abs() / scale).with_commas()}.{(units.abs() % scale).zero_pad(places)}"
}

pub fn signed(number: Int) -> Text {
  sign = if number > 0 { "+" } else if number < 0 { "−" } else { "" }
  sign + number.abs().with_commas()
}

// An amount of water, such as "7,172 ml" or "−5 ml".
pub fn millilitres(amount: Int) -> Text {
  sign = if amount < 0 { "−" } else { "" }
  "{sign}{amount.abs().with_commas()} ml"
}

pub fn hundredths_of_a_millilitre(amount: Int) -> Text { "{decimal(amount, 2)} ml" }

// A change that's real, though it may come to no whole millilitre.
pub fn change(amount: Int) -> Text {
  if amount == 0 { return "under 1 ml" }
  if amount > 0 { "+{millilitres(amount)}" } else { millilitres(amount) }
}

// The same, short enough to fit on a jar.
pub fn brief_change(amount: Int) -> Text {
  if amount == 0 { "<1 ml" } else { change(amount) }
}

// The same, without its sign.
pub fn size_of_change(amount: Int) -> Text {
  if amount == 0 { change(0) } else { millilitres(amount.abs()) }
}

// What a voice's needle reads. Only a voice that's exactly on its part reads 0.
pub fn reading(voice: Voice) -> Text {
  whole = voice.whole_cents()
  if whole == 0 and not voice.is_true() { "<1" } else { signed(whole) }
}

pub fn reading_in_cents(voice: Voice) -> Text {
  is_singular = not voice.is_true() and voice.whole_cents().abs() <= 1
  "{reading(voice)} {if is_singular { "cent" } else { "cents" }}"
}

pub fn rate(wobble: F64) -> Text {
  figure = wobble.to_fixed(1)
  if wobble > 0.0 and figure == "0.0" { "less than 0.1" } else { figure }
}

pub fn source(from: Source) -> Text {
  match from {
    :sun(pane) => "The {pane.name} pane"
    :hot_air => "The hot air"
    :draught => "The door's draught"
  }
}

pub fn refusal(why: Refusal, jar: Jar, measure: Measure) -> Text {
  match why {
    :too_late => "The day is over, so nothing can be poured or ladled at 18:00."
    :too_little => "The {jar.title} can't spare a {measure.name}. Its supply would be less than it holds at a pure noon."
    :too_much => "The {jar.title} can't take a {measure.name}. Its supply would be over {most_spare} more than it holds at a pure noon."
  }
}

// Why a pour can't be taken back.
pub fn dependence(pour: Pour, later: Minute) -> Text {
  breach = if pour.is_ladled { "over {most_spare} more" } else { "less" }
  "First take back the {pour.jar.title}'s pour of {hours.clock(later * 60)}. Without the one of {hours.clock(pour.minute * 60)}, it would leave the jar's supply {breach} than it holds at a pure noon."
}

// This is none if no pour was replaced.
pub fn replacement(replaced: [Pour]) -> Text? {
  owners = Jar.all.filter(jar => replaced.any(pour => pour.jar == jar)).map(jar => "{jar.title}'s")
  last = try owners.last()
  whose = if owners.size == 1 { last } else { "{owners[..owners.size - 1].join(", ")} and {last}" }
  "The {whose} later {if replaced.size == 1 { "pour was" } else { "pours were" }} replaced."
}

expect [decimal(5, 2), decimal(123_456, 1), decimal(-7, 1)] == ["0.05", "12,345.6", "−0.7"]
expect [signed(1_200), signed(0), signed(-3)] == ["+1,200", "0", "−3"]
expect [1_200, 0, -3].map(millilitres) == ["1,200 ml", "0 ml", "−3 ml"]
expect [1_200, 0, -3].map(change) == ["+1,200 ml", "under 1 ml", "−3 ml"]
expect [1_200, 0, -3].map(brief_change) == ["+1,200 ml", "<1 ml", "−3 ml"]
expect [1_200, 0, -3].map(size_of_change) == ["1,200 ml", "under 1 ml", "3 ml"]
