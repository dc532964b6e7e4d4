// How amounts are written. Water and warmth come as whole numbers, so writing one never rounds it.
import ../rules/day { Refusal }
import ../rules/diary
import ../rules/hours { Minute }
import ../rules/jars { Jar, gram }
import ../rules/pours { Measure, Pour }
import ../rules/sweat { Source }

const most_spare = (diary.most_spare / gram).with_commas()

// Writes a count of tenths, or of hundredths, as a decimal.
pub fn decimal(units: Int, places: Int) -> Text {
  scale = Int(10).pow(places)
  sign = if units < 0 { "−" } else { "" }
  "{sign}{(units.abs() / scale).with_commas()}.{(units.abs() % scale).zero_pad(places)}"
}

pub fn signed(number: Int) -> Text {
  sign = if number > 0 { "+" } else if number < 0 { "−" } else { "" }
  sign + number.abs().with_commas()
}

// A change that's real, though it may come to no whole millilitre.
pub fn change(millilitres: Int) -> Text {
  if millilitres == 0 { "under 1 ml" } else { "{signed(millilitres)} ml" }
}

// The same, without its sign.
pub fn volume(millilitres: Int) -> Text {
  if millilitres == 0 { change(0) } else { "{millilitres.abs().with_commas()} ml" }
}

pub fn rate(wobble: F64) -> Text {
  figure = wobble.to_fixed(1)
  if wobble > 0.0 and figure == "0.0" { "less than 0.1" } else { figure }
}

pub fn source(from: Source) -> Text {
  match from {
    :sun(pane) => "The {pane.name} pane"
    :hot_air => "The hot air"
    :draught => "The door's draught"
  }
}

pub fn refusal(why: Refusal, jar: Jar, measure: Measure) -> Text {
  match why {
    :too_late => "The day is over, so nothing can be poured or ladled at 18:00."
    :too_little => "The {jar.title} can't spare a {measure.name}. Its supply would be less than it holds at a pure noon."
    :too_much => "The {jar.title} can't take a {measure.name}. Its supply would be over {most_spare} ml more than it holds at a pure noon."
  }
}

// Why a pour can't be taken back.
pub fn dependence(pour: Pour, later: Minute) -> Text {
  breach = if pour.is_ladled { "over {most_spare} ml more" } else { "less" }
  "First take back the {pour.jar.title}'s pour of {hours.clock(later * 60)}. Without the one of {hours.clock(pour.minute * 60)}, it would leave the jar's supply {breach} than it holds at a pure noon."
}

// This is none if no pour was replaced.
pub fn replacement(replaced: [Pour]) -> Text? {
  owners = Jar.all.filter(jar => replaced.any(pour => pour.jar == jar)).map(jar => "{jar.title}'s")
  last = try owners.last()
  whose = if owners.size == 1 { last } else { "{owners[..owners.size - 1].join(", ")} and {last}" }
  "The {whose} later {if replaced.size == 1 { "pour was" } else { "pours were" }} replaced."
}

expect [decimal(5, 2), decimal(123_456, 1), decimal(-7, 1)] == ["0.05", "12,345.6", "−0.7"]
expect [signed(1_200), signed(0), signed(-3)] == ["+1,200", "0", "−3"]
