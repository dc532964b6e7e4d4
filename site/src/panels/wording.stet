// How amounts are written. Water and warmth come as whole numbers, so writing one never rounds it.
import ../rules/sweat { Source }

// Writes a count of tenths, or of hundredths, as a decimal.
pub fn decimal(units: Int, places: Int) -> Text {
  scale = Int(10).pow(places)
  sign = if units < 0 { "−" } else { "" }
  "{sign}{(units.abs() / scale).with_commas()}.{(units.abs() % scale).zero_pad(places)}"
}

pub fn signed(number: Int) -> Text {
  sign = if number > 0 { "+" } else if number < 0 { "−" } else { "" }
  sign + number.abs().with_commas()
}

pub fn rate(wobble: F64) -> Text {
  figure = wobble.to_fixed(1)
  if wobble > 0.0 and figure == "0.0" { "less than 0.1" } else { figure }
}

pub fn source(from: Source) -> Text {
  match from {
    :sun(pane) => "The {pane.name} pane"
    :hot_air => "The hot air"
    :draught => "The door's draught"
  }
}

expect [decimal(5, 2), decimal(123_456, 1), decimal(-7, 1)] == ["0.05", "12,345.6", "−0.7"]
expect [signed(1_200), signed(0), signed(-3)] == ["+1,200", "0", "−3"]
