// The time of day, counted from dawn at six o'clock to dusk at six in the evening.

pub const minutes_to_noon = 360
pub const minutes_to_dusk = 720
pub const noon = minutes_to_noon * 60
pub const dusk = minutes_to_dusk * 60

pub type Minute = Int where 0 <= it < minutes_to_dusk
pub type MinuteOrDusk = Int where 0 <= it <= minutes_to_dusk
pub type Second = Int where 0 <= it <= dusk

// Dusk itself counts as part of the last minute.
pub fn minute_of(second: Second) -> Minute { min(second / 60, minutes_to_dusk - 1) }

// What a 24-hour clock shows.
pub fn clock(second: Second) -> Text { "{6 + second / 3600}:{(second / 60 % 60).zero_pad(2)}" }

expect [0, 3_899, noon - 1, noon, dusk].map(s => clock(s))
  == ["6:00", "7:04", "11:59", "12:00", "18:00"]
