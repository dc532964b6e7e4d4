import ./room { Room }

test "a shaded jar's line at noon" {
  // It has seeped 419 mg for 360 minutes, which is 150.84 g.
  expect line(Day(Room(), :major).diary(:amphora), hours.noon) == Line {
    jar: :amphora,
    filled: 5_588,
    added: 0,
    left: 5_438,
    sweated: 150,
    hollow: 3_062,
    pitch: 240.0,
    notes: 30,
    heat: 360_000,
  }
}

// The Amphora was filled with 5,588.34 ml.
test "what's added is the difference between two supplies that are each rounded down" {
  (water, added) = each((659, 0), (660, 1), (-340, 0), (-341, -1), (-50_000, -50))
  var day = Day(Room(), :major)
  day.pour(0, :amphora, water)
  expect of(day, 0).totals.added == 0 and of(day, hours.noon).totals.added == added
  expect line(day.diary(:amphora), hours.noon).left == 5_438 + added
}

test "two hours of an open door warm the room by 0.6 degrees" {
  var day = Day(Room(), :major)
  day.toggle_door(3_600)
  day.toggle_door(10_800)
  expect of(day, hours.noon).warmed == 10 + 6
}
