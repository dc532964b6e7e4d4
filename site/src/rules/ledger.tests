import ./room { Room, Spot }

test "a shaded jar's line at noon" {
  // It has seeped 419 mg for 360 minutes, which is 150.84 g.
  expect line(Day(Room(), :major).diary(:amphora), hours.noon) == Line {
    jar: :amphora,
    filled: 5_588,
    added: 0,
    left: 5_438,
    sweated: 150,
    hollow: 3_062,
    pitch: 240.0,
    notes: 30,
    heat: 360_000,
  }
}

// The Amphora was filled with 5,588.34 ml.
test "what's added is the difference between two supplies that are each rounded down" {
  (water, added) = each((659, 0), (660, 1), (-340, 0), (-341, -1), (-50_000, -50))
  var day = Day(Room(), :major)
  day.pour(0, :amphora, water)
  expect of(day, 0).totals.added == 0 and of(day, hours.noon).totals.added == added
  expect line(day.diary(:amphora), hours.noon).left == 5_438 + added
}

test "the room swelters at dawn, is mild by noon, and heats up again" {
  day = Day(Room(), :major)
  expect of(day, 0).swelter() == 1.0
  expect of(day, hours.noon).swelter() == 0.0
  expect of(day, hours.dusk).swelter() > 0.5
}

test "two hours of an open door warm the room by 0.6 degrees" {
  var day = Day(Room(), :major)
  day.toggle_door(3_600)
  day.toggle_door(10_800)
  expect of(day, hours.noon).warmed == 10 + 6
}

// The Ghara's hollow goes from 1,750 squared to 1,500 squared, and the Qulla's from 1,610 to 1,380.
test "a seventh needs fresh fillings for just the two jars that sing it" {
  today = Day(Room(), :major)
  expect refills(today, today.next(:major)).is_empty()
  [ghara, qulla] = refills(today, today.next(:seventh)) else panic("it isn't two jars")
  expect ghara.jar == :ghara and ghara.change is 812..=813
  expect qulla == Refill { jar: :qulla, today: 3_536, change: 688, tomorrow: 4_224 }
}

test "the drone ends at the noon that a day was filled for, whatever is done later" (
  moves: [(Jar, Spot); 6],
  is_door_open: Bool,
) {
  var eve = Day(Room(), :major)
  for (jar, spot) in moves { _ = eve.move_jar(0, jar, spot) }
  if is_door_open { eve.toggle_door(0) }
  var day = eve.next(:minor)
  mark = max(300, of(day, hours.noon).temperature)
  expect silent_temperature(day) == mark
  day.toggle_door(3_600)
  expect silent_temperature(day) == mark
}
