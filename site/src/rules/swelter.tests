import ./room { Room, Spot }

test "the room swelters at dawn, is mild by noon, and heats up again" {
  day = Day(Room(), :major)
  expect of_wall(ledger.of(day, 0).temperature) == 1.0
  expect of_wall(ledger.of(day, hours.noon).temperature) == 0.0
  expect of_wall(ledger.of(day, hours.dusk).temperature) > 0.5
}

test "the drone ends at the noon that a day was filled for, whatever is done later" (
  moves: [(Jar, Spot); 6],
  is_door_open: Bool,
) {
  var eve = Day(Room(), :major)
  for (jar, spot) in moves { _ = eve.move_jar(0, jar, spot) }
  if is_door_open { eve.toggle_door(0) }
  var day = eve.next(:minor)
  mark = max(300, ledger.of(day, hours.noon).temperature)
  expect silent_temperature(day) == mark
  day.toggle_door(3_600)
  expect silent_temperature(day) == mark
}
