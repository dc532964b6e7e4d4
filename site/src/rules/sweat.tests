fn at(x: Int, depth: Int, is_door_open: Bool = false) -> Place {
  Place { spot: Spot { x, depth }, is_door_open }
}

test "a shaded jar loses only what the hot air draws" {
  expect draws(:olla, at(900, 100), 0) == [Draw { source: :hot_air, water: 397 }]
}

test "a jar in the heart of the noon light loses three grams a minute more" {
  expect in_minute(:olla, at(500, 250), 360) == 3_397
}

test "a jar at the edge of the light is partly lit" {
  expect draws(:olla, at(745, 250), 360)
    == [Draw { source: :hot_air, water: 397 }, Draw { source: :sun(:ruby), water: 610 }]
}

test "the draught weakens away from the door" {
  expect in_minute(:olla, at(840, 50, is_door_open: true), 360) == 397 + 675
  expect in_minute(:olla, at(50, 480, is_door_open: true), 360) == 397 + 65
}
