fn move(edit room: Room, jar: Jar, wanted: Spot) {
  if nearest_free([room], jar, wanted) is some(spot) { room.put(jar, spot) }
}

test "a jar goes just where it's put, if there's room" {
  var room = Room()
  move(edit room, :olla, Spot { x: 901, depth: 443 })
  expect room.spot(:olla) == Spot { x: 901, depth: 443 }
}

test "a jar that's pushed into another stops beside it" {
  var room = Room()
  expect room.spot(:amphora) == Spot { x: 905, depth: 250 }
  move(edit room, :olla, Spot { x: 881, depth: 250 })

  // It also steps back from the Ghara, which is at (775, 330).
  expect room.spot(:olla) == Spot { x: 809, depth: 234 }
}

expect Spot.nearest(-9_000, 9_000) == Spot { x: 50, depth: 480 }

test "in any room, a jar goes just where it's put unless another is in the way" (
  moves: [(Jar, Spot); 8],
) {
  var room = Room()
  for (jar, wanted) in moves {
    is_clear = Jar.all.all(other => other == jar or are_apart(room.spot(other), wanted))
    move(edit room, jar, wanted)
    expect (room.spot(jar) == wanted) == is_clear
  }
}
