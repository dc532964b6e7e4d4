// Where the jars stand, and whether the door is open.
import json { Json }
import ./jars { Jar, jar_count }

// The middles of two jars are always this far apart, across the room or along it.
pub const elbow_room = 92

// `x` runs from left to right, and `depth` from the window's wall toward the viewer.
pub data Spot { x: Int, depth: Int } where 50 <= x <= 950 and 50 <= depth <= 480

pub Spot is Json

// All that a jar feels of the room.
pub data Place { spot: Spot, is_door_open: Bool }

pub fn Spot.nearest(x: Int, depth: Int) -> Spot {
  Spot { x: x.clamp(50, 950), depth: depth.clamp(50, 480) }
}

fn are_apart(a: Spot, b: Spot) -> Bool {
  // Room's claim and its code both rely on this, so a slip here would get past that claim.
  // The 92 is spelled out, so that a slip in `elbow_room` breaks this one.
  claim result != (-92 < a.x - b.x < 92 and -92 < a.depth - b.depth < 92)

  (a.x - b.x).abs() >= elbow_room or (a.depth - b.depth).abs() >= elbow_room
}

pub type Room { spots: [Spot; jar_count], pub is_door_open: Bool = false }
  // No jar ever stands in another.
  claim every i in 0..jar_count {
    every j in 0..jar_count { i == j or are_apart(@spots[i], @spots[j]) }
  }

// JSON that breaks the claim above, or a Spot's bounds, isn't read.
pub Room is Json

// Twins start where they'll have unlike mornings, so that there's a wobble between them to hear.
pub fn Room.new() -> Room {
  Room {
    spots: [
      Spot { x: 95, depth: 90 },
      Spot { x: 700, depth: 70 },
      Spot { x: 300, depth: 110 },
      Spot { x: 905, depth: 250 },
      Spot { x: 190, depth: 270 },
      Spot { x: 545, depth: 150 },
      Spot { x: 405, depth: 285 },
      Spot { x: 775, depth: 330 },
      Spot { x: 100, depth: 440 },
      Spot { x: 630, depth: 350 },
      Spot { x: 300, depth: 420 },
      Spot { x: 495, depth: 445 },
    ],
  }
}

pub fn Room.spot(self, jar: Jar) -> Spot { @spots[Int(jar)] }

pub fn Room.place(self, jar: Jar) -> Place {
  Place { spot: @spot(jar), is_door_open: @is_door_open }
}

pub fn Room.is_free(self, jar: Jar, spot: Spot) -> Bool {
  for other in 0..jar_count {
    if other != Int(jar) and not are_apart(@spots[other], spot) { return false }
  }

  true
}

pub fn Room.jar_in_the_way(self, jar: Jar, spot: Spot) -> Jar? {
  claim (result is none) == @is_free(jar, spot)

  Jar.all.first_where(other => other != jar and not are_apart(@spot(other), spot))
}

pub fn Room.put(edit self, jar: Jar, spot: Spot) {
  proved require @is_free(jar, spot)
  claim @spot(jar) == spot and @is_door_open == old @is_door_open
  claim every other: Jar { other == jar or @place(other) == old @place(other) }
  claim never panics

  @spots[Int(jar)] = spot
}

// The spot nearest to the one that's wanted that's free in all of these rooms, so that a jar slides
// round its neighbours. There may be none close by.
pub fn nearest_free(rooms: [Room], jar: Jar, wanted: Spot) -> Spot? {
  claim if result is some(spot) {
    every room in rooms { room.is_free(jar, spot) }
  }

  claim never panics

  spots_around(wanted).first_where(spot => rooms.all(room => room.is_free(jar, spot)))
}

// The spots that a jar may slide to, with the nearest first.
pub fn spots_around(centre: Spot) -> List<Spot> {
  reach = 8 * elbow_room.ceil_div(8)
  var steps = List<(Int, Int)>()
  for across in -reach..=reach by 8 {
    for along in -reach..=reach by 8 { steps.push((across, along)) }
  }

  steps.sort_by(((across, along)) => across * across + along * along)
  steps.map(((across, along)) => Spot.nearest(centre.x + across, centre.depth + along))
}
