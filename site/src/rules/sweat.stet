// How much water a jar loses in a minute, and what draws it out.
import ./hours { Minute }
import ./jars { Jar }
import ./room { Place, Spot }
import ./rose { Pane }

pub const most_in_a_minute = 4200
pub const door_x = 840

// The light is read at a jar's middle and at each shoulder, so it can stand in several colours.
const shoulders = [-18, 0, 18]

pub type Source = sun(Pane) | hot_air | draught

pub fn Source.word(self) -> Literal {
  match self {
    :sun(pane) => pane.name
    :hot_air => "hot-air"
    :draught => "draught"
  }
}

pub data Draw { source: Source, water: Int }

// What each source draws from the jar in one minute. A pane may be listed more than once.
pub fn draws(jar: Jar, place: Place, minute: Minute) -> List<Draw> {
  claim 0 < result.sum(draw => draw.water) <= most_in_a_minute
  claim result.sum(draw => draw.water) >= least_in_a_minute(jar, place.is_door_open)
  claim result.any(draw => draw.source == :draught) == place.is_door_open

  // Whatever is listed is shown as lighting the jar or as causing its notes, so it has to be real.
  claim every draw in result { draw.water > 0 }

  var found: List<Draw> = [Draw { source: :hot_air, water: jar.seepage }]
  if place.is_door_open {
    found.push(Draw { source: :draught, water: draught(place.spot) })
  }

  patch = rose.patch_at(F64(minute * 60 + 30))
  for shoulder in shoulders {
    pane = patch.pane_over(F64(place.spot.x + shoulder), F64(place.spot.depth)) else continue
    water = sunshine(pane, minute)
    if water > 0 { found.push(Draw { source: :sun(pane), water }) }
  }

  found
}

// The clay stays wet however full the jar is, so this doesn't depend on its filling.
pub fn in_minute(jar: Jar, place: Place, minute: Minute) -> Int {
  claim 0 < least_in_a_minute(jar, place.is_door_open) <= result <= most_in_a_minute

  draws(jar, place, minute).sum(draw => draw.water)
}

// This is in the shade, and in the corner that's furthest from the door.
pub spec fn least_in_a_minute(jar: Jar, is_door_open: Bool) -> Int {
  jar.seepage + if is_door_open { 65 } else { 0 }
}

fn sunshine(pane: Pane, minute: Minute) -> Int { pane.clearness * rose.brightness(minute) / 10 }

// The draught reaches every corner, but is strongest by the door.
fn draught(spot: Spot) -> Int { 700 - ((spot.x - door_x).abs() + spot.depth) / 2 }
