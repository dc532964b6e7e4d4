// The shapes of the jars. Each is turned from a profile, and stands on the origin.
import math { pi }
import ../rules/jars { Jar }
import ../rules/room { elbow_room }
import ./glazing { Point }

const slices = 48

// `foot`, `belly`, `neck` and `lip` are radii. `belly_at` and `neck_at` are fractions of the
// height.
pub table Form | height: F64 | foot: F64 | belly: F64 | belly_at: F64 | neck: F64 | neck_at: F64
    | lip: F64 | handles: Int {
  pithos  | 122 | 19 | 47 | 0.56 | 24 | 0.92 | 29 | 0
  zeer    | 108 | 14 | 44 | 0.64 | 30 | 0.92 | 34 | 0
  tinaja  | 98  | 17 | 45 | 0.56 | 16 | 0.89 | 21 | 0
  amphora | 132 | 9  | 35 | 0.52 | 11 | 0.77 | 17 | 2
  matka   | 86  | 18 | 45 | 0.44 | 15 | 0.87 | 23 | 0
  hydria  | 106 | 14 | 39 | 0.56 | 12 | 0.79 | 20 | 2
  olla    | 80  | 22 | 43 | 0.38 | 21 | 0.81 | 27 | 0
  ghara   | 86  | 15 | 44 | 0.46 | 13 | 0.85 | 19 | 0
  botijo  | 92  | 18 | 38 | 0.44 | 8  | 0.83 | 10 | 2
  kendi   | 90  | 22 | 39 | 0.29 | 9  | 0.64 | 15 | 1
  surahi  | 114 | 16 | 36 | 0.27 | 7  | 0.58 | 12 | 0
  qulla   | 98  | 15 | 35 | 0.33 | 10 | 0.64 | 18 | 0
}

// The room keeps jars far enough apart for the shapes that are really drawn.
claim every one: Form {
  every other: Form { one == other or one.belly + other.belly <= F64(elbow_room) }
}

pub fn Form.for_jar(jar: Jar) -> Form { Form.all[Int(jar)] }

// `rise` goes from 0 at the foot to 1 at the lip.
fn Form.radius(self, rise: F64) -> F64 {
  if rise <= @belly_at { return curve(@foot, @belly, rise / @belly_at) }
  if rise <= @neck_at {
    return curve(@neck, @belly, (@neck_at - rise) / (@neck_at - @belly_at))
  }

  @neck + (@lip - @neck) * ((rise - @neck_at) / (1.0 - @neck_at)).powi(3)
}

fn curve(narrow: F64, wide: F64, along: F64) -> F64 {
  narrow + (wide - narrow) * (along * pi / 2.0).sin().pow(0.8)
}

// A line from the foot to the lip. `across` is -1 for the left edge, and 1 for the right.
fn Form.meridian(self, across: F64) -> List<Point> {
  List.filled_by(slices + 1, slice => {
    rise = F64(slice) / F64(slices)
    (across * @radius(rise), -rise * @height)
  })
}

// The strip of glass between two meridians.
pub fn Form.gore(self, from: F64, to: F64) -> Text {
  glazing.polygon(@meridian(from) + @meridian(to).reversed())
}

pub fn Form.band(self, rise: F64, from: F64, to: F64) -> Text {
  glazing.line(
    [from, to].map(across => (across * @radius(rise), -rise * @height - 5.0 * across.abs() + 5.0))
  )
}

pub fn Form.handle(self) -> Text {
  shoulder = (@belly_at + @neck_at) / 2.0
  (top, reach) = (-0.93 * @height, @radius(shoulder))
  "M{@neck} {top}Q{reach + 8.0} {top - 5.0} {reach - 2.0} {-shoulder * @height}"
}

// How high the water stands when it takes up this fraction of the jar.
pub fn Form.water_level(self, fullness: F64) -> F64 {
  discs = List.filled_by(slices, slice => @radius((F64(slice) + 0.5) / F64(slices)).powi(2))
  var water = fullness * math.sum(discs)
  for slice, disc in discs {
    if water <= disc { return @height * (F64(slice) + water / disc) / F64(slices) }
    water -= disc
  }

  @height
}

expect Jar.all.all(jar => Form.for_jar(jar).name == jar.name)
expect Form.surahi.water_level(0.0) == 0.0 and Form.surahi.water_level(1.0).is_near(114.0, 0.01)

// Half of a round flask's water comes up to about its widest part, which is far below half its
// height.
expect Form.surahi.water_level(0.5).is_near(0.27 * 114.0, 2.0)
