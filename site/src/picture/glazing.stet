// The glazier's geometry: where things fall in the picture, and how its glass is cut.
import random
import ../rules/room { Spot }

pub const width = 1000.0
pub const height = 640.0

// The wall meets the floor at this height, and the floor is foreshortened by `squash`.
pub const skirting = 340.0
pub const squash = 0.55

pub const rose_x = 500.0
pub const rose_y = 168.0
pub const rose_radius = 128.0

pub type Point = (F64, F64)

// Turns pixels into the picture's units, when it's shown this many pixels wide.
pub fn from_pixels(pixels: Point, shown_width: F64) -> Point {
  scale = width / shown_width
  (pixels.0 * scale, pixels.1 * scale)
}

pub fn on_floor(x: F64, depth: F64) -> Point { (x, skirting + depth * squash) }

// Where a jar that's on this spot stands in the picture.
pub fn foot(spot: Spot) -> Point { on_floor(F64(spot.x), F64(spot.depth)) }

// The angle is clockwise from the top.
pub fn polar(radius: F64, degrees: F64) -> Point {
  (radius * degrees.to_radians().sin(), -radius * degrees.to_radians().cos())
}

pub fn line(points: [Point]) -> Text {
  "M" + points.map(((x, y)) => "{x.to_fixed(1)} {y.to_fixed(1)}").join("L")
}

pub fn polygon(points: [Point]) -> Text { line(points) + "Z" }

// A slice of a ring round the origin.
pub fn sector(inner: F64, outer: F64, from: F64, to: F64) -> Text {
  angles = List.filled_by(5, step => from + (to - from) * F64(step) / 4.0)
  polygon(
    angles.map(angle => polar(outer, angle)) + angles.reversed().map(angle => polar(inner, angle))
  )
}

// No two pieces of hand-made glass match, so each has its own `hue` and `tone`, from 0 to 1.
pub data Piece { outline: Text, hue: F64, tone: F64 }

fn stain(outlines: [Text]) -> List<Piece> {
  var chance = random.new(12)
  outlines.map(outline => Piece { outline, hue: chance.float(), tone: chance.float() })
}

// The wall is laid in courses that spread from the window, which is at their origin.
pub fn wall() -> List<Piece> {
  radii = [140.0, 178.0, 226.0, 282.0, 346.0, 418.0, 480.0, 560.0]
  var outlines = List<Text>()
  for course in 1..radii.size {
    stones = 18 + 6 * course
    span = 360.0 / F64(stones)
    for stone in 0..stones {
      from = span * (F64(stone) + F64(course) / 2.0)
      is_in_view = polar(radii[course - 1], from + span / 2.0).1.abs() < 210.0
      if is_in_view {
        outlines.push(sector(radii[course - 1], radii[course], from, from + span))
      }
    }
  }

  stain(outlines)
}

// The floor is laid in diamonds, which grow toward the viewer.
pub fn floor() -> List<Piece> {
  var outlines = List<Text>()
  for row in 0..=10 {
    for column in -12 + row % 2..=12 by 2 {
      corners = [(column, max(row - 1, 0)), (column + 1, row), (column, row + 1), (column - 1, row)]
      outlines.push(polygon(corners.map(((across, down)) => tile_corner(F64(across), F64(down)))))
    }
  }

  stain(outlines)
}

fn tile_corner(column: F64, row: F64) -> Point {
  (width / 2.0 + column * (42.0 + 3.2 * row), skirting + row * (17.0 + 1.2 * row))
}
