// The rose window, and the patch of coloured light that it lays on the floor.
import ./hours

// The first twelve are the petals, clockwise from the top, and the pearl is the heart. A clearer
// pane lets more warmth through, and `clearness` is a percentage.
pub table Pane | clearness: Int {
  lemon        | 93
  amber        | 86
  flame        | 77
  ruby         | 61
  pink         | 82
  violet       | 53
  indigo       | 41
  cobalt       | 47
  azure        | 79
  teal         | 67
  emerald      | 58
  lime         | 73
  pearl        | 100
}

pub const petal_count = 12
pub const petal_degrees = 30.0

// The window's own radius is 1.
pub const heart_radius = 0.28

// Light through the point (right, up) of the window lands on the floor at
// (x + right * half_width + up * lean, depth + up * half_depth). The picture is drawn from these
// same numbers, so a jar is lit just where it looks lit.
pub data Patch { x: F64, depth: F64, half_width: F64, half_depth: F64, lean: F64 }

pub fn patch_at(second: F64) -> Patch {
  slant = second / F64(hours.noon) - 1.0
  Patch {
    x: 500.0 + 310.0 * slant,
    depth: 250.0 + 20.0 * slant * slant,
    half_width: 235.0,
    half_depth: 215.0,
    lean: 110.0 * slant,
  }
}

// Where the light through a point of the window lands, as (x, depth).
pub fn Patch.landing(self, right: F64, up: F64) -> (F64, F64) {
  (@x + right * @half_width + up * @lean, @depth + up * @half_depth)
}

// The pane that lights a point of the floor, or none if it's in shade.
pub fn Patch.pane_over(self, x: F64, depth: F64) -> Pane? {
  up = (depth - @depth) / @half_depth
  right = (x - @x - up * @lean) / @half_width
  radius = (right * right + up * up).sqrt()
  if radius > 1.0 { return none }
  if radius < heart_radius { return Pane.pearl }
  petal = (right.atan2(up).to_degrees() / petal_degrees).round().to_int_clamped()
  Pane.all[petal.floor_mod(petal_count)]
}

// The sun's strength, as a percentage. It peaks at noon, and dies away in the last hour.
pub fn brightness(minute: hours.Minute) -> Int {
  by_height = 100 - (minute - hours.minutes_to_noon).abs() / 9
  min(by_height, hours.minutes_to_dusk - 1 - minute)
}
