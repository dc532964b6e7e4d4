// The rose window, its shafts of light, and the patch where they land.
import ../rules/hours { Minute }
import ../rules/rose { Pane, Patch, heart_radius, petal_count, petal_degrees }
import ./backdrop
import ./glazing { Point, rose_radius, rose_x, rose_y, squash }

const heart = heart_radius * rose_radius
const petal_outline = glazing.sector(heart, rose_radius, -petal_degrees / 2.0, petal_degrees / 2.0)
const floor_leads = backdrop.floor_pieces.map(piece => piece.outline).join("")

pub view RoseWindow(minute: Minute) {
  <g class="rose" transform="translate({rose_x} {rose_y})">
    <circle class="surround" r={rose_radius + 17.0}/>
    for bead in 0..48 {
      <circle class="bead" cy={-rose_radius - 8.5} r="5.5" transform="rotate({F64(bead) * 7.5})"/>
    }
    <g opacity={min(1.0, 0.35 + F64(rose.brightness(minute)) / 90.0)}><Panes/></g>
  </g>
}

view Panes() {
  for petal in 0..petal_count {
    <g class="tint-{Pane.all[petal].name}" transform="rotate({F64(petal) * petal_degrees})">
      <path class="deep" d={petal_outline}/>
      <path class="bright" d="M0-38C-9-56-21-80-20-95S-8-116 0-126C8-116 19-110 20-95S9-56 0-38Z"/>
      <circle class="pale" cy="-95" r="9"/>
      <path d="M0-38V-86"/>
    </g>
  }
  <g class="tint-pearl">
    <circle class="bright" r={heart}/>
    for lobe in 0..6 {
      <path class="pale" d="M0 0Q-17-20 0-35Q17-20 0 0" transform="rotate({lobe * 60})"/>
    }
    <circle class="pale" r="9"/>
  </g>
}

pub view Sunlight(time: F64, minute: Minute) {
  live patch = rose.patch_at(time)

  <g class="sunlight" opacity={(F64(rose.brightness(minute)) / 100.0).cbrt()}>
    for petal in 0..petal_count {
      <path class="shaft tint-{Pane.all[petal].name}" d={shaft(@patch, petal)}/>
    }
    <g class="patch" transform={projection(@patch)}><Panes/></g>
    <path class="floor-leads" d={floor_leads}/>
  </g>
}

// Carries the drawing of the window onto the floor.
fn projection(patch: Patch) -> Text {
  (x, y) = glazing.on_floor(patch.x, patch.depth)
  (across, lean, down) = (patch.half_width, -patch.lean, -patch.half_depth * squash)
  "matrix({across / rose_radius} 0 {lean / rose_radius} {down / rose_radius} {x} {y})"
}

// The sheet of light between a petal's outer edge and that edge's image on the floor.
fn shaft(patch: Patch, petal: Int) -> Text {
  first = glazing.polar(1.0, (F64(petal) - 0.5) * petal_degrees)
  second = glazing.polar(1.0, (F64(petal) + 0.5) * petal_degrees)
  glazing.polygon([
    on_window(first),
    on_window(second),
    landing(patch, second),
    landing(patch, first),
  ])
}

fn on_window(point: Point) -> Point {
  (rose_x + point.0 * rose_radius, rose_y + point.1 * rose_radius)
}

fn landing(patch: Patch, point: Point) -> Point {
  (x, depth) = patch.landing(point.0, -point.1)
  glazing.on_floor(x, depth)
}
