// The glass that never moves. It's in layers of its own, so that it isn't painted at every frame.
import ./glazing { Piece, height, skirting, width }

const wall_pieces = glazing.wall()
pub const floor_pieces = glazing.floor()

// The wall is glazed three times. Its hot colours fade into its cool ones as the room cools, and it
// turns to gold as the chord comes true.
pub view Backdrop(swelter: F64, sweetness: F64) {
  <svg viewBox="0 0 {width} {height}" aria-hidden="true">
    <Wall hue={205.0}/>
    <Pieces pieces={floor_pieces} hue={185.0} saturation={34.0} lightness={12.0}/>
  </svg>
  <svg class="hot-wall" viewBox="0 0 {width} {skirting}" aria-hidden="true" style.opacity={swelter}>
    <Wall hue={-18.0}/>
  </svg>
  <svg
    class="gold-wall"
    viewBox="0 0 {width} {skirting}"
    aria-hidden="true"
    style.opacity={sweetness}
  >
    <Wall hue={18.0} lightness={42.0}/>
  </svg>
}

view Wall(hue: F64, lightness: F64 = 20.0) {
  <g transform="translate({glazing.rose_x} {glazing.rose_y})">
    <Pieces pieces={wall_pieces} hue={hue} saturation={64.0} lightness={lightness}/>
  </g>
}

view Pieces(pieces: [Piece], hue: F64, saturation: F64, lightness: F64) {
  for index, piece in pieces key index {
    <path
      d={piece.outline}
      fill="hsl({hue + 32.0 * piece.hue} {saturation}% {lightness * (1.0 + 0.6 * piece.tone)}%)"
    />
    <path class="leaded" d={piece.outline} fill="url(#sheen)"/>
  }
}

// Glass is brightest where it's thinnest, and darkens toward its lead.
pub view Sheen() {
  <radialGradient id="sheen" cx="0.42" cy="0.38" r="0.7">
    <stop offset="0" stop-color="#fff" stop-opacity="0.12"/>
    <stop offset="0.45" stop-color="#888" stop-opacity="0"/>
    <stop offset="1" stop-color="#000" stop-opacity="0.36"/>
  </radialGradient>
}

pub view Border() {
  live edge = "M7 7H{width - 7.0}V{height - 7.0}H7Z"

  <g class="border">
    <path class="came" d={@edge}/>
    <path class="strips" d={@edge}/>
    <path class="studs" d={@edge}/>
  </g>
}
