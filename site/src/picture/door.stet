// The door, and the desert that shows through it when it's open.
import browser
import ../piece
import ../playback
import ../rules/sweat
import ./glazing
import ./quirks

const arch = "M-52 0V-150Q-52-200 0-228Q52-200 52-150V0Z"

pub view Door() {
  live is_open = piece.arrangement.is_door_open

  <g
    class="door"
    transform="translate({sweat.door_x} {glazing.skirting})"
    role="switch"
    tabindex="0"
    aria-label="The door is open"
    aria-checked={@is_open}
    on.click={if not quirks.is_echo_of_a_press(event) { piece.toggle_door() }}
    on.keydown.enter={if not event.repeat { piece.toggle_door() }}
    on.keydown.space.prevent={if not event.repeat { piece.toggle_door() }}
  >
    <path class="frame-lead" d={arch}/>
    <path class="frame" d={arch}/>
    if @is_open { <Outdoors/> } else { <Planks/> }
    <path d={arch} fill="url(#sheen)"/>
  </g>
}

pub fn is_drawn_by(shape: Element) -> Bool { shape.closest(".door") is not none }

view Planks() {
  <path d={arch} fill="#1c7d72"/>
  <path d="M-26 0V-209Q-15-220 0-228V0ZM26 0V-209Q52-184 52-150V0Z" fill="#2a9a84"/>
  <path d="M52-150H-22l-12 6 12 6H52ZM52-54H-22l-12 6 12 6H52Z" fill="#c99b3f"/>
  <circle cx="-38" cy="-96" r="7" fill="#f2c65a"/>
}

view Outdoors() {
  <path d={arch} fill="#9fdcf7"/>
  <path d="M-52-138Q-10-156 52-132V0H-52Z" fill="#e6f4ee"/>
  <path d="M-52-80Q-20-112 52-74V0H-52Z" fill="#f7cd72"/>
  <path d="M-52-30Q0-70 52-52V0H-52Z" fill="#eea545"/>
  <path d="M-20-44Q-24-100-12-146h6Q-15-100-10-44Z" fill="#98592b"/>
  for degrees in [-115, -60, 0, 60, 115] {
    <path
      d="M0 0Q-13-20 0-38Q13-20 0 0"
      fill="#2fa052"
      transform="translate(-9 -146) rotate({degrees})"
    />
  }
  <path d="M52 0V-150Q50-182 34-196V20Z" fill="#1c7d72"/>
  <path
    class="draught"
    stroke-dashoffset={-playback.position.time / 3.0}
    d="M-30 8Q-70 70-190 70T-330 110M-5 10Q-20 110-130 130T-260 210M20 22Q40 110-10 160T-60 270"
  />
}
