// The thermometer on the wall, whose scale runs from 20 to 40 degrees.
import ../panels/wording

pub view Thermometer(tenths: Int) {
  live column = (F64(tenths - 200) * 0.5).clamp(0.0, 104.0)

  <g class="thermometer" transform="translate(190 170)">
    <path d="M-35 52V-92Q-35-118 0-134Q35-118 35-92V52Z" fill="#d9b56e"/>
    <path d="M-35 26V-92Q-35-118 0-134Q35-118 35-92V26Z" fill="url(#sheen)"/>
    <path d="M-18-25H18M-18-50H18M-18-75H18M-18-100H18"/>
    <rect x="-8" y="-112" width="16" height="116" rx="8" fill="#fff6dc"/>
    <rect class="spirit" x="-8" y={-@column} width="16" height={@column} fill="#e0343f"/>
    <circle cy="5" r="14" fill="#e0343f"/>
    <text y="45">"{wording.decimal(tenths, 1)} °C"</text>
  </g>
}
