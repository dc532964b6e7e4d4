// Draws a note's cause in the room, as a ray from its source to where its jar stood at the time.
import ../piece
import ../rules/cause { Cause }
import ../rules/hours
import ../rules/rose { petal_degrees }
import ../rules/sweat { Source }
import ./glazing { Point, rose_x, rose_y }
import ./pottery { Form }

pub view Tracing(found: Cause) {
  live source = found.chief_source()
  live spot = found.spot(piece.today.diary(found.note.jar))
  live foot = glazing.foot(@spot)
  live form = Form.for_jar(found.note.jar)

  <g class="tracing tint-{@source.word()}">
    if origin(@source) is some(start) {
      ray = glazing.line([start, (@foot.0, @foot.1 - @form.height - 20.0)])
      <path class="ray-lead" d={ray}/>
      <path class="ray" d={ray}/>
      <circle class="origin" cx={start.0} cy={start.1} r="15"/>
    }
    <g transform="translate({@foot.0} {@foot.1})">
      <path class="silhouette" d={@form.gore(-1.0, 1.0)}/>
      <rect x="-25" y={-@form.height - 32.0} width="50" height="23" rx="11"/>
      <text y={-@form.height - 15.5}>{hours.clock(found.note.second)}</text>
    </g>
  </g>
}

// The hot air is everywhere, so it has no ray.
fn origin(source: Source) -> Point? {
  match source {
    :sun(:pearl) => (rose_x, rose_y)
    :sun(petal) => {
      (x, y) = glazing.polar(95.0, F64(Int(petal)) * petal_degrees)
      (rose_x + x, rose_y + y)
    }
    :draught => (F64(sweat.door_x), glazing.skirting - 130.0)
    :hot_air => none
  }
}
