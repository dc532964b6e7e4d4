// One jar, in glass. Its middle strip is clear, to show the water and the hollow above it.
import browser
import ../piece
import ../playback
import ../rules/hours
import ../rules/jars { Jar }
import ../rules/sweat
import ../selection
import ./glazing
import ./pottery { Form }

const clear_strip = 0.46

pub view JarGlass(jar: Jar, ...g) {
  live form = Form.for_jar(jar)
  live place = piece.arrangement.place(jar)
  live foot = glazing.foot(@place.spot)
  live draws = sweat.draws(jar, @place, hours.minute_of(playback.whole_minute))
  live lights = @draws.filter(draw => draw.source is :sun(_))
  live fullness = F64(piece.today.diary(jar).water(playback.whole_minute)) / F64(jar.capacity)
  live glow = piece.voices[Int(jar)].sweetness().round_to(2)

  <g id={element_id(jar)} class="jar" transform="translate({@foot.0} {@foot.1})" ...>
    if jar == selection.chosen_jar { <ellipse class="chosen" rx={@form.belly + 4.0} ry="19"/> }
    <ellipse class="shadow" rx={@form.belly * 0.8} ry="8"/>
    <g class="halo" opacity={@glow} transform="translate(0 {-@form.height - 2.0})">
      <Halo radius={@form.lip * 0.6 + 20.0}/>
    </g>
    <Clay form={@form} level={@form.water_level(@fullness)}/>
    if @lights.get(@lights.size / 2) is some(light) {
      <path class="lit tint-{light.source.word()}" d={@form.gore(-1.0, 1.0)}/>
    }
    <text y="15">{jar.title}</text>
  </g>
}

pub fn element_id(jar: Jar) -> HtmlName { "jar-{jar.name}" }

pub fn jar_drawn_by(shape: Element) -> Jar? {
  group = try shape.closest(".jar")
  Jar.all.first_where(jar => group.id == element_id(jar))
}

view Halo(radius: F64) {
  <circle class="disc" r={radius}/>
  <circle class="ring" r={radius} pathLength="96"/>
}

view Clay(form: Form, level: F64) {
  live strip = form.gore(-clear_strip, clear_strip)
  live hue = 12 + Int(form) * 7 % 24

  <g class="clay" fill="hsl({@hue} 62% {46 + Int(form) * 5 % 14}%)">
    for side in 0..form.handles {
      <g transform="scale({1 - 2 * side} 1)">
        <path class="handle-lead" d={form.handle()}/>
        <path class="handle" d={form.handle()}/>
      </g>
    }
    <path d={form.gore(-1.0, 1.0)}/>
    <path class="hollow" d={@strip}/>
    <clipPath id="inside-{Int(form)}"><path d={@strip}/></clipPath>
    <rect
      class="water"
      x="-40"
      y={-level}
      width="80"
      height={level}
      clip-path="url(#inside-{Int(form)})"
    />
    <path class="leads" d={@strip + bands(form)}/>
    <path class="outline" fill="url(#sheen)" d={form.gore(-1.0, 1.0)}/>
    <rect
      x={-form.lip - 2.0}
      y={-form.height - 4.0}
      width={2.0 * form.lip + 4.0}
      height="7"
      rx="3.5"
    />
  </g>
}

fn bands(form: Form) -> Text {
  rises = [form.belly_at * 0.45, form.belly_at, (form.belly_at + form.neck_at) / 2.0]
  rises
    .map(rise => form.band(rise, -1.0, -clear_strip) + form.band(rise, clear_strip, 1.0))
    .join("")
}
