// A pour, at its jar. It shows from the moment that it's made, though it waits for the next minute.
import ../panels/wording
import ../piece
import ../playback
import ../rules/day
import ../rules/hours { Second }
import ../rules/jars { Jar }
import ../rules/pours { Pour }
import ./glazing
import ./pottery { Form }

// A minute can pass in a third of a second, so an amount stays for this many seconds of the day.
const lifetime = 480

pub view Pouring() {
  live next_minute = day.first_open_minute(playback.second)
  live from: Second = max(0, playback.whole_minute - lifetime)
  live to: Second = min(@next_minute * 60 + 60, hours.dusk)

  for jar in Jar.all {
    if pours.between(piece.today.diary(jar), @from, @to).last() is some(pour) {
      <Splash pour={pour}/>
    }
  }
}

view Splash(pour: Pour) {
  live form = Form.for_jar(pour.jar)
  live foot = glazing.foot(piece.arrangement.spot(pour.jar))

  <g id="splash-{pour.jar.name}" class="splash" transform="translate({@foot.0} {@foot.1})">
    if playback.whole_minute <= pour.minute * 60 {
      <g transform="translate(0 {-@form.height})">
        if pour.is_ladled { <Dipper/> } else { <Jug/> }
      </g>
    }
    <text y={-@form.height * @form.belly_at + 7.0}>{wording.brief_change(pour.amount)}</text>
  </g>
}

// Both are drawn over a lip that's at the origin.
view Jug() {
  <path class="water" d="M-5 0Q-6-34 12-46l5 8Q5-28 5 0Z"/>
  <path class="brass jug" d="M10-44 24-74Q62-76 58-46Q52-28 30-36Z"/>
}

view Dipper() {
  <path class="brass dipper" d="M-22-34Q-20-10 0-10T22-34L50-70l-6-5L14-34Z"/>
  <ellipse class="water" cy="-34" rx="20" ry="6"/>
}
