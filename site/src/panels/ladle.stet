// The controls for tuning a jar with water, beside that jar's noon needle.
import ../piece
import ../playback
import ../rules/day
import ../rules/harmony { Voice }
import ../rules/jars { Jar }
import ../rules/pours { Measure }
import ../selection
import ./forecast
import ./wording

pub view Ladle() {
  <div class="ladle" role="group" aria-label="Pouring and ladling">
    <select
      aria-label="Chosen jar"
      value={selection.chosen_jar}
      on.change={selection.choose_jar(value)}
    >
      for jar in Jar.all { <option value={jar.name}>{jar.title}</option> }
    </select>
    <Tuner voice={forecast.noon_voices[Int(selection.chosen_jar)]}/>
    <Rescue/>
    <div class="measures">
      <Scoop measure={:cup} is_ladled={true}/>
      <Scoop measure={:spoonful} is_ladled={true}/>
      <Scoop measure={:spoonful} is_ladled={false}/>
      <Scoop measure={:cup} is_ladled={false}/>
    </div>
  </div>
}

view Tuner(voice: Voice) {
  <div class="tuner" class.off={not voice.is_true()}>
    <div class="scale">
      <div class="pointer" style.left="{(50.0 + forecast.swing(voice)).round()}%"></div>
    </div>
    <output>"Noon: {wording.reading_in_cents(voice)}"</output>
  </div>
}

view Rescue() {
  live is_needed = not harmony.is_pure(forecast.noon_voices)

  if @is_needed and not day.is_in_time_for_noon(playback.second) {
    <p class="rescue">"Too late to rescue noon"</p>
  } else {
    <button class="rescue" disabled={not @is_needed} on.click={piece.rescue_noon()}>
      "Rescue noon"
    </button>
  }
}

view Scoop(measure: Measure, is_ladled: Bool) {
  <button on.click={piece.pour(measure, is_ladled)}>
    "{if is_ladled { "Ladle" } else { "Pour" }} {wording.millilitres(measure.millilitres)} "
    <small class="muted">"a {measure.name}"</small>
  </button>
}
