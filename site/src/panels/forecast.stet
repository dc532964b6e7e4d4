// What noon sounds like, with the room as it is.
import icons { Icon }
import ../piece
import ../playback
import ../rules/day { Day }
import ../rules/harmony { Blame, Voice }
import ../rules/hours
import ./wording

// Few ears would call a chord sour if no voice is further out than this many cents.
const barely_heard = 5.0

pub live noon_voices = harmony.voices(piece.today, hours.noon)

live tense = if playback.second < hours.noon {
  "will be"
} else if playback.second == hours.noon {
  "is"
} else {
  "was"
}

pub live headline: Text = "Noon {@tense} {verdict(@noon_voices)}"

pub view Forecast() {
  <section class="forecast stack">
    <h2 aria-live="polite">{@headline}</h2>
    <p>{explanation(@noon_voices, piece.today)}</p>
    <ul class="needles" aria-label="How far each jar is from its part, in cents">
      for voice in @noon_voices { <Needle voice={voice}/> }
    </ul>
    <small class="muted">"The needles are in cents. A cent is a hundredth of a semitone."</small>
    <div class="row">
      <button id="hear-noon" on.click={playback.hear_noon()}>
        <Icon name={if playback.hear_noon.running { icons.audio_waveform } else { icons.ear }}/>
        "Hear noon"
      </button>
      <button disabled={piece.today.is_undisturbed()} on.click={piece.undo_changes()}>
        <Icon name={icons.undo_2}/>"Undo today's changes"
      </button>
      <button disabled={not piece.can_redo} on.click={piece.redo_changes()}>
        <Icon name={icons.redo_2}/>"Redo"
      </button>
    </div>
  </section>
}

fn verdict(voices: [Voice]) -> Text {
  if harmony.is_pure(voices) { return "pure" }
  if voices.all(voice => voice.cents().abs() < barely_heard) { "a shade off" } else { "sour" }
}

fn explanation(voices: [Voice], today: Day) -> Text {
  strays = voices.filter(voice => not voice.is_true())
  worst = strays.max_by(voice => voice.cents().abs())
    else return "Every jar lands exactly on its part, and the wobble stops."
  wobbling = "The chord wobbles {wording.rate(harmony.wobble(voices))} times a second."
  if worst.whole_cents() == 0 {
    missing = if strays.size == 1 {
      "The {worst.jar.title} misses"
    } else {
      "{strays.size} jars miss"
    }

    return "{missing} by less than a cent. {wobbling}"
  }

  who = if strays.size == 1 {
    "The {worst.jar.title}"
  } else {
    "{strays.size} jars miss. The worst is the {worst.jar.title}, which"
  }

  "{who} {fault(harmony.blame(today.diary(worst.jar)), worst.cents() > 0.0)}. {wobbling}"
}

table fault(blame: Blame, is_sharp: Bool) -> Str {
  :sweat     | true  => "loses too little water, and is sharp"
  :sweat     | false => "loses too much water, and is flat"
  :pours     | true  => "has too much poured in, and is sharp"
  :pours     | false => "has too much ladled out, and is flat"
  :both      | true  => "has water poured in as well as sweating less, and is sharp"
  :both      | false => "has water ladled out as well as sweating more, and is flat"
  :shortfall | true  => "has too little ladled out to make up for sweating less, and is sharp"
  :shortfall | false => "has too little poured in to make up for sweating more, and is flat"
}

// How far a needle swings, from -50 to 50. The scale is squeezed toward its ends, so that both a
// few cents and a few hundred show.
pub fn swing(voice: Voice) -> F64 { 50.0 * voice.cents() / (voice.cents().abs() + 40.0) }

view Needle(voice: Voice) {
  <li class.stray={not voice.is_true()}>
    <span class="name">{voice.jar.title}</span>
    <div class="gauge">
      <div class="mark" style.top="{(50.0 - swing(voice)).round()}%"></div>
    </div>
    <span class="cents">{wording.reading(voice)}</span>
  </li>
}
