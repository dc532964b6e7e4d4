// Follows one note back to its cause.
import icons { Icon }
import ../piece
import ../rules/cause { Cause, Share }
import ../rules/diary { Diary }
import ../rules/hours
import ../rules/jars { gram }
import ../rules/ledger { joules_per_gram }
import ../rules/notes { Note, spoonful }
import ../rules/pours { Pour }
import ../selection
import ./wording

const spoonful_heat = spoonful / gram * joules_per_gram

pub view Trace() {
  if selection.traced_cause is some(found) { <Chain found={found}/> } else { <Introduction/> }
}

view Introduction() {
  <div class="stack">
    <h2>"Every note has a cause"</h2>
    <p>
      "A jar sounds a note each time it sweats away a spoonful, so sunlit jars chatter and shaded "
      "ones murmur. As it empties, its hollow grows and its voice sinks."
    </p>
    <p>
      "Each was filled so that all twelve sink into one chord at noon. Press Play with your sound "
      "on, and listen for the wobble to slow and stop. The morning takes about two minutes."
    </p>
    <p class="muted">
      "Touch a note as it rises, or any bead in the score, to follow it back to the pane that lit it."
    </p>
    <button on.click={selection.trace_latest(jars.Jar.all)}>"Trace the latest note"</button>
    <p class="muted">
      "Or meddle. Drag a jar into the light, open the door or pour in some water, and see what "
      "becomes of noon."
    </p>
  </div>
}

view Chain(found: Cause) {
  live note = found.note
  live diary = piece.today.diary(@note.jar)
  live line = ledger.line(@diary, @note.second)
  live poured = pours.between(@diary, found.began, @note.second)

  <header class="row">
    <h2>"{@note.jar.title}, note {@note.number}"</h2>
    <Step label="Earlier note" to={notes.numbered(@diary, @note.number - 1)}>
      <Icon name={icons.chevron_left}/>
    </Step>
    <Step label="Later note" to={notes.numbered(@diary, @note.number + 1)}>
      <Icon name={icons.chevron_right}/>
    </Step>
    <button class="icon ghost" aria-label="Stop tracing" on.click={selection.stop_tracing()}>
      <Icon name={icons.x}/>
    </button>
  </header>
  <ol class="chain tint-{found.chief_source().word()}">
    <li>
      <h3>"The note"</h3>
      <p>
        "{@diary.pitch(@note.second).to_fixed(2)} Hz at {hours.clock(@note.second)}, from a hollow of {wording.millilitres(@line.hollow)}. Its part at noon is {jars.part(@note.jar, @diary.chord)} Hz."
      </p>
    </li>
    <li>
      <h3>"The spoonful"</h3>
      <p>
        "{wording.millilitres(spoonful / gram)} seeped out between {hours.clock(found.began)} and {hours.clock(@note.second)}. It left {wording.millilitres(@line.left)}, and {course(@diary, found, not @poured.is_empty())} Hz."
      </p>
    </li>
    if not @poured.is_empty() {
      <li>
        <h3>"Meanwhile"</h3>
        for pour in @poured key pour.minute { <p>{telling(pour, @diary, found)}</p> }
      </li>
    }
    <li>
      <h3>"The warmth"</h3>
      <p>
        "As it dried, it carried off {spoonful_heat / 1000} kJ, which cools the room by {wording.decimal(100 * spoonful_heat / ledger.joules_per_tenth, 3)} °C."
      </p>
    </li>
    <li>
      <h3>"Where that came from"</h3>
      <ul class="shares">
        for share in found.shares key share.source.word() { <SourceShare share={share}/> }
      </ul>
    </li>
  </ol>
}

// What the voice did over the spoonful. With a pour, that isn't the spoonful's doing alone.
fn course(diary: Diary, found: Cause, has_pours: Bool) -> Text {
  (before, after) = (diary.pitch(found.began), diary.pitch(found.note.second))
  figure = before.to_fixed(2)
  if not has_pours { return "lowered the voice from {figure}" }
  if after.to_fixed(2) == figure { return "the voice came back to {figure}" }
  "the voice {if after > before { "rose" } else { "sank" }} from {figure}"
}

// A note can sound partway through a pour, which two spoonfuls then share.
fn telling(pour: Pour, diary: Diary, found: Cause) -> Text {
  start = pour.minute * 60
  deed = if pour.is_ladled { "ladled out" } else { "poured in" }
  whole = "At {hours.clock(start)}, {wording.size_of_change(pour.amount)} was {deed}"
  (from, to) = (max(start, found.began), min(start + 60, found.note.second))
  if to - from == 60 { return "{whole}." }
  "{whole}, {wording.size_of_change(pours.added(diary, from, to))} of it during this spoonful."
}

view Step(label: Str, to: Note?, children: view()) {
  <button
    class="icon ghost"
    aria-label={label}
    disabled={to is none}
    on.click={if to is some(note) { selection.trace_note(note) }}
  >
    children()
  </button>
}

// A hundredth of a spoonful is 0.05 ml and 0.12 kJ, so two places show any share exactly.
view SourceShare(share: Share) {
  <li class="tint-{share.source.word()}">
    <span>{wording.source(share.source)}</span>
    <span>{wording.hundredths_of_a_millilitre(share.percent * spoonful / gram)}</span>
    <span>"{wording.decimal(share.percent * spoonful_heat / 1000, 2)} kJ"</span>
    <div class="bar" style.width="{share.percent}%"></div>
  </li>
}
