// The whole day's notes, as beads on twelve sinking threads.
import ../piece
import ../playback
import ../rules/diary { Diary }
import ../rules/hours
import ../rules/jars
import ../selection
import ./staff { Staff }

pub view Score() {
  live layout = Staff(piece.today)
  live chosen = piece.today.diary(selection.chosen_jar)

  fn touch(event: PointerEvent) {
    found = @layout.note_near(piece.today, (event.x, event.y), (event.width, event.height))
    if found is some(note) { selection.trace_note(note) }
  }

  <figure>
    // The keyboard reaches these same notes through the jars.
    <div class="score" role="presentation" on.click={touch(event)}>
      <svg viewBox="0 0 100 100" preserveAspectRatio="none" role="img" aria-label="The day's score">
        <path class="meridian" d="M50 0V100"/>
        <path class="highlight" d={@layout.thread(@chosen)}/>
        for diary in piece.today.diaries key diary.jar { <Thread diary={diary} layout={@layout}/> }
      </svg>
      <div class="to-come" style.translate="{staff.across(playback.whole_minute)}%"></div>
      <span class="thread-name" style.--down="{@layout.down(@chosen.pitch(hours.dusk))}%">
        {selection.chosen_jar.title}
      </span>
      if selection.traced is some(note) {
        pitch = piece.today.diary(note.jar).pitch(note.second)
        <div
          class="traced"
          style.left="{staff.across(note.second)}%"
          style.top="{@layout.down(pitch)}%"
        ></div>
      }
    </div>
    <div class="hours muted" aria-hidden="true">
      for second in 0..=hours.dusk by 7_200 { <span>{hours.clock(second)}</span> }
    </div>
    <figcaption class="muted">
      "Each bead is a note in its pane's colour. Hot air is brown, a draught is grey, a blue upright is a pour, and the marks at noon are the chord."
    </figcaption>
  </figure>
}

view Thread(diary: Diary, layout: Staff) {
  <g id="thread-{diary.jar.name}">
    <path class="thread" d={layout.thread(diary)}/>
    for source, dots in layout.beads(diary) key source.word() {
      <path class="beads tint-{source.word()}" d={dots}/>
    }
    <path class="uprights" d={layout.uprights(diary)}/>
    <path class="part" d="M49.2 {layout.down(F64(jars.part(diary.jar, diary.chord)))}h1.6"/>
  </g>
}
