// The room, drawn in leaded glass.
import ../piece
import ../playback
import ../rules/harmony
import ../rules/hours
import ../rules/jars { Jar }
import ../selection
import ../rules/swelter
import ./backdrop { Backdrop, Border, Sheen }
import ./door { Door }
import ./glazing { height, skirting, width }
import ./jar_glass { JarGlass }
import ./jar_keys
import ./light { RoseWindow, Sunlight }
import ./pouring { Pouring }
import ./pressing
import ./rising_notes { RisingNotes }
import ./thermometer { Thermometer }
import ./tracing { Tracing }

pub view Scene() {
  live minute = hours.minute_of(playback.second)

  // An element that hears both a press and its moves takes the pointer, and the cursor with it.
  // So the moves are heard on the <svg>, which is the same size.
  <div
    class="scene"
    role="presentation"
    on.pointerdown={pressing.land(event)}
    on.touchstart={pressing.call_off_if_gliding(event.handle)}
    on.pointerup={pressing.lift(event)}
    on.pointercancel={pressing.call_off(event)}
  >
    <Backdrop
      swelter={swelter.of_wall(piece.accounts.temperature)}
      sweetness={harmony.sweetness(piece.voices)}
    />
    <svg
      class="room"
      viewBox="0 0 {width} {height}"
      role="group"
      aria-label="The room"
      on.pointermove={pressing.slide(event)}
    >
      <defs><Sheen/></defs>
      <path class="skirting" d="M0 {skirting}H{width}"/>
      <Thermometer tenths={piece.accounts.temperature}/>
      <Door/>
      <Sunlight time={playback.position.time} minute={@minute}/>
      <RoseWindow minute={@minute}/>
      <Jars/>
      <RisingNotes/>
      if selection.traced_cause is some(found) { <Tracing found={found}/> }
      <Pouring/>
      <Border/>
    </svg>
  </div>
}

// The empty handlers make this group follow the pointer. A jar can't do that itself, since it's
// moved in the document whenever it passes another.
view Jars() {
  live back_to_front = Jar.all.sorted_by(jar => piece.arrangement.spot(jar).depth)

  <g class="jars" on.pointerdown={} on.pointermove={}>
    for jar in @back_to_front {
      <JarGlass
        jar={jar}
        role="button"
        tabindex="0"
        aria-label="{jar.title} jar"
        aria-description="The arrow keys move it, and Enter traces its latest note. Both choose it for pouring."
        on.keydown={jar_keys.press(jar, event)}
      />
    }
  </g>
}
