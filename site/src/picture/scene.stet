// The room, drawn in leaded glass.
import ../piece
import ../rules/hours
import ../rules/jars { Jar }
import ./backdrop { Backdrop, Border, Sheen }
import ./glazing { height, skirting, width }
import ./jar_glass { JarGlass }
import ./light { RoseWindow, Sunlight }
import ./rising_notes { RisingNotes }
import ./tracing { Tracing }

pub view Scene() {
  live minute = hours.minute_of(piece.second)
  live back_to_front = Jar.all.sorted_by(jar => piece.arrangement.spot(jar).depth)

  <div class="scene">
    <Backdrop swelter={piece.accounts.swelter()}/>
    <svg class="room" viewBox="0 0 {width} {height}" role="group" aria-label="The room">
      <defs><Sheen/></defs>
      <path class="skirting" d="M0 {skirting}H{width}"/>
      <Sunlight time={piece.position.time} minute={@minute}/>
      <RoseWindow minute={@minute}/>
      for jar in @back_to_front { <JarGlass jar={jar}/> }
      <RisingNotes/>
      if piece.traced_cause is some(found) { <Tracing found={found}/> }
      <Border/>
    </svg>
  </div>
}
