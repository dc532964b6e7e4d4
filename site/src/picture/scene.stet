// The room, drawn in leaded glass.
import ../piece
import ../rules/hours
import ./backdrop { Backdrop, Border, Sheen }
import ./glazing { height, skirting, width }
import ./light { RoseWindow, Sunlight }

pub view Scene() {
  live minute = hours.minute_of(piece.second)

  <div class="scene">
    <Backdrop swelter={piece.accounts.swelter()}/>
    <svg class="room" viewBox="0 0 {width} {height}" role="group" aria-label="The room">
      <defs><Sheen/></defs>
      <path class="skirting" d="M0 {skirting}H{width}"/>
      <Sunlight time={piece.position.time} minute={@minute}/>
      <RoseWindow minute={@minute}/>
      <Border/>
    </svg>
  </div>
}
