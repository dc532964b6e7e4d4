// What the keys do to the jar that has the focus.
import ../rules/jars { Jar }
import ../selection
import ./carrying

const step = 24

pub fn press(jar: Jar, event: KeyEvent) {
  if event.alt or event.ctrl or event.meta { return }
  match event.key {
    "ArrowLeft" => carrying.nudge(jar, -step, 0)
    "ArrowRight" => carrying.nudge(jar, step, 0)
    "ArrowUp" => carrying.nudge(jar, 0, -step)
    "ArrowDown" => carrying.nudge(jar, 0, step)
    "Enter" | " " => selection.trace_latest([jar])
    else => return
  }

  // The focus alone doesn't choose a jar, since Tab passes the others on its way to the ladle.
  selection.choose_jar(jar)
  event.prevent_default()
}
