import widgets/dialog
import widgets/toasts
import ./audio/speaker { BrowserSpeaker, Speaker }
import ./panels/accounts { Accounts }
import ./panels/glance { Glance }
import ./panels/ladle { Ladle }
import ./panels/score { Score }
import ./panels/sidebar { Sidebar }
import ./panels/transport { Transport }
import ./picture/scene { Scene }
import ./piece

with Speaker = BrowserSpeaker {}

claim before piece.start_afresh() { dialog.confirm returned true }

action ask_to_start_afresh() {
  skip if running

  is_agreed = await dialog.confirm(
    "Start afresh?",
    detail: "The room goes back to Day 1 as it first was, and all your changes are lost.",
    accept: "Go back to Day 1",
    is_destructive: true,
  )

  if is_agreed { piece.start_afresh() }
}

view Page() {
  <main class="dark">
    <header>
      <h1>"Jars Tuned by Noon"</h1>
      <p class="muted">
        "Twelve wet jars, a note for every spoonful they lose, and one pure chord."
      </p>
      <button class="ghost small" on.click={ask_to_start_afresh()}>"Start afresh"</button>
    </header>
    <div class="stage">
      <Scene/>
      <Ladle/>
      <Glance/>
      <Transport/>
      <Score/>
    </div>
    <Sidebar/>
    <Accounts/>
    <dialog.ConfirmDialog/>
    <toasts.ToastList/>
  </main>
}
