import widgets/toasts
import ./audio/speaker { BrowserSpeaker, Speaker }
import ./panels/accounts { Accounts }
import ./panels/score { Score }
import ./panels/sidebar { Sidebar }
import ./panels/transport { Transport }
import ./picture/scene { Scene }

with Speaker = BrowserSpeaker {}

view Page() {
  <main class="dark">
    <header>
      <h1>"Jars Tuned by Noon"</h1>
      <p class="muted">
        "Twelve wet jars, a note for every spoonful they lose, and one pure chord."
      </p>
    </header>
    <div class="stage">
      <Scene/>
      <Transport/>
      <Score/>
    </div>
    <Sidebar/>
    <Accounts/>
    <toasts.ToastList/>
  </main>
}
