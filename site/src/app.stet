import ./panels/transport { Transport }
import ./picture/scene { Scene }

view Page() {
  <main class="dark">
    <header>
      <h1>"Jars Tuned by Noon"</h1>
      <p class="muted">
        "Twelve wet jars, a note for every spoonful they lose, and one pure chord."
      </p>
    </header>
    <Scene/>
    <Transport/>
  </main>
}
