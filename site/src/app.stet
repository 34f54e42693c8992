import ./art/animals { Outlines }
import ./scene/scene { Scene }

view Page() {
  <div class="dark page">
    <Outlines/>
    <h1>"The Reef Wash"</h1>
    <main class="board">
      <div class="stage"><Scene/></div>
    </main>
  </div>
}
