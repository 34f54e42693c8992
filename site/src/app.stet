import ./art/animals { Outlines }
import ./panels/desk { Desk }
import ./panels/masthead { Masthead }
import ./scene/scene { Scene }

view Page() {
  <div class="dark page">
    <Outlines/>
    <Masthead/>
    <main class="board">
      <div class="stage"><Scene/><Desk/></div>
    </main>
  </div>
}
