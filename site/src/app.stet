import widgets/dialog { ConfirmDialog }
import widgets/tooltips { Tooltips }
import ./art/animals { Outlines }
import ./lesson/classroom { Classroom }
import ./panels/desk { Desk }
import ./panels/masthead { Masthead }
import ./panels/youngster { YoungsterCard }
import ./reef/regulars { Dossier, Regulars }
import ./rules/cast { Wrasse }
import ./scene/scene { Scene }

view Page() {
  <div class="dark page">
    <Outlines/>
    <Masthead/>
    <main class="board">
      <div class="stage"><Scene/><Desk/></div>
      <div class="youngsters">
        for who in Wrasse.all { <YoungsterCard who={who}/> }
      </div>
    </main>
    <Regulars/>
    <Dossier/>
    <Classroom/>
    <ConfirmDialog/>
    <Tooltips/>
  </div>
}
