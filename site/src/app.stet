import widgets/dialog { ConfirmDialog }
import widgets/tooltips { Tooltips }
import ./art/animals { Outlines }
import ./lesson/classroom { Classroom }
import ./panels/desk { Desk }
import ./panels/masthead { Masthead }
import ./panels/youngster { YoungsterCard }
import ./reef/reef { Reef }
import ./reef/regulars { Dossier }
import ./rules/cast { Wrasse }
import ./scene/scene { Scene }

view Page() {
  <div class="dark page">
    <Outlines/>
    <Masthead/>
    <main class="board">
      <div class="stage"><Scene/><Desk/></div>
      <div class="youngsters">
        for who in Wrasse.all { <YoungsterCard who={who}/> }
      </div>
    </main>
    <Reef/>
    <Dossier/>
    <Classroom/>
    <ConfirmDialog/>
    <Tooltips/>
  </div>
}
