import widgets/dialog { ConfirmDialog }
import widgets/toasts { ToastList }
import widgets/tooltips { Tooltips }
import ./art/animals { Outlines }
import ./game
import ./lesson/classroom { Classroom }
import ./panels/desk { Desk }
import ./panels/guide { Guide, run_shortcut }
import ./panels/masthead { Masthead }
import ./panels/youngster { YoungsterCard }
import ./reef/reef { Reef }
import ./reef/regulars { Dossier }
import ./rules/cast { Wrasse }
import ./rules/season
import ./save/save
import ./scene/scene { Scene }
import ./settings

// The season is only replaced once the player has said yes.
claim before save.replace_season() { dialog.confirm returned true }
claim never uses season.Season.new except [save.first_season, save.replace_season]

// Every move goes through make_move, so that a press that changes nothing is never saved.
claim never uses Storage.set except [save.make_move, save.replace_season, settings.remember]

view Page() {
  <div class="dark page" on.keydown={run_shortcut(event)}>
    <Outlines/>
    <Masthead/>
    <main class="board">
      <div class="stage"><Scene/><Desk/></div>
      <div class="youngsters" class.at-work={game.season.phase == :open}>
        for who in Wrasse.all { <YoungsterCard who={who}/> }
      </div>
    </main>
    <Reef/>
    <Dossier/>
    <Classroom/>
    <Guide/>
    <ConfirmDialog/>
    <ToastList/>
    <Tooltips/>
  </div>
}
