import widgets/toasts
import ./session
import ./views/patterns { PatternPicker }
import ./views/purse { Purse }
import ./views/rounds { NextRound, ThisRound }
import ./views/tank { Tank }

view Page() {
  <main class="game light">
    <div class="tank">
      <Tank/>
      <header>
        <h1>"The Ever Wider Ruffle"</h1>
        if session.game.bench is some(bench) { <Purse bench={bench}/> }
      </header>
    </div>
    <div class="workbench">
      if session.game.bench is some(bench) {
        <div class="cards"><ThisRound bench={bench}/><NextRound bench={bench}/></div>
      } else {
        <PatternPicker/>
      }
    </div>
    <toasts.ToastList/>
  </main>
}
