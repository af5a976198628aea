import ./session
import ./views/patterns { PatternPicker }
import ./views/tank { Tank }

view Page() {
  <main class="game light">
    <div class="tank">
      <Tank/>
      <header><h1>"The Ever Wider Ruffle"</h1></header>
    </div>
    <div class="workbench">
      if session.game.bench is none { <PatternPicker/> }
    </div>
  </main>
}
