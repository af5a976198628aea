import widgets/dialog
import widgets/toasts
import widgets/tooltips
import ./rules/forecast
import ./rules/game { Game }
import ./rules/notice
import ./rules/save { Save }
import ./session
import ./timekeeper  // This starts the clock, and catches up before the views' tasks begin.
import ./views/finishing { Announcement, Finishing }
import ./views/keys
import ./views/painting { Painted, Painting }
import ./views/patterns { PatternPicker }
import ./views/planning { PlanStrip }
import ./views/purse { Purse }
import ./views/rounds { LaterRounds, NextRound, ThisRound }
import ./views/side { Side }
import ./views/sound { SoundButton }
import ./views/tank { Tank }

with Painting = Painted {}

// The page starts over only when the player has just said yes.
claim before session.start_over() { dialog.confirm returned true }

// The same goes for unraveling.
claim before session.play(move) {
  if move is :unravel_and_finish(_, _) | :unravel_and_keep_growing(_) {
    dialog.confirm returned true
  }
}

// The game catches up only to times that the clock gave, and moves are made in just one place.
// A forecast or a notice plays a copy of the game, and gives no game back.
claim before Save.catch_up(_, now) { Clock.now returned now }
claim never uses Game.pass_time except [Save.catch_up, forecast.later_pieces, notice.coming_rounds]
claim never uses Game.play except [session.play, forecast.first_piece_under]

view Page() {
  <main
    class="game light"
    on.keydown={
      sound.wake()
      keys.press(event)
    }
    on.pointerup={sound.wake()}
  >
    <div class="tank">
      <Tank/>
      <header>
        <h1>"The Ever Wider Ruffle"</h1>
        if session.game.bench is some(bench) { <Purse bench={bench}/> } else { <Announcement/> }
        <LaterRounds/>
      </header>
      <SoundButton/>
    </div>
    <div class="workbench">
      if session.game.bench is some(bench) {
        <PlanStrip bench={bench}/>
        <div class="cards">
          <ThisRound bench={bench}/><NextRound bench={bench}/><Finishing bench={bench}/>
        </div>
      } else {
        <PatternPicker/>
      }
    </div>
    <Side/>
    <toasts.ToastList/>
    <dialog.ConfirmDialog/>
    <tooltips.Tooltips/>
  </main>
}
