// The game that's being played, and its place in the browser's storage.
import storage
import ./quotes
import ./rules/game { Game, Move }
import ./rules/notice
import ./rules/save { Save, read }

const no_save = Save { game: Game(), played_until: Moment.from_ms(0) }

live saved = storage.slot("ruffle", no_save, from_text: read, on.outside_change: load())

// This runs ahead of what's saved between one move or round and the next.
var current = @saved.value

pub live game = @current.game
pub live played_until = @current.played_until

pub live saved_game = @saved.value.game
pub live has_save = @saved.found is not none
pub live is_save_unreadable = @saved.is_unreadable

pub fn play(move: Move) {
  (now, drawn) = (Clock.now(), quotes.drawn)
  catch_up_if_quoted(now)
  save_with(now, it => if not notice.comes_too_soon(move, it, drawn) { it.play(move) })
}

pub fn start_over() {
  @saved.set(no_save)
  load()
}

pub fn load() {
  @current = @saved.value
  catch_up_if_quoted(Clock.now())
}

// A move can bring on a round that the last frame didn't quote. The game then waits for the next
// frame, and makes up the time afterward.
pub fn catch_up_if_quoted(now: Moment) {
  if not quotes.must_put_off(now.ms() - @current.played_until.ms()) { @current.catch_up(now) }
}

pub fn is_dated_after(now: Moment) -> Bool {
  now < @current.played_until or now < @saved.value.played_until
}

pub fn save_progress(now: Moment) {
  save_with(now, _ => {})
}

// Saves the time that has passed in this tab, and then the change. But a tab can miss another's
// save, and then the change is made on that one, so that it can't undo what the other has done.
fn save_with(now: Moment, change: pure fn(edit Game)) {
  (known, caught_up) = (@saved.value, @current)
  @saved.change(newest => {
    if newest == known { newest = copy caught_up } else { newest.catch_up(now) }
    change(edit newest.game)
  })

  load()
}
