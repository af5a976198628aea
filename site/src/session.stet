// The game that's being played, the clock that drives it, and its place in the browser's storage.
import storage
import widgets/toasts
import ./news
import ./rules/game { Game, Move }
import ./rules/notice { Turn }
import ./rules/pattern { Pattern }
import ./rules/save { Save, read }
import ./words

const no_save = Save { game: Game(), played_until: Moment.from_ms(0) }

live saved = storage.slot("ruffle", no_save, from_text: read, on.outside_change: load())

// This runs ahead of what's saved between one move or round and the next.
var current = @saved.value

pub live game = @current.game
pub live played_until = @current.played_until

// The page quotes all of these, the first on the Next card. `drawn` are those in its last frame.
pub live coming = notice.rounds_to_quote(@game)
live quoted = @coming.map(it => it.turn())
var drawn: List<Turn> = []

task note_what_is_drawn {
  restart on @quoted

  _ = await Window.next_frame()
  @drawn = @quoted
}

// How many corals the player has heard of, and whether any since then came with nobody looking.
var corals_announced = @saved.value.game.reef.corals.size
var has_missed_corals = false

// This is the pattern that's being looked at while there's nothing on the bench.
pub var chosen_pattern = Pattern.cauliflower

pub fn choose(pattern: Pattern) { @chosen_pattern = pattern }

// A move is made on the newest save, so that it can't undo what another tab has done.
pub fn play(move: Move) {
  now = Clock.now()
  catch_up(now)
  (known, caught_up, seen) = (@saved.value, @current, @drawn)
  @saved.change(it => {
    update(edit it, known, caught_up, now)
    if not notice.comes_too_soon(move, it.game, seen) { it.game.play(move) }
  })

  load()
}

pub fn start_over() {
  @saved.set(no_save)
  load()
}

fn load() {
  @current = @saved.value
  catch_up(Clock.now())
}

// A move can bring on a round that the last frame didn't quote. The game then waits for the next
// frame, and makes up the time afterward.
fn catch_up(now: Moment) {
  ms = now.ms() - @current.played_until.ms()
  if Window.is_visible() and notice.must_put_off(ms, @coming, @drawn) { return }
  @current.catch_up(now)
}

// A hidden tab's timers are slowed, so the game goes by the clock and not by counting ticks.
// A quote may be on the Next card for only bench.shortest_showing_ms, so ticks come faster.
task keep_time {
  load()
  welcome_back()
  loop {
    await sleep(100ms)
    tick(Clock.now())
  }
}

fn tick(now: Moment) {
  was_put_back = now < @current.played_until or now < @saved.value.played_until
  rounds_before = rounds_closed(@game)
  catch_up(now)
  if was_put_back { save_progress(now) }
  if @game.reef.corals.size != @corals_announced {
    announce(now)
  } else if not was_put_back and rounds_closed(@game) != rounds_before {
    save_progress(now)
  }
}

// A hidden tab keeps its news, and saves no progress meanwhile. So if the browser discards that
// tab, the next to open finds the same news as it catches up.
fn announce(now: Moment) {
  if not Window.is_visible() {
    @has_missed_corals = true
    return
  }

  save_progress(now)
  count = @game.reef.corals.size - @corals_announced
  if count > 1 or (count == 1 and @has_missed_corals) {
    toasts.show(news.of_absence(@game.reef, count), duration: 15s)
  } else if count == 1 and @game.bench is not none {
    // With no next piece, the announcement that hangs in the water says this.
    toasts.show(news.of_latest(@game.reef), kind: :success, duration: 8s)
  }

  @corals_announced = @game.reef.corals.size
  @has_missed_corals = false
}

fn save_progress(now: Moment) {
  known = @saved.value
  caught_up = @current
  @saved.change(it => update(edit it, known, caught_up, now))
  load()
}

// Saves the time that has passed in this tab. But a tab can miss another's save, which then wins.
fn update(edit newest: Save, known: Save, caught_up: Save, now: Moment) {
  if newest == known { newest = copy caught_up } else { newest.catch_up(now) }
}

fn rounds_closed(state: Game) -> Int? { state.bench?.piece.round_count() }

fn welcome_back() {
  if @saved.is_unreadable {
    toasts.show(
      "Your saved game couldn't be read, so this is a new one.",
      kind: :error,
      duration: 0s,
    )
  }

  if @game.reef.corals.size > @corals_announced {
    @has_missed_corals = true
    return announce(Clock.now())
  }

  closed = (rounds_closed(@game) else 0) - (rounds_closed(@saved.value.game) else 0)
  if closed > 0 {
    toasts.show("{words.counted(closed, "round")} closed while you were away.", duration: 8s)
  }

  if @saved.found is not none { save_progress(Clock.now()) }
}
