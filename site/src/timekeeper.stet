// The clock that drives the game while the page is open.
import ./announcer
import ./rules/bench { shortest_showing_ms }
import ./session

// With two ticks to the quickest round, each gets its turn on the Next card.
const tick_ms = shortest_showing_ms / 2

// A hidden tab's timers are slowed, so the game goes by the clock and not by counting ticks.
task keep_time {
  session.load()
  announcer.welcome_back()
  loop {
    await sleep(Duration.from_ms(tick_ms))
    tick(Clock.now())
  }
}

fn tick(now: Moment) {
  has_unsaved_round = advance(now)
  if announcer.has_reef_changed {
    announcer.save_and_announce(now)
  } else if has_unsaved_round {
    session.save_progress(now)
  }
}

// Returns whether that closed a round which has yet to be saved.
fn advance(now: Moment) -> Bool {
  (was_put_back, rounds_before) = (session.is_dated_after(now), session.game.rounds_closed())
  session.catch_up_if_quoted(now)

  // A save that was left dated ahead would count none of the time until then.
  if was_put_back { session.save_progress(now) }
  not was_put_back and session.game.rounds_closed() != rounds_before
}
