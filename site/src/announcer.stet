// Tells the player of new corals, and of what they missed while away. news.stet has the words.
import widgets/toasts
import ./news
import ./session

// How many corals the player has heard of, and whether any since then came with nobody looking.
var corals_announced = session.saved_game.reef.corals.size
var has_missed_corals = false

pub live has_reef_changed = session.game.reef.corals.size != @corals_announced

// A hidden tab keeps its news, and saves no progress meanwhile. So if the browser discards that
// tab, the next to open finds the same news as it catches up.
pub fn save_and_announce(now: Moment) {
  if not Window.is_visible() {
    @has_missed_corals = true
    return
  }

  session.save_progress(now)
  reef = session.game.reef
  count = reef.corals.size - @corals_announced
  if count > 1 or (count == 1 and @has_missed_corals) {
    toasts.show(news.of_absence(reef, count), duration: 15s)
  } else if count == 1 and session.game.bench is not none {
    // With no next piece, the announcement that hangs in the water says this.
    toasts.show(news.of_latest(reef), kind: :success, duration: 8s)
  }

  @corals_announced = reef.corals.size
  @has_missed_corals = false
}

pub fn welcome_back() {
  if session.is_save_unreadable {
    toasts.show(news.of_unreadable_save, kind: :error, duration: 0s)
  }

  if session.game.reef.corals.size > @corals_announced {
    @has_missed_corals = true
    return save_and_announce(Clock.now())
  }

  closed = (session.game.rounds_closed() else 0) - (session.saved_game.rounds_closed() else 0)
  if closed > 0 { toasts.show(news.of_rounds_missed(closed), duration: 8s) }
  if session.has_save { session.save_progress(Clock.now()) }
}
