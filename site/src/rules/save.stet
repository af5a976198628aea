// A game as it stood at some moment. Nothing in it is random, so that settles how it stands at any
// later one, and a page that was closed can catch up exactly.
import json { Json }
import ./game { Game }

pub data Save { game: Game, played_until: Moment }
pub Save is Json

// If the clock has been put back, the game carries on from where it was.
pub fn Save.catch_up(edit self, now: Moment) {
  @game.pass_time(max((now - @played_until).ms(), 0))
  @played_until = now
}
