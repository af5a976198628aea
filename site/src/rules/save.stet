// A game as it stood at some moment. Nothing in it is random, so that settles how it stands at any
// later one, and a page that was closed can catch up exactly.
import json { Json }
import ./game { Game, has_waited }

pub data Save { game: Game, played_until: Moment }
pub Save is Json

// If the clock has been put back, the game carries on from where it was. Each moment is rounded by
// itself, so that parts of a millisecond add up.
pub fn Save.catch_up(edit self, now: Moment) {
  claim has_waited(old @game, @game, max(now.ms() - old @played_until.ms(), 0))
  claim @played_until == now

  @game.pass_time(max(now.ms() - @played_until.ms(), 0))
  @played_until = now
}
