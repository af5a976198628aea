// A game as it stood at some moment. Nothing in it is random, so that settles how it stands at any
// later one, and a page that was closed can catch up exactly.
import json { Json }
import ./game { Game, has_waited }
import ./reef { could_come_from_a_reef }

pub data Save { game: Game, played_until: Moment }
pub Save is Json

// A save that was edited to have bonuses that no reef gives is refused, since its sums could
// overflow.
pub fn read(text: Str) -> Save? {
  save = try json.try_decode<Save>(text)
  if save.game.bench is some(bench) and not could_come_from_a_reef(bench.kit.bonuses) {
    return none
  }

  save
}

// If the clock has been put back, the game carries on from where it was. Each moment is rounded by
// itself, so that parts of a millisecond add up.
pub fn Save.catch_up(edit self, now: Moment) {
  claim has_waited(old @game, @game, max(now.ms() - old @played_until.ms(), 0))
  claim @played_until == now

  @game.pass_time(max(now.ms() - @played_until.ms(), 0))
  @played_until = now
}
