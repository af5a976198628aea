import json
import ./game { Move }
import ./pattern { Pattern }

test "any game reads back as it was saved" (pattern: Pattern, moves: List<(Move, u16)>) {
  var save = Save { game: Game(), played_until: Moment.from_ms(0) }
  save.game.play(:cast_on(pattern))
  for (move, wait) in moves {
    save.game.play(move)
    save.catch_up(save.played_until + Duration.from_ms(wait))
  }

  expect read(json.encode(save)) == save
}

test "a clock that's put back neither undoes work nor holds it up" {
  var save = Save { game: Game(), played_until: Moment.from_ms(1_000_000) }
  save.game.play(:cast_on(:brain))
  save.catch_up(Moment.from_ms(1_002_000))
  save.catch_up(Moment.from_ms(0))
  save.catch_up(Moment.from_ms(500))
  expect save.game.bench?.elapsed_ms == 2500
}

test "parts of a millisecond add up" {
  var save = Save { game: Game(), played_until: Moment.from_ms(0) }
  save.game.play(:cast_on(:brain))
  for _ in 0..10 { save.catch_up(save.played_until + 1.5ms) }
  expect save.game.bench?.elapsed_ms == 15
}
