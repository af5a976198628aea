import json
import ./game { Move, game_of, play_a_second }
import ./pattern { Pattern }
import ./reef { reef_of }

test "any game reads back as it was saved" (pattern: Pattern, moves: List<(Move, u16)>) {
  var save = Save { game: Game(), played_until: Moment.from_ms(0) }
  save.game.play(:cast_on(pattern))
  for (move, wait) in moves {
    save.game.play(move)
    save.catch_up(save.played_until + Duration.from_ms(wait))
  }

  expect read(json.encode(save)) == save
}

fn expect_to_read_back(game: Game) {
  save = Save { game, played_until: Moment.epoch() }
  expect read(json.encode(save)) == save
}

test "the richest game reads back at each step, until its piece has filled the sea and the reef" {
  var game = game_of(reef_of(Pattern.all.map(pattern => (pattern, 5_000_000))), none)
  game.play(:cast_on(each(Pattern.all)))
  while game.bench is not none {
    play_a_second(edit game)
    expect_to_read_back(game)
  }
}

test "the slowest game reads back too, over thousands of years" {
  var game = Game()
  game.play(:cast_on(each(Pattern.all)))
  var wait_ms = 1000
  while game.bench is not none {
    game.play(:tap)
    game.pass_time(wait_ms)
    expect_to_read_back(game)
    wait_ms = min(2 * wait_ms, 10_000_000_000_000)
  }
}

test "a clock that's put back neither undoes work nor holds it up" {
  var save = Save { game: Game(), played_until: Moment.from_ms(1_000_000) }
  save.game.play(:cast_on(:brain))
  save.catch_up(Moment.from_ms(1_002_000))
  save.catch_up(Moment.from_ms(0))
  save.catch_up(Moment.from_ms(500))
  expect save.game.bench?.elapsed_ms == 2500
}

test "parts of a millisecond add up" {
  var save = Save { game: Game(), played_until: Moment.from_ms(0) }
  save.game.play(:cast_on(:brain))
  for _ in 0..10 { save.catch_up(save.played_until + 1.5ms) }
  expect save.game.bench?.elapsed_ms == 15
}
