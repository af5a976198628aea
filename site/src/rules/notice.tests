import ./pattern { Pattern }
import ./plan { Plan, rounds_to_earn_a_pearl }
import ./reef { Reef }
import ./samples { bench_of, planned, reef_of }

// Watches the game a millisecond at a time, until two seconds after the next round has begun.
fn rounds_as_watched(take game: Game) -> List<Notice> {
  var begun = List<Notice>(), waited_ms = 0
  while game.bench is not none and waited_ms <= (begun.first()?.wait_ms else waited_ms) + 2000 {
    (before, piece) = (bench_of(game), game.piece_number())
    game.pass_time(1)
    has_begun = game.piece_number() != piece
      or bench_of(game).piece != before.piece
      or bench_of(game).stage is :working(_)
    if before.stage is :between(_) and has_begun {
      begun.push(Notice { piece, quote: before.next_quote(), kit: before.kit, wait_ms: waited_ms })
    }

    waited_ms += 1
  }

  begun
}

test "the coming rounds are just those that then begin, each at its millisecond" (
  pattern: Pattern,
  doublings: u8,
  otter_shops: Bool,
  rests: Bool,
  started_ms: u16,
) {
  set_time_limit(4m)
  last_round = rounds_to_earn_a_pearl(pattern)
  plan = Plan { last_round, pieces: 3, otter_shops, works_straight_on: not rests }
  var game = planned(reef_of([(:trumpet, 1000 << (doublings % 10))]), plan, pattern: pattern)
  game.pass_time(started_ms % 10_000)
  expect coming_rounds(game) == rounds_as_watched(game)
}

test "a wait for scraps is counted, after the otter has bought what it can" {
  var game = planned(reef_of([(:trumpet, 20_000)]), Plan { last_round: 9, works_straight_on: true })
  game.pass_time(1100)
  game.play(:buy(:helper(:shrimp)))
  while bench_of(game).can_begin() {
    game.pass_time(50)
    game.play(:buy(:helper(:shrimp)))
    game.play(:buy(:next_hook))
  }

  expect bench_of(game).shortfall() > 0 and coming_rounds(game) == rounds_as_watched(game)
}

test "with no helpers, only the next round is coming" {
  expect coming_rounds(planned(Reef {}, none)).map(it => it.quote.number) == [1]
}

test "a wait is put off only if it would begin a round that isn't drawn, and isn't an absence" {
  coming = coming_rounds(planned(reef_of([(:trumpet, 20_000)]), none))
    .map(it => Notice { ..it, wait_ms: it.wait_ms - 500 })
  expect [500, 501, 1000, 1001].map(ms => must_put_off(ms, coming, []))
    == [false, true, true, false]
  expect not must_put_off(1000, coming, [coming[0].turn()])
}

test "only a tap that would begin a round has to wait for its quote" {
  var game = planned(Reef {}, none)
  first = Turn { piece: 1, kind: :ruffle, number: 1 }
  expect comes_too_soon(:tap, game, []) and comes_too_soon(:tap, game, [Turn { ..first, piece: 2 }])
  expect not comes_too_soon(:tap, game, [first]) and not comes_too_soon(:finish, game, [])
  game.play(:tap)
  expect not comes_too_soon(:tap, game, [])
}
