import ./game { Move }
import ./kit { Kit }
import ./pattern { Pattern }
import ./plan { PieceCount, rounds_to_earn_a_pearl, rounds_to_fill_the_sea }
import ./reef { Reef }
import ./samples {
  bench_of, five_pieces, forecast_of, game_of, game_with, mixed_reef, planned, reef_of,
  reef_of_each, straight_on, wide_bench,
}

fn figures(forecast: Forecast?) -> (Int, Int)? { forecast.map(it => (it.pearls, it.ms)) }

fn if_set(game: Game, plan: Plan) -> Forecast? { whole_plan(first_piece_under(plan, game)) }

test "a new game's plan needs a helper" {
  expect if_set(planned(Reef {}, none), Plan { last_round: each(6, 59) }) is none
}

test "the forecast counts the wait for scraps" {
  game = planned(reef_of([(:brain, 15)]), none)
  expect figures(if_set(game, Plan { last_round: 8 })) == (3, 982_148)
}

test "the forecast counts every piece, purchase and new bonus, and then what's left of them" {
  var game = planned(mixed_reef(), five_pieces)
  expect figures(forecast_of(game)) == (360, 1_428_113)
  expect forecast_of(game)?.pearls_a_minute().to_fixed(1) == "15.1"

  game.pass_time(600_000)
  expect forecast_of(game) == Forecast { pearls: 288, ms: 828_113, spent_ms: 600_000 - 468_795 }
  expect forecast_of(game)?.pearls_a_minute().to_fixed(1) == "18.0"
}

test "the forecast counts the time that's saved by working straight on" {
  (plan, pearls, ms, rate) = each(
    (straight_on, 3, 137_773, "1.3"),
    (Plan { last_round: 8 }, 3, 145_773, "1.2"),
    (Plan { ..straight_on, pieces: 2 }, 6, 273_475, "1.3"),
  )
  expected = if_set(planned(mixed_reef(), none), plan)
  expect figures(expected) == (pearls, ms) and expected?.pearls_a_minute().to_fixed(1) == rate
}

test "five trumpet corals to round 87 take 35 minutes, and working straight on saves all 435 rests" {
  game = planned(mixed_reef(), none, pattern: :trumpet)
  plan = Plan { ..five_pieces, last_round: 87 }
  expect if_set(game, plan)?.ms == 2_077_146
  expect if_set(game, Plan { ..plan, works_straight_on: true })?.ms == 2_077_146 - 435_000
}

test "the forecast counts what the otter buys as the plan is set" {
  var game = planned(mixed_reef(), none)
  game.pass_time(3_600_000)
  expect figures(if_set(game, Plan { last_round: 10, otter_shops: true })) == (25, 49_874)
}

test "no helper is needed for an edging that has begun, or if the otter will hire one" {
  var edged = game_of(Reef {}, wide_bench(:brain, Kit {}, 96))
  edged.play(:set_plan(Plan { last_round: 4 }))
  expect forecast_of(edged) is none
  edged.play(:tap)
  expect figures(forecast_of(edged)) == (1, 144_000)

  // 10 buttons hire a shrimp, but 30 go on the bamboo hook.
  (buttons, goes_on) = each((9, false), (10, true), (30, false))
  game = game_with(:brain, kit: Kit { has_otter: true }, buttons: buttons)
  expect (if_set(game, Plan { last_round: 4, otter_shops: true }) is not none) == goes_on
}

test "the later pieces needn't be played again after a wait, a tap or a purchase" {
  var game = planned(mixed_reef(), five_pieces)
  before = first_piece(game)
  game.pass_time(100_000)
  for move in [Move.tap, :buy_yarn(1)] { game.play(move) }
  expect before.sequel is not none and first_piece(game).sequel == before.sequel
}

test "later pieces that were kept give the same forecast, even if they're another plan's" {
  other = planned(mixed_reef(), Plan { ..five_pieces, pieces: each(2, 5) })
  kept = first_piece(other).sequel.map(it => later_pieces(it))
  first = first_piece(planned(mixed_reef(), five_pieces))
  expect kept is not none and figures(whole_plan(first, kept: kept)) == (360, 1_428_113)
}

fn expect_to_come_true(take game: Game) {
  forecast = forecast_of(game) else panic("there's no forecast")
  pearls = game.reef.pearls() + forecast.pearls
  game.pass_time(forecast.ms / 3)
  game.pass_time(forecast.ms - forecast.ms / 3 - 1)
  expect game.bench is not none and forecast_of(game)?.ms == 1
  game.pass_time(1)
  expect game.bench is none and game.reef.pearls() == pearls
}

test "whatever the player has done, a plan that's left alone brings just what was forecast" (
  pattern: Pattern,
  moves: List<(Move, u16)>,
  more_rounds: u8,
  pieces: PieceCount,
  otter_shops: Bool,
  works_straight_on: Bool,
) {
  var game = planned(mixed_reef(), none, pattern: pattern)
  for (move, wait) in moves {
    game.play(move)
    game.pass_time(wait)
  }

  game.play(:cast_on(pattern))
  last_round = rounds_to_earn_a_pearl(bench_of(game).piece.pattern) + more_rounds % 30
  game.play(:set_plan(Plan { last_round, pieces, otter_shops, works_straight_on }))
  expect_to_come_true(game)
}

test "the slowest plans and the richest fill the sea as forecast, long before forever" {
  pattern = each(Pattern.all)
  (pearls, pieces, otter_shops) =
    each((15, 1, false), (80, 5, false), (80, 5, true), (5_000_000, 5, true))
  reef = if pearls > 80 { reef_of_each(pearls) } else { reef_of([(:lettuce, pearls)]) }
  (last_round, works_straight_on) = (rounds_to_fill_the_sea(pattern), each(false, true))
  game =
    planned(reef, Plan { last_round, pieces, otter_shops, works_straight_on }, pattern: pattern)
  expect bench_of(game).plan is not none
    and (forecast_of(game)?.ms else forever_ms) < forever_ms / 500
  expect_to_come_true(game)
}
