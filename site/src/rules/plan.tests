import ./game { Game, Move, game_of }
import ./reef { Reef, reef_of }

// There's a shrimp and an otter beside this reef, and every gift.
pub fn mixed_reef() -> Reef { reef_of(Pattern.all.map(pattern => (pattern, 20))) }

// A game in which a cauliflower coral has just been cast on, with this plan if it's allowed.
pub fn planned(reef: Reef, plan: Plan?) -> Game {
  var game = game_of(reef, none)
  game.play(:cast_on(:cauliflower))
  if plan is some(chosen) { game.play(:set_plan(chosen)) }
  game
}

pub fn bench_of(game: Game) -> Bench { game.bench else panic("there's nothing on the bench") }

// Waits until this round has begun.
pub fn wait_for_round(edit game: Game, round: Int) {
  while bench_of(game).rounds_begun() != round { game.pass_time(10) }
}

const day_ms = 86_400_000

test "a cauliflower's last round can be from 6 to 59" {
  (last_round, is_allowed) = each((-1, false), (5, false), (6, true), (59, true), (60, false))
  expect (bench_of(planned(Reef {}, Plan { last_round })).plan is not none) == is_allowed
}

test "in each pattern, the limits are the first round with a pearl, and the first to fill the sea" {
  pattern = each(Pattern.all)
  (first, last) = (rounds_to_earn_a_pearl(pattern), rounds_to_fill_the_sea(pattern))
  expect Piece.grown(pattern, first - 1).total_stitches
    < 125
    <= Piece.grown(pattern, first).total_stitches
  expect Piece.grown(pattern, last - 1).edge()
    < 100_000_000_000
    <= Piece.grown(pattern, last).edge()
}

test "a plan that's refused leaves the one before it" {
  var game = planned(Reef {}, Plan { last_round: 8 })
  game.play(:set_plan(Plan { last_round: 60 }))
  expect bench_of(game).plan == Plan { last_round: 8 }
}

test "a shrimp with no otter brings its coral to the reef at the very millisecond" {
  var game = planned(reef_of([(:brain, 15)]), Plan { last_round: 8 })
  game.pass_time(982_147)
  expect game.reef.corals.size == 1
  game.pass_time(1)
  expect game.bench is none and game.reef.corals[1].stitches == 442 and game.reef.pearls() == 18
}

test "the piece is finishing as its last round begins, by a helper or by hand, and no sooner" {
  var game = planned(mixed_reef(), Plan { last_round: 7 })
  while bench_of(game).piece.round_count() < 6 { game.pass_time(10) }
  expect not bench_of(game).is_finishing
  if each(true, false) { game.play(:tap) } else { wait_for_round(edit game, 7) }
  expect bench_of(game).is_finishing and bench_of(game).next_quote().kind == :edging
}

test "a last round that has begun or closed is just like pressing Finish" (wait_ms: u16) {
  var by_plan = planned(mixed_reef(), none)
  wait_for_round(edit by_plan, 7)
  by_plan.pass_time(wait_ms)
  var by_hand = copy by_plan
  by_hand.play(:finish)
  by_plan.play(:set_plan(Plan { last_round: each(6, 7) }))
  by_plan.play(:drop_plan)
  expect by_plan == by_hand
}

test "neither a later last round nor dropping the plan calls off a finish" {
  var game = planned(mixed_reef(), Plan { last_round: 7 })
  wait_for_round(edit game, 7)
  game.play(each(Move.drop_plan, Move.set_plan(Plan { last_round: 20 })))
  game.pass_time(day_ms)
  expect game.bench is none and game.reef.corals[5].round_count == 7
}

test "a plan that's dropped before its last round finishes nothing" {
  var game = planned(mixed_reef(), Plan { last_round: 7 })
  game.play(:drop_plan)
  wait_for_round(edit game, 9)
  expect not bench_of(game).is_finishing
}

test "keeping growing drops the plan, but only if it calls off the finish" {
  var game = planned(mixed_reef(), Plan { last_round: 7 })
  game.play(:keep_growing)
  while not bench_of(game).stage.is_working_on(:edging) { game.pass_time(100) }
  game.play(:keep_growing)
  expect bench_of(game).plan is not none
  game.play(:unravel_and_keep_growing(6))
  wait_for_round(edit game, 9)
  expect bench_of(game).plan is none and not bench_of(game).is_finishing
}
