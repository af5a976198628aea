import ./game { Game, Move }
import ./kit { Bonuses, Kit }
import ./reef { Coral, Reef }
import ./samples {
  bench_of, five_pieces, game_of, mixed_reef, planned, reef_of, straight_on, wait_for_close,
  wait_for_round, wide_bench,
}

const day_ms = 86_400_000

test "a cauliflower's last round can be from 6 to 59" {
  (last_round, is_allowed) = each((-1, false), (5, false), (6, true), (59, true), (60, false))
  expect (bench_of(planned(Reef {}, Plan { last_round })).plan is not none) == is_allowed
}

test "in each pattern, the limits are the first round with a pearl, and the first to fill the sea" {
  pattern = each(Pattern.all)
  (first, last) = (rounds_to_earn_a_pearl(pattern), rounds_to_fill_the_sea(pattern))
  expect Piece.grown(pattern, first - 1).total_stitches
    < 125
    <= Piece.grown(pattern, first).total_stitches
  expect Piece.grown(pattern, last - 1).edge()
    < 100_000_000_000
    <= Piece.grown(pattern, last).edge()
}

test "a plan that's refused leaves the one before it" {
  var game = planned(Reef {}, Plan { last_round: 8 })
  game.play(:set_plan(Plan { last_round: 60 }))
  expect bench_of(game).plan == Plan { last_round: 8 }
}

test "a shrimp with no otter brings its coral to the reef at the very millisecond" {
  var game = planned(reef_of([(:brain, 15)]), Plan { last_round: 8 })
  game.pass_time(982_147)
  expect game.reef.corals.size == 1
  game.pass_time(1)
  expect game.bench is none and game.reef.corals[1].stitches == 442 and game.reef.pearls() == 18
}

test "the piece is finishing as its last round begins, by a helper or by hand, and no sooner" {
  var game = planned(mixed_reef(), Plan { last_round: 7 })
  while bench_of(game).piece.round_count() < 6 { game.pass_time(10) }
  expect not bench_of(game).is_finishing
  if each(true, false) { game.play(:tap) } else { wait_for_round(edit game, 7) }
  expect bench_of(game).is_finishing and bench_of(game).next_quote().kind == :edging
}

test "a last round that has begun or closed is just like pressing Finish" (wait_ms: u16) {
  var by_plan = planned(mixed_reef(), none)
  wait_for_round(edit by_plan, 7)
  by_plan.pass_time(wait_ms)
  var by_hand = copy by_plan
  by_hand.play(:finish)
  by_plan.play(:set_plan(Plan { last_round: each(6, 7) }))
  by_plan.play(:drop_plan)
  expect by_plan == by_hand
}

test "neither a later last round nor dropping the plan calls off a finish" {
  var game = planned(mixed_reef(), Plan { last_round: 7 })
  wait_for_round(edit game, 7)
  game.play(each(Move.drop_plan, Move.set_plan(Plan { last_round: 20 })))
  game.pass_time(day_ms)
  expect game.bench is none and game.reef.corals[5].round_count == 7
}

test "a plan that's dropped before its last round finishes nothing" {
  var game = planned(mixed_reef(), Plan { last_round: 7 })
  game.play(:drop_plan)
  wait_for_round(edit game, 9)
  expect not bench_of(game).is_finishing
}

test "keeping growing drops the plan, but only if it calls off the finish" {
  var game = planned(mixed_reef(), Plan { last_round: 7 })
  game.play(:keep_growing)
  while not bench_of(game).stage.is_working_on(:edging) { game.pass_time(100) }
  game.play(:keep_growing)
  expect bench_of(game).plan is not none
  game.play(:unravel_and_keep_growing(6))
  wait_for_round(edit game, 9)
  expect bench_of(game).plan is none and not bench_of(game).is_finishing
}

test "shopping needs an otter, which may have been bought" {
  plan = Plan { last_round: 8, otter_shops: true }
  var game = game_of(Reef {}, wide_bench(:cauliflower, Kit {}, 6, buttons: 100))
  game.play(:set_plan(plan))
  expect bench_of(game).plan is none and plan.refusal(bench_of(game), Reef {}) == :needs_an_otter
  game.play(:buy(:otter))
  game.play(:set_plan(plan))
  expect bench_of(game).plan == plan
}

test "the otter shops at the moment that a round closes, before the next is quoted" {
  var game = planned(mixed_reef(), Plan { last_round: 25, otter_shops: true })
  wait_for_close(edit game, 2)
  second = bench_of(game)
  expect second.kit.count(:shrimp) == 2 and second.buttons == 2 and second.last_pay == 9
  expect second.next_quote().yarn() == 200
    and second.next_quote().ms(second.kit).ceil_div(100) == 23

  wait_for_close(edit game, 4)
  fourth = bench_of(game)
  expect fourth.kit.hook == :bamboo and fourth.buttons == 5 and fourth.shortfall() == 0
  expect fourth.next_quote().yarn() == 450
    and fourth.next_quote().ms(fourth.kit).ceil_div(100) == 34
}

test "the otter also shops when a tap closes the round" {
  var game = planned(mixed_reef(), Plan { last_round: 25, otter_shops: true })
  while bench_of(game).piece.round_count() < 2 { game.play(:tap) }
  expect bench_of(game).kit.count(:shrimp) == 2 and bench_of(game).buttons == 2
}

test "a plan that's set late finishes the piece, and the otter buys the edging's yarn and no fiber" {
  var game = planned(mixed_reef(), none)
  game.pass_time(3_600_000)
  before = bench_of(game)
  expect before.rounds_begun() == 18 and before.buttons == 26_979

  game.play(:set_plan(Plan { last_round: 10, otter_shops: true }))
  after = bench_of(game)
  expect after.is_finishing and after.yarn - before.yarn == 261_500 and after.buttons == 12
  expect (after.kit.count(:seahorse), after.kit.count(:crab), after.kit.count(:shrimp)) == (4, 2, 7)
  expect after.kit.hook == :bamboo and after.kit.fiber == :cotton
}

// Sets a plan with shopping on a piece that has this much yarn, and needs 19.2 m for its next
// round.
fn after_shopping(kit: Kit, yarn: Size, buttons: Size) -> Bench {
  var bench = wide_bench(:brain, Kit { ..kit, has_otter: true }, 96, yarn: yarn, buttons: buttons)
  bench.set_plan(Plan { last_round: 20, otter_shops: true })
  bench
}

test "an otter that can't get all the yarn buys nothing else" {
  // A shrimp would cost 1 of the 14 buttons that are left.
  kit = Kit { fiber: :moonlight, bonuses: Bonuses { helper_bargain: 900 } }
  bench = after_shopping(kit, 0, 29)
  expect bench.yarn == 100 and bench.buttons == 14 and not bench.kit.has_helpers()
}

test "a tie goes to what's higher in the shop" {
  // The bamboo hook costs 10 with this bargain, as the first shrimp does.
  tool = after_shopping(Kit { bonuses: Bonuses { tool_bargain: 200 } }, 2000, 10)
  expect tool.kit.hook == :bamboo and not tool.kit.has_helpers()

  // And with this one, the second shrimp and the first crab both cost 1.
  var kit = Kit { bonuses: Bonuses { helper_bargain: 15_000 } }
  kit.helpers[:shrimp] = 1
  expect after_shopping(kit, 2000, 1).kit.count(:shrimp) == 2
}

test "a rich otter buys up the open shelves, and nothing from the others" {
  kit = after_shopping(Kit {}, 2000, 1_000_000_000_000).kit
  expect kit.hook == :shell and kit.fiber == :wool
  expect (kit.count(:shrimp), kit.count(:crab), kit.count(:seahorse)) == (40, 40, 0)
}

fn new_corals(game: Game) -> List<Coral> { game.reef.corals[mixed_reef().corals.size..] }

test "a second piece needs the jellyfish" {
  plan = Plan { last_round: 8, pieces: 2 }
  expect bench_of(planned(reef_of([(:brain, 79)]), plan)).plan is none
  expect bench_of(planned(reef_of([(:brain, 80)]), plan)).plan == plan
}

test "five pieces follow one another, each in the next color and faster than the last" {
  var game = planned(mixed_reef(), five_pieces)
  game.pass_time(8 * 3_600_000)
  corals = new_corals(game)
  expect game.bench is none and corals.all(it => it.pearls == 72 and it.pattern == :cauliflower)
  expect corals.map(it => it.elapsed_ms) == [468_795, 333_925, 263_048, 192_178, 170_167]
  expect corals.map(it => it.colorway) == [:coral, :lagoon, :anemone, :sunfish, :kelp]
}

test "at the moment that an edging closes, the next piece starts as any new one does" {
  var game = planned(mixed_reef(), five_pieces)
  game.pass_time(468_794)
  expect new_corals(game).is_empty()
  if each(true, false) { game.play(:tap) } else { game.pass_time(1) }

  var by_hand = planned(game.reef, Plan { ..five_pieces, pieces: 4 })
  by_hand.play(:dye(:lagoon))
  expect game == by_hand and game.reef.pearls() == 172 and bench_of(game).stage == :between(1000)
}

test "finishing sooner by hand, with or without unraveling, ends only that piece early" {
  (move, pearls) = each((Move.finish, 9), (Move.unravel_and_finish(6, 12), 7))
  var game = planned(mixed_reef(), five_pieces)
  wait_for_round(edit game, 12)
  game.play(move)
  game.pass_time(day_ms)
  expect new_corals(game).map(it => it.pearls) == [pearls, 72, 72, 72, 72]
}

test "after keeping growing, the otter buys only yarn, and the piece grows past the last round" {
  var game = planned(mixed_reef(), five_pieces)
  wait_for_round(edit game, 12)
  for move in [Move.finish, :keep_growing] { game.play(move) }
  kit = bench_of(game).kit
  game.pass_time(day_ms)
  bench = bench_of(game)
  expect bench.plan is none and bench.kit == kit and bench.piece.round_count() > 25
}

test "under a plan, time has the same effect however it's cut up" (
  waits: List<u16>,
  pieces: PieceCount,
  otter_shops: Bool,
  works_straight_on: Bool,
) {
  var in_steps =
    planned(mixed_reef(), Plan { last_round: 6, pieces, otter_shops, works_straight_on })
  var at_once = copy in_steps
  for wait in waits { in_steps.pass_time(wait) }
  at_once.pass_time(waits.sum(wait => Int(wait)))
  expect in_steps == at_once
}

// Waits until the piece on the bench has taken this long.
fn wait_until(edit game: Game, ms: Int) { game.pass_time(ms - bench_of(game).elapsed_ms) }

// A round that begins at some moment has had its first work a millisecond later.
fn expect_to_begin(edit game: Game, round: Int, ms: Int) {
  wait_until(edit game, ms)
  expect bench_of(game).stage == :between(0) and bench_of(game).rounds_begun() == round - 1
  game.pass_time(1)
  expect bench_of(game).rounds_begun() == round
}

fn expect_to_close(edit game: Game, round: Int, ms: Int) {
  wait_until(edit game, ms - 1)
  expect bench_of(game).piece.round_count() == round - 1
  game.pass_time(1)
  expect bench_of(game).piece.round_count() == round
}

fn expect_to_join_the_reef(edit game: Game, ms: Int) {
  count = game.reef.corals.size
  wait_until(edit game, ms - 1)
  expect game.reef.corals.size == count
  game.pass_time(1)
  expect game.reef.corals.size == count + 1 and game.reef.corals[count].stitches == 442
}

test "working straight on saves a second for each round" {
  (works_straight_on, ms) = each((true, 137_773), (false, 145_773))
  var game = planned(mixed_reef(), Plan { last_round: 8, works_straight_on })
  expect_to_join_the_reef(edit game, ms)
  expect game.bench is none and game.reef.pearls() == 103
}

test "working straight on, each round begins as the last closes, and so does the edging" {
  var game = planned(mixed_reef(), straight_on)
  expect_to_begin(edit game, 1, 1000)
  expect_to_close(edit game, 1, 2385)
  expect_to_begin(edit game, 2, 2385)
  expect_to_close(edit game, 2, 4385)
  expect_to_close(edit game, 8, 68_080)
  game.pass_time(1)
  bench = bench_of(game)
  expect bench.stage.is_working_on(:edging) and bench.buttons == 307 and bench.yarn == 10
}

test "the next piece is worked straight on too, after the pause before its first round" {
  var game = planned(mixed_reef(), Plan { ..straight_on, pieces: 2 })
  expect_to_join_the_reef(edit game, 137_773)
  expect bench_of(game).plan == straight_on and bench_of(game).elapsed_ms == 0
  expect_to_begin(edit game, 1, 1000)
  expect_to_join_the_reef(edit game, 135_702)
  game.play(:cast_on(:cauliflower))
  expect not bench_of(game).works_straight_on()
}

test "working straight on, helpers who are short of yarn start combing at once" {
  var game = planned(reef_of([(:brain, 15)]), straight_on)
  expect_to_close(edit game, 3, 13_002)
  expect bench_of(game).yarn == 80 and bench_of(game).combed == 0
  game.pass_time(1)
  expect bench_of(game).combed > 0
  expect_to_begin(edit game, 4, 31_860)
  expect_to_join_the_reef(edit game, 974_148)
}

test "a plan that's set or replaced during a pause leaves it to run out" {
  var game = planned(mixed_reef(), each(none, some(Plan { last_round: 20 })))
  wait_until(edit game, 2900)
  game.play(:set_plan(straight_on))
  expect_to_begin(edit game, 2, 3385)
  expect_to_join_the_reef(edit game, 138_773)
}

test "the rests come back once the plan is dropped, or replaced by one that has them" {
  var game = planned(mixed_reef(), straight_on)
  wait_until(edit game, 15_000)
  game.play(each(Move.drop_plan, Move.set_plan(Plan { last_round: 8 })))
  expect_to_close(edit game, 5, 19_002)
  expect_to_begin(edit game, 6, 20_002)
}

test "a plan that's dropped at the moment that a round closes starts no pause" {
  var game = planned(mixed_reef(), straight_on)
  wait_until(edit game, 2385)
  game.play(:drop_plan)
  expect_to_begin(edit game, 2, 2385)
}

test "working straight on, finishing or keeping growing between rounds still starts a pause" {
  (closed, move) = each(
    (7, Move.finish),
    (7, Move.set_plan(Plan { ..straight_on, last_round: 7 })),
    (8, Move.keep_growing),
  )
  var game = planned(mixed_reef(), straight_on)
  wait_for_close(edit game, closed)
  game.play(move)
  expect bench_of(game).stage == :between(1000)
}

test "working straight on, unraveling still starts a pause" {
  (ms, move) =
    each((60_000, Move.unravel_and_finish(6, 8)), (70_000, Move.unravel_and_keep_growing(6)))
  var game = planned(mixed_reef(), straight_on)
  wait_until(edit game, ms)
  game.play(move)
  expect bench_of(game).stage == :between(1000)
}

test "working straight on, the otter buys the same things as each round closes" {
  var resting = planned(mixed_reef(), five_pieces)
  var hurrying = planned(mixed_reef(), Plan { ..five_pieces, works_straight_on: true })
  for round in 1..=12 {
    wait_for_close(edit resting, round)
    wait_for_close(edit hurrying, round)
    (slow, fast) = (bench_of(resting), bench_of(hurrying))
    expect fast.kit == slow.kit and fast.buttons == slow.buttons and fast.yarn == slow.yarn
    expect fast.elapsed_ms == slow.elapsed_ms - 1000 * (round - 1)
  }
}

test "the time to finish counts the rest before the edging only if it will be taken" {
  (works_straight_on, ms) = each((true, 137_773), (false, 145_773))
  var game = planned(mixed_reef(), Plan { last_round: 8, works_straight_on })
  wait_until(edit game, 60_000)
  expect bench_of(game).ms_to_finish() == ms - 60_000
}

test "working straight on, only a round of less than 200 ms is followed by a wait, which makes it up" {
  // With these pearls, the first round's 9 stitches take this long.
  (pearls, round_ms, begins_ms) =
    each((1394, 201, 1201), (1400, 200, 1200), (1410, 199, 1200), (1_000_000, 1, 1200))
  var game = planned(reef_of([(:brain, pearls)]), straight_on)
  expect_to_close(edit game, 1, 1000 + round_ms)
  expect_to_begin(edit game, 2, begins_ms)
}

test "the time to finish counts the wait after a quick last round" {
  // At 603 stitches a second, round 6 takes 112 ms, and its edging 334.
  var game = planned(reef_of([(:brain, 20_000)]), Plan { ..straight_on, last_round: 6 })
  expect_to_begin(edit game, 6, 2000)
  expect bench_of(game).ms_to_finish() == 199 + 334
  game.pass_time(199 + 334)
  expect game.bench is none and game.reef.corals[1].elapsed_ms == 2534
}
