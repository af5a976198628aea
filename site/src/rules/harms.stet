// What must never happen to a bench, whatever the rulebook comes to say. Each of these compares it
// before and after one call.
import ./amounts { total_speed, work_for, yarn_for }
import ./bench { Bench }

pub spec fn keeps_closed_rounds(earlier: Bench, later: Bench) -> Bool {
  kept = earlier.piece.rounds
  later.piece.pattern == earlier.piece.pattern
    and kept.size <= later.piece.rounds.size
    and later.piece.rounds[..kept.size] == kept
}

spec fn closed_nothing(earlier: Bench, later: Bench) -> Bool {
  later.piece.rounds.size == earlier.piece.rounds.size and later.stage is not :finished
}

pub spec fn earns_only_by_closing(earlier: Bench, later: Bench) -> Bool {
  if closed_nothing(earlier, later) { later.buttons <= earlier.buttons } else { true }
}

// A round that's underway stays underway until it closes, with all the work that has gone into it.
pub spec fn keeps_its_work(earlier: Bench, later: Bench) -> Bool {
  :working(before) = earlier.stage else return true
  if not closed_nothing(earlier, later) { return true }
  later.stage is :working(after)
    and after.quote == before.quote
    and after.work_done >= before.work_done
}

// Left alone, a bench gets nothing new for its kit unless a plan has the otter shop, as a round
// closes.
pub spec fn keeps_its_kit(earlier: Bench, later: Bench) -> Bool {
  identical(later.kit, earlier.kit)
    or (earlier.plan is some(plan) and plan.otter_shops and not closed_nothing(earlier, later))
}

// The otter shops only if the plan says so, buys nothing for the kit while the next round is short
// of yarn, and wastes no buttons on a fiber for a piece that's finishing.
pub spec fn shops_with_care(earlier: Bench, later: Bench) -> Bool {
  if not (earlier.plan is some(plan) and plan.otter_shops) { return identical(later, earlier) }
  (identical(later.kit, earlier.kit) or later.shortfall() == 0)
    and (not earlier.is_finishing or later.kit.fiber == earlier.kit.fiber)
}

// No round follows the last that a plan allows, so long as the piece would earn a pearl.
pub spec fn stops_as_planned(bench: Bench) -> Bool {
  plan = bench.plan else return true
  is_ruffling = bench.stage is :working(underway) and underway.quote.kind == :ruffle
  begun = bench.piece.rounds.size - if is_ruffling { 0 } else { 1 }
  bench.is_finishing or begun < plan.last_round or stitches_on_offer(bench) < 125
}

// Once a round that fills the sea has begun, only the edging can follow it.
pub spec fn stops_at_the_sea(bench: Bench) -> Bool {
  edge = if bench.stage is :working(underway) {
    underway.quote.round.stitches
  } else {
    bench.piece.rounds[bench.piece.rounds.size - 1].stitches
  }

  bench.is_finishing or edge < 100_000_000_000
}

// No plan leaves a quote too little time: at the speed that it closes at, a round and its rest last
// at least 200 ms. And only a plan to work straight on cuts the rest short of a second.
pub spec fn leaves_time_for_the_quote(earlier: Bench, later: Bench) -> Bool {
  :working(underway) = earlier.stage else return true
  if later.piece.rounds.size == earlier.piece.rounds.size { return true }
  :between(rest_ms) = later.stage else return false
  round_ms = work_for(:ruffle, underway.quote.round.stitches).ceil_div(total_speed(earlier.kit))
  round_ms + rest_ms >= 200
    and (rest_ms == 1000 or (earlier.plan is some(plan) and plan.works_straight_on))
}

// The yarn on hand, and what's set aside for the round.
spec fn yarn_held(bench: Bench) -> Int {
  :working(underway) = bench.stage else return bench.yarn
  bench.yarn + yarn_for(underway.quote.kind, underway.quote.round.stitches)
}

// A round that begins takes all its yarn from what was on hand, or was paid for just then.
pub spec fn begins_only_with_yarn(earlier: Bench, later: Bench) -> Bool {
  if earlier.stage is :working(_) or later.stage is not :working(_) { return true }
  (yarn_held(later) - earlier.yarn) * earlier.kit.fiber.meter_price
    == 100 * (earlier.buttons - later.buttons)
}

// Between the close of one round and the next, new yarn is either paid for or found with `work`, of
// which a centimeter takes 3,000.
pub spec fn gets_no_free_yarn(earlier: Bench, later: Bench, work: Int) -> Bool {
  if not closed_nothing(earlier, later) { return true }
  unearned = 3000 * (yarn_held(later) - yarn_held(earlier)) + later.combed - earlier.combed - work
  unearned * earlier.kit.fiber.meter_price <= 3000 * 100 * (earlier.buttons - later.buttons)
}

// The stitches that the piece will have if it's finished after the round that's underway.
pub spec fn stitches_on_offer(bench: Bench) -> Int {
  if bench.stage is :working(underway) and underway.quote.kind == :ruffle {
    bench.piece.total_stitches + underway.quote.round.stitches
  } else {
    bench.piece.total_stitches
  }
}

// Once the player has chosen to finish, the piece stays the size that was offered.
pub spec fn keeps_its_offer(earlier: Bench, later: Bench) -> Bool {
  not earlier.is_finishing
    or (later.is_finishing and stitches_on_offer(later) == stitches_on_offer(earlier))
}
