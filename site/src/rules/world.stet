// The rulebook goes on here, from one bench to the whole game, in which a plan takes several pieces
// to the reef. Like the rulebook, it's never built, and calls none of the code's helpers.
import ./amounts { Gear, pearls_earned }
import ./colorway { Colorway }
import ./game { Game }
import ./kit { Bonuses }
import ./pattern { Pattern }
import ./plan { Plan }
import ./reef { Reef }
import ./rulebook { Tally, cast_on, tally }

// A coral, with numbers of any size.
pub spec data Find {
  pattern: Pattern,
  colorway: Colorway,
  round_count: Int,
  stitches: Int,
  pearls: Int,
  elapsed_ms: Int,
}

pub spec data World { finds: List<Find>, bench: Tally?, colorway: Colorway }

pub spec fn finds_on(reef: Reef) -> List<Find> {
  reef.corals.map(coral => Find {
    pattern: coral.pattern,
    colorway: coral.colorway,
    round_count: coral.round_count,
    stitches: coral.stitches,
    pearls: coral.pearls,
    elapsed_ms: coral.elapsed_ms,
  })
}

pub spec fn world_of(game: Game) -> World {
  World {
    finds: finds_on(game.reef),
    bench: if game.bench is some(bench) { some(tally(bench)) } else { none },
    colorway: game.colorway,
  }
}

pub spec fn World.pearls(self) -> Int { @finds.sum(find => find.pearls) }

// The bench has come to `outcome`. If that's a finished piece, it joins the reef, and then the
// plan's next piece is cast on, if there is one.
pub spec fn World.with_bench(self, outcome: Tally) -> World {
  if outcome.phase is not :finished { return World { ..self, bench: outcome } }
  finds = @finds + [
    Find {
      pattern: outcome.pattern,
      colorway: @colorway,
      round_count: outcome.round_count,
      stitches: outcome.total,
      pearls: pearls_earned(outcome.total),
      elapsed_ms: outcome.elapsed_ms,
    },
  ]

  colorway = Colorway.all[(Int(@colorway) + 1) % 6]
  if outcome.plan is some(plan) and plan.pieces > 1 {
    rest = Plan { ..plan, pieces: plan.pieces - 1 }
    return World { finds, bench: cast_on(outcome.pattern, gear_beside(finds), rest), colorway }
  }

  World { finds, bench: none, colorway }
}

// One millisecond, with nobody at the page.
pub spec fn World.tick(self) -> World {
  if @bench is some(bench) { @with_bench(bench.tick()) } else { self }
}

pub spec fn World.after(self, ms: Int) -> World {
  if ms <= 0 { self } else { @after(ms - 1).tick() }
}

// A piece starts with the plainest hook and fiber, and with all that these corals give.
pub spec fn gear_beside(finds: [Find]) -> Gear {
  opaque

  pearls = finds.sum(find => find.pearls)
  Gear {
    hook: :driftwood,
    fiber: :cotton,
    shrimps: if pearls >= 15 { 1 } else { 0 },
    crabs: 0,
    seahorses: 0,
    squid: 0,
    octopuses: 0,
    has_otter: pearls >= 80,
    bonuses: Bonuses {
      speed: pearls.clamp(0, 1_000_000),
      pay: gift(finds, :brain),
      helper_bargain: gift(finds, :cauliflower),
      tool_bargain: gift(finds, :lettuce),
      tap: gift(finds, :carnation),
      helper_speed: gift(finds, :trumpet),
      top_shelf: [15, 80, 300, 1000, 3000].count(needed => pearls >= needed),
    },
  }
}

spec fn gift(finds: [Find], pattern: Pattern) -> Int {
  claim 0 <= result <= 5000

  (25 * pearls_of(finds, pattern).clamp(0, 1_000_000)).isqrt()
}

pub spec fn pearls_of(finds: [Find], pattern: Pattern) -> Int {
  finds.sum(find => if find.pattern == pattern { find.pearls } else { 0 })
}
