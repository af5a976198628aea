// What a plan will bring. Nothing in the game is random, so this just plays a copy of it to the
// end. The largest plan has a thousand rounds, which is too many to play at every tick and tap. So
// the first piece is played apart from the later ones, which the page keeps, and `whole_plan` adds
// them up.
import ./game { Game, coral_from }
import ./pattern { Pattern }
import ./plan { Plan }
import ./reef { Coral, Reef }
import ./rulebook { cast_on, is_within_limits, tally }
import ./world { World, finds_on, gear_beside, world_of }
import ./world_leaps { are_alike }

// This is 30 million years. The slowest plan takes less than 1% of that.
const forever_ms = 1_000_000_000_000_000_000

// `ms` is the time until the last edging closes, and `spent_ms` what this piece has already taken.
pub data Forecast { pearls: Int = 0, ms: Int = 0, spent_ms: Int = 0 }

pub fn Forecast.pearls_a_minute(self) -> F64 { F64(@pearls) * 60_000.0 / F64(@spent_ms + @ms) }

// The bench is cleared at that very millisecond, and by then just those pearls have come. There's
// no forecast only if that doesn't happen, and only a want of helpers stops it.
spec fn comes_true(expected: Forecast?, world: World) -> Bool {
  bench = world.bench else return expected is none
  forecast = expected else return world.after(forever_ms).bench is not none
  world.after(forecast.ms - 1).bench is not none
    and world.after(forecast.ms).bench is none
    and world.after(forecast.ms).pearls() == world.pearls() + forecast.pearls
    and forecast.spent_ms == bench.elapsed_ms
}

fn left_alone(game: Game) -> Forecast? {
  claim comes_true(result, world_of(game))

  spent_ms = try game.bench?.elapsed_ms
  var later = copy game
  later.pass_time(forever_ms)
  if later.bench is not none { return none }
  corals = later.reef.corals[game.reef.corals.size..]
  proof world_leaps.cleared_on_time(world_of(game), forever_ms)
  prove later.reef.corals == game.reef.corals + corals
  Forecast {
    pearls: corals.sum(coral => coral.pearls),
    ms: corals.sum(coral => coral.elapsed_ms) - spent_ms,
    spent_ms,
  }
}

// All that the later pieces depend on. It leaves out how long this one took, which each tap
// changes.
pub data Sequel { reef: Reef, pattern: Pattern, plan: Plan }

spec fn Sequel.world(self) -> World {
  finds = finds_on(@reef)
  World { finds, bench: cast_on(@pattern, gear_beside(finds), @plan), colorway: :coral }
}

// What the piece on the bench will bring in `world`, and what the plan has after it.
pub type FirstPiece {
  world: ProofOnly<World>,
  forecast: Forecast? = none,
  pub readonly sequel: Sequel? = none,
}
  claim if @sequel is some(sequel) {
    @forecast is some(forecast) and leads_to(@world, forecast, sequel.world())
  } else {
    comes_true(@forecast, @world)
  }

pub fn first_piece(game: Game) -> FirstPiece {
  claim identical(result.world, world_of(game))

  world: ProofOnly<World> = proof_only(world_of(game))
  var bench = copy (game.bench else return FirstPiece { world })
  spent_ms = bench.elapsed_ms
  proof world_leaps.leap_over_a_piece(world, tally(bench), forever_ms)
  bench.pass_time(forever_ms)
  if bench.stage is not :finished { return FirstPiece { world } }
  coral = coral_from(bench, game.colorway)
  forecast = Forecast { pearls: coral.pearls, ms: coral.elapsed_ms - spent_ms, spent_ms }
  plan = bench.plan?.rest() else return FirstPiece { world, forecast }
  reef = Reef { corals: game.reef.corals + [Coral { ..coral, elapsed_ms: 0 }] }
  proof world_leaps.same_pearls_same_gear(world.with_bench(tally(bench)).finds, finds_on(reef))
  FirstPiece { world, forecast, sequel: Sequel { reef, pattern: coral.pattern, plan } }
}

// The same, if this plan were set now.
pub fn first_piece_under(plan: Plan, take game: Game) -> FirstPiece {
  spec world = world_of(old game)
  claim if world.bench is some(bench) and is_within_limits(plan, bench, world.pearls()) {
    identical(result.world, world.with_bench(bench.set_plan(plan)))
  }

  game.play(:set_plan(plan))
  first_piece(game)
}

pub type LaterPieces { sequel: Sequel, forecast: Forecast? }
  claim comes_true(@forecast, @sequel.world())

pub fn later_pieces(sequel: Sequel) -> LaterPieces {
  game = Game.under_plan(sequel.reef, sequel.pattern, sequel.plan)
  LaterPieces { sequel, forecast: left_alone(game) }
}

// `kept` saves playing the later pieces again, if they're the ones that follow this piece.
pub fn whole_plan(first: FirstPiece, kept: LaterPieces? = none) -> Forecast? {
  claim comes_true(result, first.world)

  now = try first.forecast
  sequel = first.sequel else return now
  later = if kept is some(it) and it.sequel == sequel {
    it.forecast
  } else {
    later_pieces(sequel).forecast
  }

  proof pieces_add_up(first.world, now, sequel.world(), later)
  then = try later
  Forecast { ..now, pearls: now.pearls + then.pearls, ms: now.ms + then.ms }
}

// After the time and the pearls of the first piece's forecast, the world is as good as `next`.
spec fn leads_to(world: World, first: Forecast, next: World) -> Bool {
  first.ms > 0
    and world.bench is some(bench)
    and first.spent_ms == bench.elapsed_ms
    and next.bench is not none
    and next.pearls() == world.pearls() + first.pearls
    and are_alike(world.after(first.ms), next)
}

proof fn pieces_add_up(world: World, first: Forecast, next: World, later: Forecast?) {
  require leads_to(world, first, next) and comes_true(later, next)
  claim if later is some(rest) {
    world.after(first.ms + rest.ms - 1).bench is not none
      and world.after(first.ms + rest.ms).bench is none
      and world.after(first.ms + rest.ms).pearls() == world.pearls() + first.pearls + rest.pearls
  } else {
    world.after(forever_ms).bench is not none
  }

  if later is some(rest) {
    world_leaps.stay_alike(world.after(first.ms), next, rest.ms - 1)
    world_leaps.stay_alike(world.after(first.ms), next, rest.ms)
  } else {
    world_leaps.stay_alike(world.after(first.ms), next, forever_ms)
    world_leaps.time_adds_up(world, first.ms, forever_ms)
  }
}
