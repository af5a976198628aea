// What a plan will bring. Nothing in the game is random, so this just plays a copy of it to the
// end.
import ./game { Game }
import ./plan { Plan }
import ./world { world_of }

// This is 30 million years. The slowest plan takes less than 1% of that.
const forever_ms = 1_000_000_000_000_000_000

// `ms` is the time until the last edging closes, and `spent_ms` what this piece has already taken.
pub data Forecast { pearls: Int, ms: Int, spent_ms: Int }

// This is none if the work would stop, which only a want of helpers makes it do.
pub fn left_alone(game: Game) -> Forecast? {
  spec world = world_of(game)
  claim (result is none) == (game.bench is none or world.after(forever_ms).bench is not none)

  // The bench is cleared at that very millisecond, and by then just those pearls have come.
  claim if result is some(forecast) {
    world.after(forecast.ms - 1).bench is not none
      and world.after(forecast.ms).bench is none
      and world.after(forecast.ms).pearls() == world.pearls() + forecast.pearls
      and game.bench?.elapsed_ms == forecast.spent_ms
  }

  spent_ms = try game.bench?.elapsed_ms
  var later = copy game
  later.pass_time(forever_ms)
  if later.bench is not none { return none }
  corals = later.reef.corals[game.reef.corals.size..]
  Forecast {
    pearls: corals.sum(coral => coral.pearls),
    ms: corals.sum(coral => coral.elapsed_ms) - spent_ms,
    spent_ms,
  }
}

// The forecast as it would be if this plan were set now.
pub fn if_set(take game: Game, plan: Plan) -> Forecast? {
  game.play(:set_plan(plan))
  left_alone(game)
}

pub fn Forecast.pearls_a_minute(self) -> F64 { F64(@pearls) * 60_000.0 / F64(@spent_ms + @ms) }
