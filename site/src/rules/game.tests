import ./piece { widest_edge }
import ./samples { planned, play_a_second, reef_of_each }

// This is for samples.tests, which can't set a game's fields itself.
pub fn game_from_parts(reef: Reef, bench: Bench?) -> Game { Game { reef, bench } }

// Makes a piece with at least this many rounds, and returns it.
fn make_piece(edit game: Game, pattern: Pattern, round_count: Int) -> Coral {
  game.play(:cast_on(pattern))
  while game.bench is some(bench) {
    if bench.piece_ahead().round_count() >= round_count { game.play(:finish) }
    play_a_second(edit game)
  }

  game.reef.corals.last() else panic("the piece didn't reach the reef")
}

fn pearls_a_minute(pattern: Pattern, round_count: Int) -> F64 {
  var game = Game()
  coral = make_piece(edit game, pattern, round_count)
  F64(coral.pearls) * 60_000.0 / F64(coral.elapsed_ms)
}

test "a finished piece goes to the reef, and the next starts afresh with its bonuses" {
  var game = Game()
  game.play(:dye(:kelp))
  coral = make_piece(edit game, :brain, 10)
  expect coral
    is Coral { pattern: :brain, colorway: :kelp, round_count: 10, stitches: 12_282, pearls: 19, .. }
  expect game.reef.corals.size == 1 and game.colorway == :urchin

  game.play(:cast_on(:trumpet))
  expect game.bench is some(bench)
    and bench.buttons == 0
    and bench.kit.hook == :driftwood
    and bench.kit.bonuses.speed == 19
    and bench.kit.count(:shrimp) == 1
}

test "casting on again doesn't replace the piece on the bench" {
  var game = Game()
  game.play(:cast_on(:brain))
  game.play(:cast_on(:trumpet))
  expect game.bench?.piece.pattern == :brain
}

test "unraveling a piece that has gone to the reef leaves the next one alone" {
  var game = Game()
  _ = make_piece(edit game, :brain, 10)
  game.play(:cast_on(:brain))
  while game.bench is some(bench) and bench.piece_ahead().round_count() < 6 { game.pass_time(500) }
  var before = copy game
  game.play(:unravel_and_finish(1, 6))
  expect game == before

  game.play(:unravel_and_finish(2, 6))
  while game.bench is some(bench) and bench.stage is :between(_) { game.pass_time(500) }
  before = game
  game.play(:unravel_and_keep_growing(1))
  expect game == before and game.bench is some(bench) and bench.stage.is_working_on(:edging)
  game.play(:unravel_and_keep_growing(2))
  expect game.bench?.is_finishing == false
}

test "in every pattern, it's possible to stop too soon and too late" {
  (pattern, early, best, late) = each(
    (Pattern.brain, 5, 10, 14),
    (Pattern.cauliflower, 8, 16, 24),
    (Pattern.lettuce, 10, 22, 34),
    (Pattern.carnation, 12, 34, 52),
    (Pattern.trumpet, 17, 48, 78),
  )
  expect pearls_a_minute(pattern, best) > 1.4 * pearls_a_minute(pattern, early)
  expect pearls_a_minute(pattern, best) > 1.4 * pearls_a_minute(pattern, late)
}

test "whatever the player has done, tapping alone can still finish the piece" (
  pattern: Pattern,
  moves: List<(Move, u16)>,
) {
  var game = Game()
  game.play(:cast_on(pattern))
  for (move, wait) in moves {
    game.play(move)
    game.pass_time(wait)
  }

  while game.bench is not none {
    game.play(:finish)
    game.play(:tap)
    game.pass_time(10_000)
  }

  expect game.reef.pearls() > 0
}

const ten_years_ms = 10 * 365 * 86_400_000

test "the richest reef can be played flat out or left for years, and its piece is edged in the end" {
  var game = planned(reef_of_each(5_000_000), none, pattern: each(Pattern.all))
  is_watched = each(true, false)
  while is_watched and game.bench is some(bench) {
    game.play(:keep_growing)
    game.play(:unravel_and_keep_growing(game.piece_number()))
    play_a_second(edit game)
  }

  game.pass_time(ten_years_ms)
  expect game.bench is none and game.reef.corals.size == 6
  expect widest_edge < game.reef.corals[5].stitches < 11 * widest_edge
}
