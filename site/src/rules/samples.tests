// The reefs, benches and games that tests start from. Those of the page also have helpers.tests.
import ./bench { Bench, bench_from_parts }
import ./forecast { Forecast, first_piece, whole_plan }
import ./game { Game, game_from_parts }
import ./kit { Helper, Item, Kit }
import ./pattern { Pattern }
import ./piece { Piece }
import ./plan { Plan }
import ./reef { Coral, Reef }

pub const five_pieces = Plan { last_round: 25, pieces: 5, otter_shops: true }
pub const straight_on = Plan { last_round: 8, works_straight_on: true }

pub fn reef_of(finds: [(Pattern, Int)]) -> Reef {
  corals = finds.map(((pattern, pearls)) => Coral {
    pattern,
    colorway: :coral,
    round_count: 8,
    stitches: 900,
    pearls,
    elapsed_ms: 60_000,
  })

  Reef { corals }
}

// Five corals, one of each kind, with this many pearls apiece.
pub fn reef_of_each(pearls: Int) -> Reef { reef_of(Pattern.all.map(pattern => (pattern, pearls))) }

// There's a shrimp and an otter beside this reef, and every gift.
pub fn mixed_reef() -> Reef { reef_of_each(20) }

// A kit with these helpers, each as many times as it's listed.
pub fn kit_with(crew: [Helper], has_otter: Bool = false) -> Kit {
  var kit = Kit { has_otter }
  for helper in crew { kit.helpers.get_or_insert(helper, 0) += 1 }
  kit
}

pub fn edges_of(pattern: Pattern, round_count: Int) -> List<Int> {
  Piece.grown(pattern, round_count).rounds.map(round => round.stitches)
}

// A bench between rounds, whose edge has at least this many stitches. Unless `yarn` says otherwise,
// it has enough for many more.
pub fn wide_bench(
  pattern: Pattern,
  kit: Kit,
  edge: u32,
  yarn: Size? = none,
  buttons: Size = 0,
) -> Bench {
  var piece = Piece(pattern)
  while piece.edge() < edge { piece.grow() }
  on_hand: Int = yarn else (1000 * piece.edge())
  bench_from_parts(piece, kit, buttons, yarn: on_hand)
}

pub fn game_of(reef: Reef, bench: Bench?) -> Game { game_from_parts(reef, bench) }

// A game in which a piece has just been cast on, with this kit and these buttons.
pub fn game_with(
  pattern: Pattern,
  kit: Kit = Kit {},
  buttons: Size = 0,
  reef: Reef = Reef {},
) -> Game {
  game_of(reef, bench_from_parts(Piece(pattern), kit, buttons))
}

// A game in which the player has just cast on beside this reef, and set this plan if it's allowed.
pub fn planned(reef: Reef, plan: Plan?, pattern: Pattern = :cauliflower) -> Game {
  var game = game_of(reef, none)
  game.play(:cast_on(pattern))
  if plan is some(chosen) { game.play(:set_plan(chosen)) }
  game
}

pub fn bench_of(game: Game) -> Bench { game.bench else panic("there's nothing on the bench") }

pub fn forecast_of(game: Game) -> Forecast? { whole_plan(first_piece(game)) }

// Waits until this round has begun.
pub fn wait_for_round(edit game: Game, round: Int) {
  while bench_of(game).rounds_begun() != round { game.pass_time(10) }
}

pub fn wait_for_close(edit game: Game, round: Int) {
  while bench_of(game).piece.round_count() < round { game.pass_time(1) }
}

// Plays for a second as a keen beginner would: yarn first, then the dearest thing in the shop, and
// two taps.
pub fn play_a_second(edit game: Game) {
  bench = copy (game.bench else return)
  if bench.stage is :between(_) and bench.shortfall() > 0 {
    game.play(:buy_whats_short)
  } else {
    var items: List<Item> = [:next_hook, :next_fiber, :otter]
    for helper in Helper.all { items.push(:helper(helper)) }
    for item in items.sorted_by(item => -(bench.kit.price(item) else 0)) { game.play(:buy(item)) }
  }

  for _ in 0..2 { game.play(:tap) }
  game.pass_time(1000)
}
