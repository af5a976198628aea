// The whole game: the reef, which lasts, and the bench, which starts over with each piece.
import json { Json }
import ./amounts { earns, gear_of }
import ./bench { Bench }
import ./colorway { Colorway }
import ./harms {
  begins_only_with_yarn, earns_only_by_closing, keeps_closed_rounds, keeps_its_work,
  stitches_on_offer,
}
import ./kit { Item }
import ./pattern { Pattern }
import ./plan { Plan }
import ./reef { Coral, Reef }
import ./rulebook { Tally, cast_on, is_within_limits, tally }
import ./world { finds_on, gear_beside, world_of }
import ./world_leaps

// Everything that a player can do. A move that isn't possible at the time does nothing. Unraveling
// waits for a yes, so it gives the number of the piece that was asked about.
pub type Move =
  | cast_on(Pattern)
  | dye(Colorway)
  | tap
  | buy(Item)
  | buy_yarn(meters: Int)
  | buy_whats_short
  | finish
  | unravel_and_finish(piece: Int, round: Int)
  | keep_growing
  | unravel_and_keep_growing(piece: Int)
  | set_plan(Plan)
  | drop_plan

// There's no bench while the player is choosing the next pattern.
pub type Game {
  pub readonly reef: Reef = Reef {},
  pub readonly bench: Bench? = none,
  pub readonly colorway: Colorway = :coral,
}
  // A finished piece is never left lying on the bench.
  claim if @bench is some(bench) { bench.stage is not :finished }
  // These hold for every way of changing a game, including any that's added later.
  claim every pub method { is_kept(old self, self) }
  claim every pub method { keeps_the_piece(old self, self) }

pub Game is Json

pub fn Game.new() -> Game { Game {} }

// A game in which a plan has just cast on a piece beside this reef.
pub fn Game.under_plan(take reef: Reef, pattern: Pattern, plan: Plan) -> Game {
  Game { bench: Bench(pattern, reef.starting_kit(), plan: plan), reef }
}

// The place on the reef that the piece on the bench will take, counting from 1.
pub fn Game.piece_number(self) -> Int { @reef.corals.size + 1 }

pub fn Game.rounds_closed(self) -> Int? { @bench?.piece.round_count() }

fn Game.allows(self, plan: Plan) -> Bool {
  @bench is some(bench) and plan.refusal(bench, @reef) is none
}

pub fn Game.play(edit self, move: Move) {
  // A new piece gets the reef's bonuses, and nothing from the piece before it.
  claim if old @bench is none {
    if move is :cast_on(pattern) {
      @bench is some(bench)
        and identical(tally(bench), cast_on(pattern, gear_beside(finds_on(old @reef)), none))
    } else {
      @bench is none
    }
  }

  // A move has just the effect that the rulebook gives it.
  claim if old @bench is some(earlier) and move is not :buy(_) | :dye(_) {
    comes_to(played(tally(earlier), old @reef, move), old self, self)
  }

  claim if move is :dye(colorway) { identical(self, Game { ..old self, colorway }) }

  // No move begins a round on yarn that wasn't on hand or paid for.
  claim if old @bench is some(earlier) and @bench is some(later) {
    begins_only_with_yarn(earlier, later)
  }

  // The work on a round is lost only by a move that gives up that very round.
  claim if old @bench is some(earlier) and @bench is some(later) {
    keeps_its_work(earlier, later) or gives_up_the_round(move, old @reef.corals.size + 1, earlier)
  }

  // A yes that comes after its piece has gone to the reef changes nothing.
  claim if move is :unravel_and_finish(piece, _) | :unravel_and_keep_growing(piece)
      and piece <= old @reef.corals.size {
    identical(self, old self)
  }

  // A purchase that you can pay for costs its price and delivers its item. Any other does nothing.
  claim if move is :buy(item) and old @bench is some(earlier) {
    if earlier.kit.price(item) is some(price) and price <= earlier.buttons {
      comes_to(
        Tally {
          ..tally(earlier),
          kit: gear_of(earlier.kit).with_another(item),
          buttons: earlier.buttons - price,
        },
        old self,
        self,
      )
    } else {
      identical(self, old self)
    }
  }

  match move {
    :cast_on(pattern) => if @bench is none { @bench = Bench(pattern, @reef.starting_kit()) }
    :dye(colorway) => @colorway = colorway
    :tap => @use_bench(bench => bench.tap())
    :buy(item) => @use_bench(bench => { _ = bench.buy(item) })
    :buy_yarn(meters) => @use_bench(bench => { _ = bench.buy_yarn(meters) })
    :buy_whats_short => @use_bench(bench => bench.buy_whats_short())
    :finish => @use_bench(bench => bench.finish())
    :unravel_and_finish(piece, round) => if piece == @piece_number() {
      @use_bench(bench => bench.unravel_and_finish(round))
    }
    :keep_growing => @use_bench(bench => bench.keep_growing())
    :unravel_and_keep_growing(piece) => if piece == @piece_number() {
      @use_bench(bench => bench.unravel_and_keep_growing())
    }
    :set_plan(plan) => if @allows(plan) { @use_bench(bench => bench.set_plan(plan)) }
    :drop_plan => @use_bench(bench => bench.drop_plan())
  }
}

pub fn Game.pass_time(edit self, ms: Int) {
  require ms >= 0
  claim has_waited(old self, self, ms)

  var left = ms
  while left > 0 and @bench is not none {
    invariant left >= 0 and identical(world_of(self).after(left), world_of(old self).after(ms))
    invariant @reef.corals.size + pieces_left(self) == old @reef.corals.size + pieces_left(old self)
    invariant identical(self, old self) or left == 0 or @reef.corals.size > old @reef.corals.size
    decreases left

    left -= @work_on_the_piece(left)
  }

  proof if @bench is none { world_leaps.empty_stays(world_of(self), left) }
}

// Goes as far as the reef, or for `ms` at most, and returns how long that was.
fn Game.work_on_the_piece(edit self, ms: Int) -> Int {
  require ms > 0 and @bench is not none
  claim 0 < result <= ms and (result == ms or @reef.corals.size > old @reef.corals.size)
  claim identical(world_of(self).after(ms - result), world_of(old self).after(ms))
  claim is_kept(old self, self) and keeps_the_piece(old self, self)
  claim @reef.corals.size + pieces_left(self) == old @reef.corals.size + pieces_left(old self)

  proof if @bench is some(bench) {
    world_leaps.leap_over_a_piece(world_of(self), tally(bench), ms)
  }

  var used = 0
  @use_bench(bench => {
    began = bench.elapsed_ms
    bench.pass_time(ms)
    used = bench.elapsed_ms - began
  })

  proof world_leaps.time_adds_up(world_of(old self), used, ms - used)
  used
}

// Changes the bench, and moves its piece to the reef if that finished it. A plan then casts on
// the next.
fn Game.use_bench(edit self, change: fn(edit Bench)) {
  var bench = @bench.take() else return
  change(edit bench)
  if bench.stage is :finished {
    @reef.corals.push(coral_from(bench, @colorway))
    @colorway = @colorway.next()
    if bench.plan?.rest() is some(rest) {
      @bench = Bench(bench.piece.pattern, @reef.starting_kit(), plan: rest)
    }
  } else {
    @bench = bench
  }
}

pub fn coral_from(bench: Bench, colorway: Colorway) -> Coral {
  proved require bench.stage is :finished

  Coral {
    pattern: bench.piece.pattern,
    colorway,
    round_count: bench.piece.round_count(),
    stitches: bench.piece.total_stitches,
    pearls: bench.piece.pearls(),
    elapsed_ms: bench.elapsed_ms,
  }
}

// What a move other than a purchase does to the bench beside this reef.
spec fn played(earlier: Tally, reef: Reef, move: Move) -> Tally {
  (number, pearls) = (reef.corals.size + 1, reef.corals.sum(coral => coral.pearls))
  match move {
    :tap => earlier.tap()
    :buy_yarn(meters) => earlier.buy_yarn(meters)
    :buy_whats_short => earlier.buy_whats_short()
    :finish => earlier.finish()
    :unravel_and_finish(piece, round) if piece == number => earlier.unravel_and_finish(round)
    :keep_growing => earlier.keep_growing()
    :unravel_and_keep_growing(piece) if piece == number => earlier.unravel_and_keep_growing()
    :unravel_and_finish(_, _) | :unravel_and_keep_growing(_) => earlier
    :set_plan(plan) => if is_within_limits(plan, earlier, pearls) {
      earlier.set_plan(plan)
    } else {
      earlier
    }
    :drop_plan => Tally { ..earlier, plan: none }
    :cast_on(_) | :dye(_) | :buy(_) => earlier
  }
}

// The bench has come to `outcome`, and nothing else has changed but by its piece joining the reef.
spec fn comes_to(outcome: Tally, earlier: Game, later: Game) -> Bool {
  identical(world_of(later), world_of(earlier).with_bench(outcome))
}

// Every one of these milliseconds has had its effect, and nothing else has.
pub spec fn has_waited(earlier: Game, later: Game, ms: Int) -> Bool {
  identical(world_of(later), world_of(earlier).after(ms))
    and (earlier.bench is not none or identical(later, earlier))
}

// A piece keeps its closed rounds, earns only by closing another, and leaves the bench only for the
// reef. If the player had chosen to finish it, it gets the pearls that were on offer.
spec fn keeps_the_piece(earlier: Game, later: Game) -> Bool {
  before = earlier.bench else return later.reef == earlier.reef
  if later.reef.corals.size <= earlier.reef.corals.size {
    return later.bench is some(after)
      and keeps_closed_rounds(before, after)
      and earns_only_by_closing(before, after)
      and later.reef == earlier.reef
  }

  not before.is_finishing
    or earns(stitches_on_offer(before), later.reef.corals[earlier.reef.corals.size].pearls)
}

spec fn gives_up_the_round(move: Move, piece: Int, bench: Bench) -> Bool {
  :working(underway) = bench.stage else return false
  match underway.quote.kind {
    :ruffle => move == :unravel_and_finish(piece, underway.quote.number)
    :edging => move == :unravel_and_keep_growing(piece)
  }
}

// The reef is permanent. It has all the corals that it had, and no more new ones than were planned.
spec fn is_kept(earlier: Game, later: Game) -> Bool {
  kept = earlier.reef.corals
  kept.size <= later.reef.corals.size <= kept.size + pieces_left(earlier)
    and later.reef.corals[..kept.size] == kept
}

spec fn pieces_left(game: Game) -> Int {
  bench = game.bench else return 0
  if bench.plan is some(plan) { plan.pieces } else { 1 }
}
