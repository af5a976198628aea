// A game as it stood at some moment. Nothing in it is random, so that settles how it stands at any
// later one, and a page that was closed can catch up exactly.
import json { Json }
import ./bench { Bench }
import ./game { Game, has_waited }
import ./piece { Piece }
import ./plan { rounds_to_fill_the_sea }
import ./reef { Coral, Reef, could_come_from_a_reef }

// These are far beyond what play reaches, and far short of an Int's limit. A piece that fills the
// sea earns some 10,000 pearls, and with the richest reef under 2 * 10^15 buttons.
const most_pearls = 1_000_000_000
const most_buttons = 10_000_000_000_000_000
const most_yarn = 100 * most_buttons
const longest_ms = 1_000_000_000_000_000_000

pub data Save { game: Game, played_until: Moment }
pub Save is Json

// A save that was edited to hold what no game reaches is refused, since its sums could overflow.
pub fn read(text: Str) -> Save? {
  save = try json.try_decode<Save>(text)
  if not save.game.reef.corals.all(could_be_finished) { return none }
  if save.game.bench is some(bench) and not could_be_reached(bench, save.game.reef) { return none }
  save
}

fn could_be_finished(coral: Coral) -> Bool {
  coral.round_count <= rounds_to_fill_the_sea(coral.pattern)
    and coral.pearls <= most_pearls
    and coral.stitches >= 0
    and coral.elapsed_ms >= 0
}

fn could_be_reached(bench: Bench, reef: Reef) -> Bool {
  (pattern, round_count) = (bench.piece.pattern, bench.piece.round_count())
  pay = if bench.stage is :working(underway) { underway.quote.pay } else { 0 }
  could_come_from_a_reef(bench.kit.bonuses)
    and round_count <= rounds_to_fill_the_sea(pattern)
    and bench.piece == Piece.grown(pattern, round_count)
    and (bench.is_finishing or not bench.piece_ahead().fills_the_sea())
    and not (bench.piece.fills_the_sea() and bench.stage.is_working_on(:ruffle))
    and max(bench.buttons, pay) <= most_buttons
    and bench.yarn <= most_yarn
    and bench.elapsed_ms <= longest_ms
    and bench.plan?.refusal(bench, reef) is none
}

// If the clock has been put back, the game carries on from where it was. Each moment is rounded by
// itself, so that parts of a millisecond add up.
pub fn Save.catch_up(edit self, now: Moment) {
  claim has_waited(old @game, @game, max(now.ms() - old @played_until.ms(), 0))
  claim @played_until == now

  @game.pass_time(max(now.ms() - @played_until.ms(), 0))
  @played_until = now
}
