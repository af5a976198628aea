// What the player has decided beforehand, for the helpers to carry out.
import json { Json }
import ./bench { Bench }
import ./pattern { Pattern }
import ./piece { Piece }
import ./reef { Reef }

pub const most_pieces = 5
pub type PieceCount = Int where 1 <= it <= most_pieces

// `pieces` counts the one on the bench.
pub data Plan {
  last_round: Int,
  pieces: PieceCount = 1,
  otter_shops: Bool = false,
  works_straight_on: Bool = false,
}

pub Plan is Json

// Why a plan can't be set.
pub type Refusal = earns_no_pearl | overfills_the_sea | needs_the_jellyfish | needs_an_otter

const fewest_rounds: List<Int> =
  Pattern.all.map(it => rounds_until(it, piece => piece.pearls() > 0))

const most_rounds: List<Int> =
  Pattern.all.map(it => rounds_until(it, piece => piece.fills_the_sea()))

fn rounds_until(pattern: Pattern, is_enough: fn(Piece) -> Bool) -> Int {
  var piece = Piece(pattern)
  while not is_enough(piece) { piece.grow() }
  piece.round_count()
}

pub fn rounds_to_earn_a_pearl(pattern: Pattern) -> Int { fewest_rounds[Int(pattern)] }

pub fn rounds_to_fill_the_sea(pattern: Pattern) -> Int { most_rounds[Int(pattern)] }

// This is none if the plan can be set.
pub fn Plan.refusal(self, bench: Bench, reef: Reef) -> Refusal? {
  if @last_round < rounds_to_earn_a_pearl(bench.piece.pattern) { return :earns_no_pearl }
  if @last_round > rounds_to_fill_the_sea(bench.piece.pattern) { return :overfills_the_sea }
  if @pieces > 1 and not reef.has(:jellyfish) { return :needs_the_jellyfish }
  if @otter_shops and not bench.kit.has_otter { return :needs_an_otter }
  none
}

// What's left of the plan once this piece is on the reef.
pub fn Plan.rest(self) -> Plan? {
  if @pieces > 1 { Plan { ..self, pieces: @pieces - 1 } } else { none }
}
