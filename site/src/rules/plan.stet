// What the player has decided beforehand, for the helpers to carry out.
import json { Json }
import ./bench { Bench }
import ./pattern { Pattern }
import ./piece { Piece }

pub data Plan { last_round: Int, otter_shops: Bool = false }
pub Plan is Json

// Why a plan can't be set.
pub type Refusal = earns_no_pearl | overfills_the_sea | needs_an_otter

const fewest_rounds: List<Int> =
  Pattern.all.map(it => rounds_until(it, piece => piece.pearls() > 0))

const most_rounds: List<Int> =
  Pattern.all.map(it => rounds_until(it, piece => piece.fills_the_sea()))

fn rounds_until(pattern: Pattern, is_enough: fn(Piece) -> Bool) -> Int {
  var piece = Piece(pattern)
  while not is_enough(piece) { piece.grow() }
  piece.round_count()
}

pub fn rounds_to_earn_a_pearl(pattern: Pattern) -> Int { fewest_rounds[Int(pattern)] }

pub fn rounds_to_fill_the_sea(pattern: Pattern) -> Int { most_rounds[Int(pattern)] }

// This is none if the plan can be set.
pub fn Plan.refusal(self, bench: Bench) -> Refusal? {
  if @last_round < rounds_to_earn_a_pearl(bench.piece.pattern) { return :earns_no_pearl }
  if @last_round > rounds_to_fill_the_sea(bench.piece.pattern) { return :overfills_the_sea }
  if @otter_shops and not bench.kit.has_otter { return :needs_an_otter }
  none
}
