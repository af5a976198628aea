// How a piece grows, a round at a time.
import json { Json }
import ./amounts { cube, earns, pearls_earned }
import ./pattern { Pattern }

pub const ring_stitches = 6
pub const stitches_for_a_pearl = 125

// An edge of this many stitches fills the sea. It takes weeks to get there, but an idle game may be
// left for years, and its sums have to fit in an Int.
pub const widest_edge = 100_000_000_000

// No piece that fits the sea comes near this limit. It's for a save that has been tampered with.
pub type Stitches = Int where 0 <= it <= 100 * widest_edge

// An increase is two stitches worked into one, so it adds one stitch to its round.
pub data Round { stitches: Stitches, increases: Stitches }
pub Round is Json

// `rounds[0]` is the ring that the piece starts from, so round n is `rounds[n]`.
pub type Piece {
  pub readonly pattern: Pattern,
  pub readonly rounds: List<Round>,
  pub readonly total_stitches: Stitches,
}
  claim @rounds.size > 0 and @rounds[0] == Round { stitches: ring_stitches, increases: 0 }
  // Each round has exactly the previous round's stitches plus its increases.
  claim every n in 1..@rounds.size {
    @rounds[n].stitches == @rounds[n - 1].stitches + @rounds[n].increases
  }
  // The edge never shrinks, and no stitch is worked into more than twice.
  claim every n in 1..@rounds.size { 0 <= @rounds[n].increases <= @rounds[n - 1].stitches }
  claim @total_stitches == @rounds.sum(round => round.stitches)
  claim ring_stitches <= @rounds[@rounds.size - 1].stitches <= @total_stitches
  // Of all the stitches that have been worked into, one in every `spacing` got an increase.
  claim @rounds[@rounds.size - 1].stitches - ring_stitches
    == (@total_stitches - @rounds[@rounds.size - 1].stitches) / @pattern.spacing

pub Piece is Json

pub fn Piece.new(pattern: Pattern) -> Piece {
  claim result.pattern == pattern and result.round_count() == 0

  ring = Round { stitches: ring_stitches, increases: 0 }
  Piece { pattern, rounds: [ring], total_stitches: ring_stitches }
}

// The piece that a pattern makes in this many rounds.
pub fn Piece.grown(pattern: Pattern, round_count: Int) -> Piece {
  var piece = Piece(pattern)
  for _ in 0..round_count { piece.grow() }
  piece
}

pub fn Piece.round_count(self) -> Int { @rounds.size - 1 }

// How many stitches there are around the outside.
pub fn Piece.edge(self) -> Int { @rounds[@rounds.size - 1].stitches }

pub fn Piece.fills_the_sea(self) -> Bool { @edge() >= widest_edge }

// The count toward the next increase carries on from one round into the next, as it does in a
// crocheter's head. If it started over, a ring of six would never reach its eighth stitch.
pub fn Piece.next_increases(self) -> Int {
  claim 0 <= result <= @edge()

  // The edge grows by the pattern's proportion, to within one stitch.
  claim (result * @pattern.spacing - @edge()).abs() < @pattern.spacing

  counted = (@total_stitches - @edge()) % @pattern.spacing
  (counted + @edge()) / @pattern.spacing
}

pub fn Piece.next_round(self) -> Round {
  Round { stitches: @edge() + @next_increases(), increases: @next_increases() }
}

pub fn Piece.grow(edit self) {
  claim @rounds == old @rounds + [old @next_round()] and @pattern == old @pattern

  round = @next_round()
  @rounds.push(round)
  @total_stitches += round.stitches
}

pub fn Piece.pearls(self) -> Int { pearls_for(@total_stitches) }

// Twice the pearls take about eight times the stitches, so there's always a time to stop.
pub fn pearls_for(total_stitches: Int) -> Int {
  claim result >= 0 and earns(total_stitches, result) and result == pearls_earned(total_stitches)

  max(cube_root(total_stitches) - 4, 0)
}

// This rounds down. No Int's cube root is as large as 2^21.
fn cube_root(number: Int) -> Int {
  claim if number < 0 {
    result == 0
  } else {
    0 <= result and cube(result) <= number < cube(result + 1)
  }

  var root = 0
  for bit in reverse 0..21 {
    invariant if number < 0 {
      root == 0
    } else {
      0 <= root and cube(root) <= number < cube(root + (1 << bit))
    }

    guess = root + (1 << bit)
    if guess * guess * guess <= number { root = guess }
  }

  root
}
