// What a round takes and what it pays, which is known before it begins. Yarn is in centimeters.
import json { Json }
import ./amounts { buttons_for, doublings, total_speed, work_for, yarn_for }
import ./kit { Kit, raised }
import ./piece { Piece, Round, ring_stitches }

pub const yarn_per_stitch = 10

// This is what a speed of 1 gets through in the 10,000 milliseconds that it needs for a stitch.
pub const work_per_stitch = 10_000

// Each picot of an edging takes the yarn and the time of three plain stitches.
pub const stitches_per_picot = 3

// An edging is the last round of a piece. It has no increases, and it pays no buttons.
pub type Kind = ruffle | edging
pub Kind is Json

pub data Quote { kind: Kind, number: Int, round: Round, pay: Int }
pub Quote is Json

pub fn Quote.new(kind: Kind, piece: Piece, kit: Kit) -> Quote {
  claim result.kind == kind and result.follows(piece)
  claim if kind == :edging {
    result.pay == 0
  } else {
    result.pay == buttons_for(result.round.stitches, kit.fiber.percent, kit.bonuses.pay)
  }

  number = piece.round_count() + 1
  match kind {
    :ruffle => {
      round = piece.next_round()
      Quote { kind, number, round, pay: pay_for(round.stitches, kit) }
    }
    :edging => Quote { kind, number, round: Round { stitches: piece.edge(), increases: 0 }, pay: 0 }
  }
}

// Whether this is a round that can be worked into the piece's edge.
pub fn Quote.follows(self, piece: Piece) -> Bool {
  increases = if @kind == :ruffle { piece.next_increases() } else { 0 }
  @number == piece.round_count() + 1
    and @pay >= 0
    and @round.increases == increases
    and @round.stitches == piece.edge() + increases
}

fn Quote.plain_stitches(self) -> Int {
  if @kind == :edging { @round.stitches * stitches_per_picot } else { @round.stitches }
}

pub fn Quote.yarn(self) -> Int {
  claim result == yarn_for(@kind, @round.stitches)

  @plain_stitches() * yarn_per_stitch
}

pub fn Quote.work(self) -> Int {
  claim result == work_for(@kind, @round.stitches)

  @plain_stitches() * work_per_stitch
}

// How long the round takes if nobody taps or buys anything meanwhile.
pub fn Quote.ms(self, kit: Kit) -> Int {
  claim result == work_for(@kind, @round.stitches).ceil_div(total_speed(kit))

  @work().ceil_div(kit.speed())
}

// The next ruffle rounds of a piece, or as many of them as the sea has room for.
pub fn rounds_ahead(take piece: Piece, kit: Kit, count: Int) -> List<Quote> {
  var quotes = List<Quote>()
  for _ in 0..count {
    if piece.fills_the_sea() { break }
    quotes.push(Quote(:ruffle, piece, kit))
    piece.grow()
  }

  quotes
}

// A round has a fold for each time that the ring's length has doubled.
pub fn folds(stitches: Int) -> Int {
  claim result == doublings(stitches)

  var count = 0, length = stitches
  while length >= 2 * ring_stitches {
    length /= 2
    count += 1
  }

  count
}

// A stitch earns half a button, and an eighth more for each fold. That's the reason to let a piece
// grow, though between one fold and the next, rounding can leave a stitch earning a little less.
fn pay_for(stitches: Int, kit: Kit) -> Int {
  require stitches >= 0
  claim result >= 0 and result == buttons_for(stitches, kit.fiber.percent, kit.bonuses.pay)

  raised(stitches * (4 + folds(stitches)) * kit.fiber.percent / 100, kit.bonuses.pay) / 8
}
