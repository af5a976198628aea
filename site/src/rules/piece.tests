import ./samples { edges_of }

expect edges_of(:brain, 4) == [6, 12, 24, 48, 96]
expect edges_of(:cauliflower, 5) == [6, 9, 13, 20, 30, 45]
expect edges_of(:trumpet, 6) == [6, 6, 7, 8, 9, 10, 11]
expect Piece.grown(:lettuce, 3).total_stitches == 6 + 8 + 10 + 14

test "a piece has the rounds that someone would get by counting stitch by stitch" {
  pattern = each(Pattern.all)
  var piece = Piece(pattern), edge = 6, counted = 0
  while edge < 20_000 {
    var made = 0, increases = 0
    for _ in 0..edge {
      made += 1
      counted += 1
      if counted == pattern.spacing {
        made += 1
        increases += 1
        counted = 0
      }
    }

    expect piece.next_round() == Round { stitches: made, increases }
    piece.grow()
    edge = made
    expect piece.edge() == edge
  }
}

expect [6, 124, 125, 215, 216, 1_000_000].map(total => pearls_for(total)) == [0, 0, 1, 1, 2, 96]
expect pearls_for(stitches_for_a_pearl - 1) == 0 and pearls_for(stitches_for_a_pearl) == 1
