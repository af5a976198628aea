import ../rules/pattern { Pattern }
import ../rules/samples { edges_of }

test "a small piece is laid out stitch for stitch" {
  folds = Folds()
  for pattern in Pattern.all {
    edges = edges_of(pattern, 30).filter(edge => edge <= 100)
    expect Fabric(pattern, edges, folds).rows.map(row => Int(row.stitches.size)) == edges
  }
}

test "a piece of any size is few enough stitches to draw, and fits its ball" {
  folds = Folds()
  for (pattern, round_count) in [
    (Pattern.brain, 0),
    (:brain, 35),
    (:lettuce, 30),
    (:trumpet, 200),
  ] {
    fabric = Fabric(pattern, edges_of(pattern, round_count), folds)
    expect 6 <= fabric.rows.sum(row => row.stitches.size) <= 9000
    for row in fabric.rows {
      expect row.stitches.all(stitch => (stitch.middle - fabric.middle).length() < fabric.radius)
    }
  }
}
