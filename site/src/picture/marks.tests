import ./folds { Folds }

// A ring of 6 and a round of 8, whose stitches are all short enough to be one mark each.
fn marks_of(progress: Progress) -> List<Mark> {
  marks_for(Fabric(:lettuce, [6, 8], Folds()), progress, Angle {})
}

fn is_chain(mark: Mark) -> Bool { mark.tone == tone_count - 1 }

test "only the stitches that have been made are drawn, and the chain follows the edge" {
  (row, stitches, chain) = each((0.0, 6, 6), (0.5, 6 + 4, 4 + 3), (1.0, 6 + 8, 8))
  marks = marks_of(Progress { row })
  expect marks.count(is_chain) == chain and marks.size == stitches + chain
}

test "the edging covers the chain as far as it has got" {
  marks = marks_of(Progress { edging: 0.25 })
  expect marks.count(mark => mark.tone == edging_tone) == 2 and marks.count(is_chain) == 6
}

test "from any angle, the far marks come first and none is edge on" {
  fabric = Fabric(:brain, [6, 12, 24, 48], Folds())
  for step in 0..200 {
    marks = marks_for(fabric, Progress {}, Angle { turn: F64(step), tilt: F64(step) / 130.0 })
    for i, mark in marks {
      expect (mark.side_x * mark.top_y - mark.side_y * mark.top_x).abs() > 0.01
      if i > 0 { expect marks[i - 1].nearness <= mark.nearness }
    }
  }
}
