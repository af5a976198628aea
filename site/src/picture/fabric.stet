// Where each stitch of a piece lies in space. A stitch is about 1 wide and 1 tall.
//
// A small piece is laid out stitch for stitch. A large one has far more stitches than a screen has
// pixels, so it's laid out as if in thicker yarn, with fewer rows and looser folds.
import ../rules/pattern { Pattern }
import ./folds { Folds }
import ./point { Point }

const most_stitches = 8000.0
const row_height = 0.9

// What sets one kind of coral apart from another, once it's large. `tightest` is the longest loop
// that it folds into, `climb` is the share of each row that goes into its stem, and `lumps` is how
// far it bulges from a ball.
data Habit { tightest: F64, climb: F64, lumps: F64 }

table habit_of(pattern: Pattern) -> Habit {
  :brain       => Habit { tightest: 80.0, climb: 0.0, lumps: 0.03 }
  :cauliflower => Habit { tightest: 72.0, climb: 0.05, lumps: 0.12 }
  :lettuce     => Habit { tightest: 48.0, climb: 0.0, lumps: 0.1 }
  :carnation   => Habit { tightest: 50.0, climb: 0.5, lumps: 0.07 }
  :trumpet     => Habit { tightest: 27.0, climb: 0.55, lumps: 0.08 }
}

// The axes reach from a stitch's middle to its side and to its top. `along` is how far around its
// row it is, from 0 to 1.
pub data Stitch { middle: Point, side: Point, top: Point, along: F64 }

// `ripeness` runs from 0 at the heart to 1 at the edge, and `depth` is how far down among the folds
// the row is buried.
pub data Row { stitches: List<Stitch>, ripeness: F64, depth: F64 }

// The whole fabric fits in a ball with this middle and radius.
pub data Fabric { rows: List<Row>, middle: Point, radius: F64 }

// A round lies on a sphere that's `height` above the heart, and is `length` radiuses long.
data Hoop { height: F64 = 0.0, radius: F64 = 0.0, length: F64 = 0.0, lumps: F64 = 0.0 }
Hoop is vector

// This is what the ring is worked around.
const hole = Hoop { radius: 0.15 }

// `edges` has the stitches in each round, starting with the ring.
pub fn Fabric.new(pattern: Pattern, edges: [Int], folds: Folds) -> Fabric {
  require edges.size > 0

  hoops = thinned(hoops_for(edges, habit_of(pattern)))
  outer = hoops[hoops.size - 1]
  gauge = F64(edges.size) / F64(hoops.size)
  crowding = (outer.length / 30.0).clamp(0.25, 1.0)
  rows = List.filled_by(hoops.size, i => Row {
    stitches: stitches_between(if i == 0 { hole } else { hoops[i - 1] }, hoops[i], gauge, folds),
    ripeness: F64(i + 1) / F64(max(hoops.size, 6)),
    depth: crowding * (1.0 - hoops[i].radius / outer.radius),
  })

  (middle, radius) = bounds(rows)
  Fabric { rows, middle, radius }
}

// Each round stands a row's height from the last. If it has too few stitches to reach that much
// further out, it goes up instead, which is how a gentle pattern gets its stem.
fn hoops_for(edges: [Int], habit: Habit) -> List<Hoop> {
  var hoops = List<Hoop>(), last = Hoop {}
  for edge in edges {
    radius = min(last.radius + row_height * (1.0 - habit.climb), F64(edge) / folds.shortest)
    height = last.height + row_height - (radius - last.radius)

    // Folds that were any closer would be thinner than the yarn.
    length = min(loosened(F64(edge) / radius, habit.tightest), 5.0 * radius + folds.shortest)
    last = Hoop { height, radius, length, lumps: habit.lumps * min(radius / 8.0, 1.0) }
    hoops.push(last)
  }

  hoops
}

// A longer round is always folded more tightly, but never past `tightest`.
fn loosened(length: F64, tightest: F64) -> F64 {
  true_length = min(24.0, 0.65 * tightest)
  if length <= true_length { return length }
  excess = true_length * (length / true_length).ln()
  room = tightest - true_length
  true_length + room * excess / (room + excess)
}

// Evenly spaced hoops that end with the outermost, and that are few enough to draw in a frame.
fn thinned(hoops: [Hoop]) -> List<Hoop> {
  var total = 0.0
  for hoop in hoops { total += hoop.radius * hoop.length }
  count = (F64(hoops.size) * (most_stitches / total).sqrt()).to_int_clamped(1, hoops.size)
  List.filled_by(count, i => {
    position = F64((i + 1) * hoops.size) / F64(count) - 1.0
    below = position.to_int_clamped(0, hoops.size - 1)
    hoops[below] + (hoops[min(below + 1, hoops.size - 1)] - hoops[below]) * (position - F64(below))
  })
}

fn stitches_between(inner: Hoop, outer: Hoop, gauge: F64, folds: Folds) -> List<Stitch> {
  count = (outer.radius * outer.length / gauge).round().to_int_clamped(6)
  step = 1.0 / F64(count)
  List.filled_by(count, i => {
    start = F64(i) * step
    along = start + step / 2.0
    (foot, head) = (inner.at(along, folds), outer.at(along, folds))
    Stitch {
      middle: foot.toward(head, 0.5),
      side: (outer.at(start + step, folds) - outer.at(start, folds)) * 0.5,
      top: (head - foot) * 0.5,
      along,
    }
  })
}

fn Hoop.at(self, along: F64, folds: Folds) -> Point {
  way = folds.at(@length, along)
  bulge = (6.0 * way.x + 2.0 * way.y).sin() * (7.0 * way.z + 1.0).cos() + 0.5 * (6.0 * way.y).sin()
  way * (@radius * (1.0 + @lumps * bulge)) + Point { y: @height }
}

fn bounds(rows: [Row]) -> (Point, F64) {
  var low = 0.0, high = 0.0, radius = 0.0
  for row in rows {
    for stitch in row.stitches {
      height = stitch.middle.y + stitch.top.y
      (low, high) = (min(low, height), max(high, height))
    }
  }

  middle = Point { y: (low + high) / 2.0 }
  for row in rows {
    for stitch in row.stitches {
      radius = max(radius, (stitch.middle + stitch.top - middle).length())
    }
  }

  (middle, radius + 0.5)
}
