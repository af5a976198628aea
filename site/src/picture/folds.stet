// How an edge buckles as it outgrows the room that it has.
//
// Every round of a piece is about the same distance from its heart, so it lies on a sphere. This
// grows a loop on a sphere of radius 1, a little at a time, while keeping it smooth and clear of
// itself. The loop has nowhere to go but into folds, just as the real edge does.
import math { tau }
import random
import ./point { Point }

// A loop of this length is a plain circle, like the rim of a bowl.
pub const shortest = 4.4
pub const longest = 80.0

const growth = 1.06
const settling_passes = 36

// The loop at each length on its way, with its points evenly spaced along it.
pub type Folds { loops: List<List<Point>> }

pub fn Folds.new() -> Folds {
  var loops: List<List<Point>> = [circle()], length = shortest
  while length < longest {
    length *= growth
    loops.push(settled(loops[loops.size - 1], length))
  }

  Folds { loops }
}

// Where the stitch that's `along` the way around, from 0 to 1, lies on a loop of this length.
pub fn Folds.at(self, length: F64, along: F64) -> Point {
  stage = (length.clamp(shortest, longest) / shortest).ln() / growth.ln()
  before = stage.to_int_clamped(0, @loops.size - 2)
  sample(@loops[before], along).toward(sample(@loops[before + 1], along), stage - F64(before))
}

fn sample(points: [Point], along: F64) -> Point {
  position = along.floor_mod(1.0) * F64(points.size)
  index = position.to_int_clamped(0, points.size - 1)
  points[index].toward(points[(index + 1) % points.size], position - F64(index))
}

// A perfect circle would never buckle, so this one has a hand's unevenness.
fn circle() -> List<Point> {
  var unevenness = random.new(7)
  radius = shortest / tau
  List.filled_by(48, i => {
    angle = tau * F64(i) / 48.0
    height = (1.0 - radius * radius).sqrt() + 0.03 * (5.0 * angle).sin() + 0.02 * unevenness.float()
    Point { x: radius * angle.cos(), y: height, z: radius * angle.sin() }.with_length(1.0)
  })
}

// A longer loop spreads further down the sphere, but always leaves the underside bare.
fn lowest_height(length: F64) -> F64 { -0.55 + 1.2 * (shortest / length).pow(1.3) }

// The space between neighboring folds, when the loop shares out the sphere that it can reach.
fn fold_gap(length: F64) -> F64 {
  min(0.85 * tau * (1.0 - lowest_height(length)) / length, 0.5)
}

fn settled(shorter: [Point], length: F64) -> List<Point> {
  gap = fold_gap(length)
  count = max(shorter.size, (3.0 * length / gap).to_int_clamped())
  var points = List.filled_by(count, i => sample(shorter, F64(i) / F64(count)))
  link = length / F64(count)
  crowded = close_pairs(points, 1.4 * gap, (1.5 * gap / link).to_int_clamped())
  for _ in 0..settling_passes {
    smooth(edit points)
    for i in 0..count { set_distance(edit points, i, (i + 1) % count, link, 0.5) }
    for (i, j) in crowded {
      if (points[j] - points[i]).length() < gap { set_distance(edit points, i, j, gap, 0.06) }
    }

    keep_on_sphere(edit points, lowest_height(length))
  }

  points
}

// The pairs of points within `reach` of each other, apart from neighbors along the loop.
fn close_pairs(points: [Point], reach: F64, neighbors: Int) -> List<(Int, Int)> {
  by_height = List.filled_by(points.size, i => i).sorted_by(i => points[i].y)
  var pairs = List<(Int, Int)>()
  for place, i in by_height {
    for later in place + 1..by_height.size {
      j = by_height[later]
      if points[j].y - points[i].y > reach { break }
      offset = points[j] - points[i]
      if offset.dot(offset) < reach * reach
          and neighbors < (i - j).abs() < points.size - neighbors {
        pairs.push((i, j))
      }
    }
  }

  pairs
}

// Evens out the bend from each point to the next, which rounds off corners without flattening
// curves.
fn smooth(edit points: List<Point>) {
  count = points.size
  for i in 0..count {
    near = points[(i + 1) % count] + points[(i + count - 1) % count]
    far = points[(i + 2) % count] + points[(i + count - 2) % count]
    points[i] = points[i].toward((near * 4.0 - far) / 6.0, 0.8)
  }
}

// Moves each of two points by `share` of the error in the distance between them.
fn set_distance(edit points: List<Point>, i: Int, j: Int, distance: F64, share: F64) {
  offset = points[j] - points[i]
  correction = (offset - offset.with_length(distance)) * share
  points[i] += correction
  points[j] -= correction
}

fn keep_on_sphere(edit points: List<Point>, lowest: F64) {
  for edit point in points {
    point = Point { ..point, y: max(point.y, lowest) }.with_length(1.0)
  }
}
