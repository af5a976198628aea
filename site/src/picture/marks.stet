// Turns a fabric into flat marks, in the order that they have to be painted.
import ./fabric { Fabric, Stitch }
import ./point { Point }

pub const tone_count = 10
pub const shade_count = 10

// The edging's color comes after the tones of the yarn.
pub const edging_tone = tone_count

const light = Point { x: -0.4, y: 0.7, z: 0.6 }

// Which way the piece has been turned and tipped, in radians.
pub data Angle { turn: F64 = 0.0, tilt: F64 = 0.6 }

// How much of the outermost row has been made, and of the edging on it, each from 0 to 1.
pub data Progress { row: F64 = 1.0, edging: F64 = 0.0 }

// A mark is a stitch's picture, which is stretched so that its side and its top are at these
// offsets from its middle. y points down here, as it does on a canvas.
pub data Mark {
  x: F64,
  y: F64,
  nearness: F64,
  side_x: F64,
  side_y: F64,
  top_x: F64,
  top_y: F64,
  tone: Int,
  shade: Int,
}

// A row's stitches are dimmer, by a `glow` under 1, the deeper that it lies among the folds.
type Place = in_a_row(glow: F64) | on_the_edge

// These are the directions in space that point right, up and out of the screen.
data Camera { middle: Point, right: Point, up: Point, out: Point }

fn Camera.new(middle: Point, angle: Angle) -> Camera {
  right = Point { x: angle.turn.cos(), z: angle.turn.sin() }
  out = right.cross(Point { y: 1.0 }) * angle.tilt.cos() + Point { y: angle.tilt.sin() }
  Camera { middle, right, up: out.cross(right), out }
}

fn Camera.see(self, direction: Point) -> Point {
  Point { x: direction.dot(@right), y: direction.dot(@up), z: direction.dot(@out) }
}

pub fn marks_for(fabric: Fabric, progress: Progress, angle: Angle) -> List<Mark> {
  camera = Camera(fabric.middle, angle)
  outermost = fabric.rows.size - 1
  var marks = List<Mark>()
  for index, row in fabric.rows {
    tone = (row.ripeness * F64(tone_count - 2)).to_int_clamped(0, tone_count - 2)
    glow = (1.0 - 1.5 * row.depth).clamp(0.1, 1.0)
    for stitch in row.stitches {
      is_made = index < outermost or stitch.along < progress.row
      if not is_made { break }
      for part in parts_of(stitch) { marks.push(camera.mark(part, tone, :in_a_row(glow))) }
      if index == outermost and stitch.along < progress.edging {
        marks.push(camera.mark(picot_on(stitch), edging_tone, :on_the_edge))
      } else if index == outermost or (index == outermost - 1 and stitch.along >= progress.row) {
        marks.push(camera.mark(chain_on(stitch), tone_count - 1, :on_the_edge))
      }
    }
  }

  marks.sort_by(mark => mark.nearness)
  marks
}

// Where on the screen the work has got to, which is where the hook goes.
pub fn working_point(fabric: Fabric, along: F64, angle: Angle) -> (F64, F64) {
  stitches = fabric.rows[fabric.rows.size - 1].stitches
  stitch = stitches[(along * F64(stitches.size)).to_int_clamped(0, stitches.size - 1)]
  seen = Camera(fabric.middle, angle).see(stitch.middle - stitch.top * 0.4 - fabric.middle)
  (seen.x, -seen.y)
}

// Where the fabric flares quickly its stitches are tall ones, which are drawn as a stack of loops.
fn parts_of(stitch: Stitch) -> List<Stitch> {
  count = (0.8 * stitch.top.length() / stitch.side.length()).round().to_int_clamped(1, 4)
  top = stitch.top / F64(count)
  List.filled_by(count, i => Stitch {
    ..stitch,
    middle: stitch.middle + top * F64(2 * i + 1 - count),
    top,
  })
}

// The tops of the stitches make a chain that runs along the edge.
fn chain_on(stitch: Stitch) -> Stitch {
  top = stitch.side * 1.05
  Stitch {
    ..stitch,
    middle: stitch.middle + stitch.top,
    side: stitch.top.with_length(0.48 * top.length()),
    top,
  }
}

fn picot_on(stitch: Stitch) -> Stitch {
  chain = chain_on(stitch)
  Stitch { ..chain, middle: chain.middle + chain.side * 0.5, side: chain.side * 1.3 }
}

// A stitch is treated as a plump ellipsoid, so that it keeps its thickness when it's seen edge on.
// Its outline is then an ellipse, and the mark's two offsets are the axes of that which lie along
// and across the stitch.
fn Camera.mark(self, stitch: Stitch, tone: Int, place: Place) -> Mark {
  middle = @see(stitch.middle - @middle)
  (side, top) = (@see(stitch.side), @see(stitch.top))
  facing = side.cross(top).with_length(1.0)
  thickness = facing * (0.7 * min(side.length(), top.length()))

  upright = Point { x: top.x, y: top.y + 1e-9 }.with_length(1.0)
  across = Point { x: upright.y, y: -upright.x }
  reach = side * side.dot(across) + thickness * thickness.dot(across)
  width = reach.dot(across).sqrt()
  extent = side.dot(upright).powi(2) + top.dot(upright).powi(2) + thickness.dot(upright).powi(2)
  height = max(extent - (reach.dot(upright) / width).powi(2), 0.0).sqrt()

  // The edge is lit the same whichever way its stitches face, and a tenth more brightly, so that it
  // shows as one unbroken line along the folds.
  outward = middle.with_length(1.0).dot(light)
  brightness = match place {
    :on_the_edge => (0.76 + 0.17 * outward) * 1.1
    :in_a_row(glow) => (0.62 + 0.3 * facing.dot(light) * facing.z.sign() + 0.16 * outward) * glow
  }

  Mark {
    x: middle.x,
    y: -middle.y,
    nearness: middle.z,
    side_x: reach.x / width,
    side_y: -reach.y / width,
    top_x: upright.x * height,
    top_y: -upright.y * height,
    tone,
    shade: (brightness * F64(shade_count)).to_int_clamped(0, shade_count - 1),
  }
}
