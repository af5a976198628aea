// The reef as it's seen: finished pieces on the sea floor, and visitors swimming over them.
import browser
import math { tau }
import ../rules/piece { Piece }
import ../rules/reef { Coral, Reef, Visitor }
import ./fabric { Fabric }
import ./felt { Place, draw_toy }
import ./folds { Folds }
import ./marks { Angle, marks_for }
import ./sea { Frame, scatter }
import ./subject
import ./toys
import ./yarn { Swatch, blank_canvas, cell_for, pen_of }

// The latest corals hide the rest, so only this many are drawn.
const most_drawn = 40
const portrait_pixels = 440

// `number` is the coral's place in the reef, and `sprouted` runs from 0 to 1 as it appears.
data Portrait { number: Int, coral: Coral, canvas: HTMLCanvasElement, sprouted: F64 = 0.0 }

pub type Garden { portraits: List<Portrait> = [] }

pub fn Garden.new() -> Garden { Garden {} }

// A portrait takes most of a frame to paint, so each frame gets one at most.
pub fn Garden.update(edit self, reef: Reef, folds: Folds, seconds: F64) {
  first = max(reef.corals.size - most_drawn, 0)
  @portraits.retain(it => it.number >= first and reef.corals.get(it.number) == it.coral)
  for edit portrait in @portraits { portrait.sprouted = min(portrait.sprouted + seconds, 1.0) }
  for number in first..reef.corals.size {
    if @portraits.any(it => it.number == number) { continue }
    coral = reef.corals[number]
    return @portraits.push(Portrait { number, coral, canvas: portrait_of(coral, number, folds) })
  }
}

fn portrait_of(coral: Coral, number: Int, folds: Folds) -> HTMLCanvasElement {
  piece = subject.finished(Piece.grown(coral.pattern, coral.round_count), coral.colorway)
  fabric = Fabric(piece.pattern, piece.edges, folds)
  half = F64(portrait_pixels) / 2.0
  scale = half / (fabric.radius + 1.0)
  canvas = blank_canvas(portrait_pixels, portrait_pixels)
  marks = marks_for(fabric, piece.progress, Angle { turn: 2.4 * F64(number), tilt: 0.35 })
  Swatch(coral.colorway, cell_for(scale)).paint(pen_of(canvas), marks, half, half, scale)
  canvas
}

// The bottom of a coral is at (`x`, `y`).
data Plot { x: F64, y: F64, size: F64 }

// From afar, the corals are scattered along the floor behind the work.
fn distant_plot(frame: Frame, number: Int) -> Plot {
  size = min(frame.width, 1.6 * frame.height) * (0.1 + 0.04 * scatter(3 * number))
  x = frame.width * (0.03 + 0.94 * (scatter(number) + 0.2).floor_mod(1.0))
  Plot { x, y: frame.floor() - 14.0 + 44.0 * scatter(7 * number + 1), size }
}

// Close up, they're heaped in a mound. Its rows fill from the front, and each from its middle
// outward.
fn near_plot(frame: Frame, place: Int, count: Int) -> Plot {
  widest = (F64(count) * 1.15 * frame.width / frame.height).sqrt().ceil().to_int_clamped(1, count)
  var row = 0, seat = place, seats = widest
  while seat >= seats {
    seat -= seats
    seats = max(seats - 1, 3)
    row += 1
  }

  spacing = min(0.84 * frame.width / F64(widest), 0.5 * frame.height / F64(count).pow(0.3))
  column = F64((seat + 1) / 2) * (if seat % 2 == 0 { -1.0 } else { 1.0 })
    - (if seats % 2 == 0 { 0.5 } else { 0.0 })
  Plot {
    x: frame.width / 2.0 + spacing * (column + 0.2 * scatter(place) - 0.1),
    y: frame.height - 30.0 - spacing * (0.62 * F64(row) + 0.08 * scatter(5 * place)),
    size: 1.55 * spacing,
  }
}

// `closeness` is 0 when the reef is the background, and 1 when it fills the view.
pub fn Garden.draw(self, pen: CanvasRenderingContext2D, frame: Frame, reef: Reef, closeness: F64) {
  count = min(reef.corals.size, most_drawn)
  most_pearls = reef.corals.map(coral => coral.pearls).max() else return
  pen.save()
  pen.global_alpha = 0.6 + 0.4 * closeness
  for visitor in Visitor.all.reversed() {
    if reef.has(visitor) { draw_visitor(pen, frame, visitor, closeness) }
  }

  pen.global_alpha = closeness
  for place in reverse 0..count { draw_rock(pen, near_plot(frame, place, count), place) }

  // The newest coral has pride of place, in front of the rest.
  pen.global_alpha = 1
  pen.image_smoothing_quality = :medium
  for portrait in @portraits {
    place = reef.corals.size - 1 - portrait.number
    (far, near) = (distant_plot(frame, portrait.number), near_plot(frame, place, count))
    stature = 0.6 + 0.4 * (F64(portrait.coral.pearls) / F64(most_pearls)).sqrt()
    size =
      stature * (1.0 - (1.0 - portrait.sprouted).powi(3)) * blend(far.size, near.size, closeness)
    (x, y) = (blend(far.x, near.x, closeness), blend(far.y, near.y, closeness))
    pen.draw_image(portrait.canvas, x - size / 2.0, y - 0.85 * size, size, size)
  }

  pen.restore()
}

fn draw_rock(pen: CanvasRenderingContext2D, plot: Plot, place: Int) {
  pen.fill_style = if place % 2 == 0 { "#27596b" } else { "#214e61" }
  pen.begin_path()
  pen.ellipse(
    plot.x,
    plot.y + 0.14 * plot.size,
    0.5 * plot.size,
    0.36 * plot.size,
    0.4 * scatter(place) - 0.2,
    0,
    tau,
  )
  pen.fill()
}

fn blend(from: F64, to: F64, share: F64) -> F64 { from + (to - from) * share }

// How large a visitor is and how deep it swims, as shares of the sea's height, and how long it
// takes to cross.
data Swim { size: F64, depth: F64, seconds: F64 }

table swim_of(visitor: Visitor) -> Swim {
  :clownfish => Swim { size: 0.1, depth: 0.42, seconds: 34.0 }
  :jellyfish => Swim { size: 0.13, depth: 0.24, seconds: 110.0 }
  :turtle    => Swim { size: 0.19, depth: 0.33, seconds: 62.0 }
  :manta     => Swim { size: 0.22, depth: 0.2, seconds: 47.0 }
  :whale     => Swim { size: 0.55, depth: 0.24, seconds: 90.0 }
}

fn draw_visitor(pen: CanvasRenderingContext2D, frame: Frame, visitor: Visitor, closeness: F64) {
  swim = swim_of(visitor)
  size = swim.size * frame.height * (0.75 + 0.25 * closeness)
  laps = frame.seconds / swim.seconds + 0.15 + 0.7 * scatter(Int(visitor))
  faces_left = laps.floor_mod(2.0) >= 1.0
  crossed = if faces_left { 1.0 - laps.floor_mod(1.0) } else { laps.floor_mod(1.0) }
  wave = 0.8 * frame.seconds + F64(Int(visitor))
  draw_toy(pen, toys.of_visitor(visitor), Place {
    x: crossed * (frame.width + size) - size / 2.0,
    y: swim.depth * frame.height + 9.0 * wave.sin(),
    size,
    lean: 0.07 * wave.cos(),
    faces_left,
  })
}
