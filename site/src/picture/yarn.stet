// Paints stitches. Each is stamped from a swatch, which has a stitch in every tone and shade.
import browser
import math { tau }
import ../rules/colorway { Colorway }
import ./marks { Mark, edging_tone, shade_count, tone_count }

// A stamp reaches this far past its mark, so that neighboring stitches overlap.
const overlap = 1.5

pub data Swatch { colorway: Colorway, cell: Int, sheet: HTMLCanvasElement }

// A stamp that's shrunk a long way turns to noise, so a swatch is made near the size it's used at.
pub fn cell_for(stitch_pixels: F64) -> Int {
  if stitch_pixels < 11.0 { 20 } else if stitch_pixels < 24.0 { 44 } else { 112 }
}

pub fn Swatch.new(colorway: Colorway, cell: Int) -> Swatch {
  sheet = blank_canvas(cell * shade_count, cell * (tone_count + 1))
  pen = pen_of(sheet)
  half = F64(cell) / 2.0
  for tone in 0..=tone_count {
    for shade in 0..shade_count {
      pen.set_transform(half, 0, 0, half, F64(shade * cell) + half, F64(tone * cell) + half)
      draw_stitch(pen, dye(colorway, tone, shade))
    }
  }

  Swatch { colorway, cell, sheet }
}

pub fn blank_canvas(width: Int, height: Int) -> HTMLCanvasElement {
  canvas = document.create_element("canvas")
  canvas.width = width
  canvas.height = height
  canvas
}

pub fn pen_of(canvas: HTMLCanvasElement) -> CanvasRenderingContext2D {
  canvas.get_context("2d") else panic("this browser can't draw on a canvas")
}

data Dye { lightness: F64, chroma: F64, hue: F64 }

fn dye(colorway: Colorway, tone: Int, shade: Int) -> Dye {
  light = F64(shade) / F64(shade_count - 1)
  if tone == edging_tone {
    return Dye { lightness: 0.6 + 0.33 * light, chroma: 0.1, hue: colorway.edging_hue }
  }

  ripeness = F64(tone) / F64(tone_count - 1)
  hue = colorway.heart_hue + (colorway.edge_hue - colorway.heart_hue) * ripeness * ripeness

  // A yellow has to be lighter than other colors, or it looks brown.
  yellowness = max((hue - 100.0).to_radians().cos(), 0.0).powi(3)

  // The last tone is for the chain along the edge, which is paler so that the folds stand out.
  paleness = if tone == tone_count - 1 { 0.09 } else { 0.0 }
  Dye {
    lightness: 0.28 + light * (0.4 + 0.1 * ripeness + 0.07 * yellowness) + paleness,
    chroma: 0.07 + 0.1 * light - 0.5 * paleness,
    hue,
  }
}

fn Dye.color(self, lighter: F64) -> Text { "oklch({@lightness + lighter} {@chroma} {@hue})" }

// A stitch is two legs of yarn in a V, with the shadow of the fabric behind them.
fn draw_stitch(pen: CanvasRenderingContext2D, yarn: Dye) {
  pen.fill_style = yarn.color(-0.16)
  pen.begin_path()
  pen.round_rect(-0.74, -0.8, 1.48, 1.6, 0.5)
  pen.fill()
  for lean in [-1.0, 1.0] {
    pen.save()
    pen.translate(0.34 * lean, 0)
    pen.rotate(0.32 * lean)
    pen.scale(0.38, 0.92)
    draw_leg(pen, yarn)
    pen.restore()
  }
}

fn draw_leg(pen: CanvasRenderingContext2D, yarn: Dye) {
  sheen = pen.create_radial_gradient(0, -0.2, 0, 0, 0, 1)
  sheen.add_color_stop(0, yarn.color(0.07))
  sheen.add_color_stop(0.65, yarn.color(0.0))
  sheen.add_color_stop(1, yarn.color(-0.12))
  pen.fill_style = sheen
  pen.begin_path()
  pen.arc(0, 0, 1, 0, tau)
  pen.fill()

  // These are the twists of the ply.
  pen.clip()
  pen.stroke_style = yarn.color(-0.07)
  pen.line_width = 0.05
  pen.begin_path()
  for twist in -2..=2 {
    pen.move_to(-1, 0.36 * F64(twist) + 0.25)
    pen.line_to(1, 0.36 * F64(twist) - 0.25)
  }

  pen.stroke()
}

// Paints the marks around (`x`, `y`), at `scale` pixels to a stitch.
pub fn Swatch.paint(
  self,
  pen: CanvasRenderingContext2D,
  marks: [Mark],
  x: F64,
  y: F64,
  scale: F64,
) {
  size = scale * overlap
  pen.save()
  for mark in marks {
    pen.set_transform(
      mark.side_x * size,
      mark.side_y * size,
      -mark.top_x * size,
      -mark.top_y * size,
      x + mark.x * scale,
      y + mark.y * scale,
    )
    pen.draw_image(@sheet, mark.shade * @cell, mark.tone * @cell, @cell, @cell, -1, -1, 2, 2)
  }

  pen.restore()
}
