// The water, the light and the sea floor, which are cut from felt and sewn on.
import browser
import math { tau }

// The canvas's size in CSS pixels, and the time on the animation's clock.
pub data Frame { width: F64, height: F64, seconds: F64 }

pub fn Frame.floor(self) -> F64 { @height - min(0.13 * @height, 80.0) }

// A number from 0 to 1 for each index, which spreads things out evenly without lining them up.
pub fn scatter(index: Int) -> F64 { (F64(index + 1) * 0.618034).floor_mod(1.0) }

// Eases a value toward its target, most of the way in about half a second.
pub fn ease(edit value: F64, target: F64, seconds: F64) {
  value += (target - value) * (1.0 - (-5.0 * seconds).exp())
}

pub fn draw_water(pen: CanvasRenderingContext2D, frame: Frame) {
  water = pen.create_linear_gradient(0, 0, 0, frame.height)
  water.add_color_stop(0, "#14697c")
  water.add_color_stop(0.55, "#0d4560")
  water.add_color_stop(1, "#0a2c47")
  pen.fill_style = water
  pen.fill_rect(0, 0, frame.width, frame.height)
  draw_sunbeams(pen, frame)
  draw_bank(pen, frame, frame.floor() - 46.0, 2.0, "#0f4258")
  for i in 0..9 { draw_kelp(pen, frame, i) }
  draw_bank(pen, frame, frame.floor() - 8.0, 5.0, "#1d5668")
}

// Deep water dims whatever is behind it.
pub fn draw_haze(pen: CanvasRenderingContext2D, frame: Frame, thickness: F64) {
  haze = pen.create_linear_gradient(0, 0.3 * frame.height, 0, 0.8 * frame.height)
  haze.add_color_stop(0, "rgb(14 66 92 / 0)")
  haze.add_color_stop(1, "rgb(14 66 92 / {(0.42 * thickness).to_fixed(3)})")
  pen.fill_style = haze
  pen.fill_rect(0, 0, frame.width, frame.height)
}

pub fn draw_sand(pen: CanvasRenderingContext2D, frame: Frame) {
  draw_bank(pen, frame, frame.height - 26.0, 0.5, "#cdb48a")
  pen.stroke_style = "rgb(220 245 255 / 0.3)"
  pen.line_width = 1.2
  for i in 0..14 {
    risen = (scatter(i * 5) + frame.seconds * (0.025 + 0.03 * scatter(i * 3))).floor_mod(1.0)
    x = scatter(i) * frame.width + 10.0 * (frame.seconds + F64(i)).sin()
    pen.begin_path()
    pen.arc(x, frame.height * (1.02 - 1.04 * risen), 2.0 + 4.0 * scatter(i * 7), 0, tau)
    pen.stroke()
  }
}

fn draw_sunbeams(pen: CanvasRenderingContext2D, frame: Frame) {
  light = pen.create_linear_gradient(0, 0, 0, frame.height * 0.85)
  light.add_color_stop(0, "rgb(200 255 245 / 0.1)")
  light.add_color_stop(1, "rgb(200 255 245 / 0)")
  pen.fill_style = light
  for i in 0..5 {
    x = frame.width * (0.2 * F64(i) + 0.02 * (0.2 * frame.seconds + 2.0 * F64(i)).sin())
    width = 25.0 + 55.0 * scatter(i)
    pen.begin_path()
    pen.move_to(x, 0)
    pen.line_to(x + width, 0)
    pen.line_to(x + 2.6 * width + 0.3 * frame.height, frame.height)
    pen.line_to(x + 0.3 * frame.height, frame.height)
    pen.fill()
  }
}

fn draw_bank(pen: CanvasRenderingContext2D, frame: Frame, top: F64, phase: F64, color: Str) {
  trace_bank(pen, frame, top, phase)
  pen.line_to(frame.width + 20.0, frame.height)
  pen.line_to(0, frame.height)
  pen.fill_style = color
  pen.fill()
  trace_bank(pen, frame, top + 7.0, phase)
  sew(pen)
}

fn trace_bank(pen: CanvasRenderingContext2D, frame: Frame, top: F64, phase: F64) {
  pen.begin_path()
  for step in 0..=(frame.width / 20.0).ceil().to_int_clamped() {
    x = 20.0 * F64(step)
    pen.line_to(x, top + 8.0 * (x / 130.0 + phase).sin() + 4.0 * (x / 57.0 + 2.0 * phase).sin())
  }
}

fn draw_kelp(pen: CanvasRenderingContext2D, frame: Frame, index: Int) {
  // The kelp keeps to the sides, out of the piece's way.
  inset = 0.17 * scatter(index) * frame.width
  x = if index % 2 == 0 { inset } else { frame.width - inset }
  height = frame.height * (0.2 + 0.3 * scatter(index * 4))
  pen.begin_path()
  for step in 0..=16 {
    share = F64(step) / 16.0
    sway = 14.0 * share * (0.6 * frame.seconds + 6.0 * share + F64(index)).sin()
    pen.line_to(x + sway, frame.floor() + 10.0 - height * share)
  }

  pen.line_cap = :round
  pen.line_join = :round
  pen.line_width = 13
  pen.stroke_style = if index % 3 == 0 { "#17706b" } else { "#125a60" }
  pen.stroke()
  sew(pen)
}

// Goes over the current path in running stitch.
fn sew(pen: CanvasRenderingContext2D) {
  pen.save()
  pen.set_line_dash([6.0, 6.0])
  pen.line_width = 1.5
  pen.stroke_style = "rgb(255 255 255 / 0.2)"
  pen.stroke()
  pen.restore()
}
