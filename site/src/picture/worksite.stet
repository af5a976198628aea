// What goes on around the piece: the hook and its yarn, the helpers, and the pay for each round.
import browser
import math { tau }
import ../rules/bench { Bench }
import ../rules/colorway { Colorway }
import ../rules/kit { Helper, Hook }
import ../words
import ./easel { center, room }
import ./felt { Place, dot, draw_toy }
import ./sea { Frame, ease, scatter }
import ./toys

const most_drawn_of_a_kind = 4
const payout_seconds = 1.6

table color_of(hook: Hook) -> Str {
  :driftwood => "#b08d6a"
  :bamboo    => "#e3c878"
  :shell     => "#f7d3d9"
  :steel     => "#c3ccd4"
  :sea_glass => "#9be8d2"
  :narwhal   => "#fffbea"
  :trident   => "#ffc93c"
}

data Payout { buttons: Int, age: F64 = 0.0 }

pub type Worksite {
  hook_x: F64 = 0.0,
  hook_y: F64 = 0.0,
  // These ease between 0 and 1, so that the hook and the helpers glide from one job to another.
  stitching: F64 = 0.0,
  combing: F64 = 0.0,
  rounds_closed: Int? = none,
  payouts: List<Payout> = [],
}

pub fn Worksite.new() -> Worksite { Worksite {} }

// `target` is where the work has got to, measured from the middle of the piece.
pub fn Worksite.update(edit self, bench: Bench, target: (F64, F64), seconds: F64) {
  ease(edit @hook_x, target.0, 2.5 * seconds)
  ease(edit @hook_y, target.1, 2.5 * seconds)
  is_stitching = bench.stage is :working(_)
  ease(edit @stitching, if is_stitching { 1.0 } else { 0.0 }, seconds)
  ease(edit @combing, if is_stitching or bench.can_begin() { 0.0 } else { 1.0 }, 0.5 * seconds)

  for edit payout in @payouts { payout.age += seconds / payout_seconds }
  @payouts.retain(payout => payout.age < 1.0)
  if @rounds_closed == bench.piece.round_count() - 1 {
    @payouts.push(Payout { buttons: bench.last_pay })
  }

  @rounds_closed = bench.piece.round_count()
}

pub fn Worksite.draw(self, pen: CanvasRenderingContext2D, frame: Frame, bench: Bench) {
  (middle_x, middle_y) = center(frame)
  (x, y) = (middle_x + @hook_x, middle_y + @hook_y)
  @draw_hook(pen, frame, x, y, bench.kit.hook)
  for kind, helper in Helper.all {
    for nth in 0..min(bench.kit.count(helper), most_drawn_of_a_kind) {
      draw_toy(pen, toys.of_helper(helper), @helper_place(frame, kind, nth))
    }
  }

  if bench.kit.has_otter {
    bob = (1.1 * frame.seconds).sin()
    size = 0.3 * room(frame)
    draw_toy(pen, toys.otter, Place {
      x: 0.07 * frame.width,
      y: frame.floor() - 0.3 * size + 5.0 * bob,
      size,
      lean: 0.08 * bob,
    })
  }

  for payout in @payouts { draw_payout(pen, frame, payout) }
}

// Helpers hover on both sides of the piece, and go down to the sand when they're combing for
// scraps.
fn Worksite.helper_place(self, frame: Frame, kind: Int, nth: Int) -> Place {
  index = kind * most_drawn_of_a_kind + nth
  side = if (kind + nth) % 2 == 0 { 1.0 } else { -1.0 }
  rise = 1.5 * scatter(index / 2) - 0.8 + 0.1 * side
  reach = room(frame) * (1.02 + 0.08 * F64(kind))
  (middle_x, middle_y) = center(frame)
  hover_x = middle_x + side * min(reach * rise.cos(), 0.45 * frame.width)
  hover_y = middle_y + 0.85 * reach * rise.sin() + 5.0 * (1.5 * frame.seconds + F64(index)).sin()
  sand_x = hover_x + 30.0 * (0.7 * frame.seconds + F64(index)).sin()
  Place {
    x: hover_x + (sand_x - hover_x) * @combing,
    y: hover_y + (frame.height - 38.0 - hover_y) * @combing,
    size: room(frame) * (0.17 + 0.02 * F64(kind)),
    lean: 0.14 * @stitching * (7.0 * frame.seconds + F64(index)).sin() - 0.4 * side * @combing,
    faces_left: side > 0.0,
  }
}

// The ball's size shows how much yarn is on hand, against what the next round needs.
pub fn Worksite.draw_yarn(
  self,
  pen: CanvasRenderingContext2D,
  frame: Frame,
  bench: Bench,
  colorway: Colorway,
) {
  (middle_x, middle_y) = center(frame)
  (x, y) = (middle_x + @hook_x, middle_y + @hook_y)
  plenty = min(F64(bench.yarn) / F64(bench.next_quote().yarn()), 3.0)
  radius = room(frame) * (0.05 + 0.06 * plenty.sqrt())
  (ball_x, ball_y) = (0.15 * frame.width, frame.height - 18.0 - radius)
  color = "oklch(0.78 0.14 {colorway.edge_hue})"
  pen.stroke_style = color
  pen.line_width = 2.5
  pen.begin_path()
  pen.move_to(ball_x, ball_y)
  pen.bezier_curve_to(
    ball_x + 120.0,
    ball_y + 20.0,
    x - 140.0,
    y + 110.0 + 12.0 * frame.seconds.sin(),
    x,
    y,
  )
  pen.stroke()

  pen.save()
  dot(pen, ball_x, ball_y, radius, color)
  pen.clip()
  pen.stroke_style = "oklch(0.6 0.15 {colorway.edge_hue})"
  pen.line_width = 1.5
  for strand in 0..9 {
    pen.begin_path()
    pen.arc(ball_x - radius, ball_y + radius, radius * (0.6 + 0.22 * F64(strand)), 0, tau)
    pen.stroke()
  }

  pen.restore()
}

fn Worksite.draw_hook(
  self,
  pen: CanvasRenderingContext2D,
  frame: Frame,
  x: F64,
  y: F64,
  hook: Hook,
) {
  jab = @stitching * (12.0 * frame.seconds).sin()
  scale = room(frame) / 260.0
  pen.save()
  pen.translate(x, y)
  pen.rotate(-0.75 + 0.08 * jab)
  pen.scale(scale, scale)
  pen.translate(5.0 * jab, 0)
  pen.line_cap = :round
  for (color, extra) in [("rgb(5 25 40 / 0.5)", 2.5), (color_of(hook), 0.0)] {
    pen.stroke_style = color
    pen.line_width = 5.0 + extra
    pen.stroke(Path2D("M8 -8 C-6 -10 -8 1 4 1 H70"))
    pen.line_width = 11.0 + extra
    pen.stroke(Path2D("M60 1 H125"))
  }

  pen.restore()
}

// Buttons burst from the piece, and the amount floats up.
fn draw_payout(pen: CanvasRenderingContext2D, frame: Frame, payout: Payout) {
  (x, y) = center(frame)
  spread = room(frame) * (0.55 + 0.6 * payout.age.sqrt())
  count = min(payout.buttons, 16)
  pen.save()
  pen.global_alpha *= min(3.0 * (1.0 - payout.age), 1.0)
  for i in 0..count {
    angle = tau * (F64(i) / F64(count) + scatter(payout.buttons % 100))
    distance = spread * (0.8 + 0.2 * scatter(i))
    draw_button(pen, x + distance * angle.cos(), y + 0.85 * distance * angle.sin())
  }

  pen.font = "bold 30px Georgia, serif"
  pen.text_align = :center
  pen.line_join = :round
  pen.line_width = 6
  pen.stroke_style = "#0a2c47"
  pen.fill_style = "#ffdf94"
  height = y - room(frame) * (0.35 + 0.35 * payout.age)
  pen.stroke_text("+{words.count(payout.buttons)}", x, height)
  pen.fill_text("+{words.count(payout.buttons)}", x, height)
  pen.restore()
}

fn draw_button(pen: CanvasRenderingContext2D, x: F64, y: F64) {
  dot(pen, x, y, 8.5, "#a8701a")
  dot(pen, x, y, 7.0, "#f2b441")
  for across in [-2.2, 2.2] {
    for down in [-2.2, 2.2] { dot(pen, x + across, y + down, 1.2, "#7a4d0c") }
  }
}
