// The canvas, with the loop that paints it and the gestures that turn the piece.
import browser
import extra/gestures
import ../picture/easel { Easel }
import ../picture/folds { Folds }
import ../picture/marks { Angle }
import ../picture/sea { Frame }
import ../picture/subject
import ../picture/worksite { Worksite }
import ../picture/yarn { pen_of }
import ../session
import ./painting { Painting }

const turn_per_second = 0.1
const turn_per_pixel = 0.008

var angle = Angle { tilt: 0.7 }
var pointers = gestures.Pointers.new()

live shown = match session.game.bench {
  some(bench) => subject.on_bench(bench, session.game.colorway)
  none => subject.sample(session.chosen_pattern, session.game.colorway)
}

live description = match session.game.bench {
  some(bench) =>
    "{bench.piece.pattern.title} with {bench.piece.edge().with_commas()} stitches around its edge"
  none => "A sample of {session.chosen_pattern.title.lower_ascii()}"
}

fn turn(motion: gestures.Motion) {
  @angle.turn += motion.dx * turn_per_pixel
  @angle.tilt = (@angle.tilt + motion.dy * turn_per_pixel).clamp(-0.3, 1.5)
}

fn animate(canvas: HTMLCanvasElement) {
  var last_frame = await Window.next_frame(), clock = 0.0
  folds = Folds()
  var easel = Easel(@shown, folds), worksite = Worksite()
  loop {
    now = await Window.next_frame()
    seconds = min(now - last_frame, 1000.0) / 1000.0
    last_frame = now
    if not Window.matches_media("(prefers-reduced-motion: reduce)") {
      clock += seconds
      if @pointers.count() == 0 { @angle.turn += turn_per_second * seconds }
    }

    frame = Frame {
      width: F64(canvas.client_width),
      height: F64(canvas.client_height),
      seconds: clock,
    }

    ratio = min(window.device_pixel_ratio, 2.0)
    pen = fitted_pen(canvas, frame, ratio)
    easel.show(@shown, folds)
    easel.update(frame, seconds, @angle, ratio)
    sea.draw_water(pen, frame)
    sea.draw_sand(pen, frame)
    if session.game.bench is some(bench) {
      worksite.update(bench, easel.working_point(), seconds)
      worksite.draw_yarn(pen, frame, bench, session.game.colorway)
      easel.draw(pen, frame)
      worksite.draw(pen, frame, bench)
    } else {
      easel.draw(pen, frame)
    }
  }
}

// Gives the canvas a pixel for each of the screen's, and a pen that measures in CSS pixels.
fn fitted_pen(canvas: HTMLCanvasElement, frame: Frame, ratio: F64) -> CanvasRenderingContext2D {
  width = (frame.width * ratio).to_int_clamped(1)
  height = (frame.height * ratio).to_int_clamped(1)
  if canvas.width != width { canvas.width = width }
  if canvas.height != height { canvas.height = height }
  pen = pen_of(canvas)
  pen.set_transform(ratio, 0, 0, ratio, 0, 0)
  pen
}

pub view Tank() {
  <canvas
    role="img"
    aria-label={@description}
    on.mount={if Painting.is_on() { await animate(element) }}
    on.pointerdown={if event.button == 0 { @pointers.press(event) }}
    on.pointermove={if @pointers.move(event) is some(motion) { turn(motion) }}
    on.pointerup={if @pointers.lift(event) { session.play(:tap) }}
    on.pointercancel={@pointers.cancel(event)}
  ></canvas>
}
