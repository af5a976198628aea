// The canvas, with the loop that paints it and the gestures that turn the piece.
import browser
import extra/gestures
import ../picture/marks { Angle }
import ../picture/scene { Outlook, Scene }
import ../picture/sea { Frame }
import ../picture/subject
import ../picture/yarn { pen_of }
import ../session
import ./painting { Painting }
import ./patterns
import ./side

// An idle game is left open for hours, and nothing in it needs more than about 30 frames a second.
const shortest_frame_ms = 28.0

const turn_per_second = 0.1
const turn_per_pixel = 0.008

// An arrow key counts as a drag of a tenth of this many pixels.
const key_frame = 250.0

var angle = Angle { tilt: 0.5 }
var pointers = gestures.Pointers.new()
var was_reset = false

live shown = match session.game.bench {
  some(bench) => subject.on_bench(bench, session.game.colorway)
  none => subject.sample(patterns.chosen, session.game.colorway)
}

live shows_reef = side.panel == :reef and not session.game.reef.corals.is_empty()

live description = match session.game.bench {
  _ if @shows_reef => "A reef of {session.game.reef.corals.size.with_noun("coral")}"
  some(bench) =>
    "{bench.piece.pattern.title} with {bench.piece.edge().with_commas()} stitches around its edge"
  none => "A sample of {patterns.chosen.title.lower_ascii()}"
}

fn turn(motion: gestures.Motion) {
  @angle.turn += motion.dx * turn_per_pixel
  @angle.tilt = (@angle.tilt + motion.dy * turn_per_pixel).clamp(-0.3, 1.5)
}

// gestures.key pans against the arrow, and zooms. The piece follows the arrow, and has no zoom.
fn turn_by_key(event: KeyEvent) {
  motion = gestures.key(event, key_frame, key_frame) else return
  if motion.scale != 1.0 { return }
  event.prevent_default()
  turn(gestures.Motion { ..motion, dx: -motion.dx, dy: -motion.dy })
}

fn animate(canvas: HTMLCanvasElement) {
  canvas.on_contextrestored(_ => @was_reset = true)
  var last_frame = await Window.next_frame(), clock = 0.0
  var scene = Scene(@shown)
  loop {
    now = await Window.next_frame()
    if now - last_frame < shortest_frame_ms { continue }
    seconds = min(now - last_frame, 1000.0) / 1000.0
    last_frame = now
    if not Window.matches_media("(prefers-reduced-motion: reduce)") {
      clock += seconds
      if @pointers.count() == 0 { @angle.turn += turn_per_second * seconds }
    }

    // When the browser resets its graphics, it wipes all the canvases that the scene has kept.
    if @was_reset {
      scene = Scene(@shown)
      @was_reset = false
    }

    frame = Frame {
      width: F64(canvas.client_width),
      height: F64(canvas.client_height),
      seconds: clock,
    }

    pixel_ratio = min(window.device_pixel_ratio, 2.0)
    scene.update(
      frame,
      session.game,
      @shown,
      Outlook { angle: @angle, shows_reef: @shows_reef, pixel_ratio },
      seconds,
    )
    scene.draw(fitted_pen(canvas, frame, pixel_ratio), frame, session.game)
  }
}

// Gives the canvas a pixel for each of the screen's, and a pen that measures in CSS pixels.
fn fitted_pen(canvas: HTMLCanvasElement, frame: Frame, ratio: F64) -> CanvasRenderingContext2D {
  width = (frame.width * ratio).to_int_clamped(1)
  height = (frame.height * ratio).to_int_clamped(1)
  if canvas.width != width { canvas.width = width }
  if canvas.height != height { canvas.height = height }
  pen = pen_of(canvas)
  pen.set_transform(ratio, 0, 0, ratio, 0, 0)
  pen
}

pub view Tank() {
  <canvas
    role="img"
    aria-label={@description}
    tabindex="0"
    on.mount={if Painting.is_on() { await animate(element) }}
    on.pointerdown={if event.button == 0 { @pointers.press(event) }}
    on.pointermove={if @pointers.move(event) is some(motion) { turn(motion) }}
    on.pointerup={if @pointers.lift(event) and not @shows_reef { session.play(:tap) }}
    on.pointercancel={@pointers.cancel(event)}
    on.keydown={turn_by_key(event)}
  ></canvas>
}
