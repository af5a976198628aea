// Keeps a picture of the piece that's being worked on, and repaints it no more often than it must.
import browser
import ./fabric { Fabric }
import ./folds { Folds }
import ./marks { Angle, marks_for, working_point }
import ./sea { Frame, ease }
import ./subject { Subject }
import ./yarn { Swatch, blank_canvas, cell_for, pen_of }

// A piece with many stitches is repainted less often, so that it leaves time for the rest of the
// page.
const marks_per_second = 110_000.0

// `scale` is in CSS pixels to a stitch, and `ratio` is the screen's pixels to each of those.
data Pose { angle: Angle, scale: F64, drop: F64, ratio: F64 }

pub type Easel {
  canvas: HTMLCanvasElement,
  subject: Subject,
  fabric: Fabric,
  swatch: Swatch,
  pose: Pose,
  painted: (Subject, Pose)? = none,
  // These follow the fabric's size and middle, so that the view doesn't jump as a round is added.
  radius: F64,
  middle_height: F64,
  seconds_to_wait: F64 = 0.0,
}

pub fn Easel.new(subject: Subject, folds: Folds) -> Easel {
  fabric = Fabric(subject.pattern, subject.edges, folds)
  Easel {
    canvas: blank_canvas(1, 1),
    subject,
    radius: fabric.radius,
    middle_height: fabric.middle.y,
    fabric,
    swatch: Swatch(subject.colorway, cell_for(0.0)),
    pose: Pose { angle: Angle {}, scale: 1.0, drop: 0.0, ratio: 1.0 },
  }
}

pub fn Easel.show(edit self, subject: Subject, folds: Folds) {
  if subject.edges != @subject.edges or subject.pattern != @subject.pattern {
    @fabric = Fabric(subject.pattern, subject.edges, folds)
    @seconds_to_wait = 0.0

    // Easing in from a much smaller piece would begin with this one far too large for the screen.
    @radius = max(@radius, 0.8 * @fabric.radius)
  }

  @subject = subject
}

// Where the middle of the piece goes.
pub fn center(frame: Frame) -> (F64, F64) { (frame.width / 2.0, frame.height * 0.52) }

// The radius that the largest piece would have on the screen.
pub fn room(frame: Frame) -> F64 { min(0.48 * frame.width, 0.47 * frame.height) }

pub fn Easel.update(edit self, frame: Frame, seconds: F64, angle: Angle, ratio: F64) {
  ease(edit @radius, @fabric.radius, seconds)
  ease(edit @middle_height, @fabric.middle.y, seconds)
  @seconds_to_wait -= seconds
  if @seconds_to_wait > 0.0 { return }

  // The view draws back more slowly than the piece grows, so it can be seen to get larger.
  scale = (room(frame) / (@radius + 1.2)).round_to(2)

  // A young piece is a shallow bowl, whose stitches show best from above.
  tilt = (angle.tilt + min(1.4 / @radius, 0.8) * (1.5 - angle.tilt)).round_to(3)
  drop = ((@middle_height - @fabric.middle.y) * tilt.cos() * scale).round()
  @pose = Pose { angle: Angle { ..angle, tilt }, scale, drop, ratio }
  if @painted == (@subject, @pose) { return }

  // A slow device gets fewer repaints still.
  began = Clock.monotonic()
  @repaint()
  @seconds_to_wait = max(@seconds_to_wait, 3.0 * F64((Clock.monotonic() - began).ms()) / 1000.0)
}

fn Easel.repaint(edit self) {
  scale = @pose.scale * @pose.ratio
  if @swatch.colorway != @subject.colorway or @swatch.cell != cell_for(scale) {
    @swatch = Swatch(@subject.colorway, cell_for(scale))
  }

  // Setting a canvas's size also wipes it.
  half = ((@fabric.radius + 2.5) * scale).to_int_clamped(1, 4000)
  @canvas.width = 2 * half
  @canvas.height = 2 * half
  marks = marks_for(@fabric, @subject.progress, @pose.angle)
  @swatch.paint(pen_of(@canvas), marks, F64(half), F64(half), scale)
  @painted = (@subject, @pose)
  @seconds_to_wait = F64(marks.size) / marks_per_second
}

pub fn Easel.draw(self, pen: CanvasRenderingContext2D, frame: Frame) {
  (x, y) = center(frame)
  size = F64(@canvas.width) / @pose.ratio
  pen.draw_image(
    @canvas,
    (x - size / 2.0).round(),
    (y + @pose.drop - size / 2.0).round(),
    size,
    size,
  )
}

// Where the work has got to, in CSS pixels from the middle of the piece.
pub fn Easel.working_point(self) -> (F64, F64) {
  progress = @subject.progress
  along = if progress.row < 1.0 { progress.row } else { progress.edging }
  (x, y) = working_point(@fabric, along, @pose.angle)
  (x * @pose.scale, y * @pose.scale + @pose.drop)
}
