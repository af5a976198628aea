// Paints a felt toy on the canvas.
import browser
import math { tau }
import ./toys { Part }

// The toy's middle goes at (`x`, `y`), and it leans by `lean` radians.
pub data Place { x: F64, y: F64, size: F64, lean: F64 = 0.0, faces_left: Bool = false }

pub fn draw_toy(pen: CanvasRenderingContext2D, parts: [Part], place: Place) {
  scale = place.size / 100.0
  pen.save()
  pen.translate(place.x, place.y)
  pen.rotate(place.lean)
  pen.scale(if place.faces_left { -scale } else { scale }, scale)
  pen.translate(-50, -50)
  pen.line_cap = :round
  pen.line_join = :round
  for part in parts { draw_part(pen, part) }
  pen.restore()
}

fn draw_part(pen: CanvasRenderingContext2D, part: Part) {
  match part {
    :felt(path, color) => {
      pen.fill_style = color
      pen.fill(Path2D(path))
    }
    :cord(path, color, width) => stroke(pen, path, color, width)
    :seam(path) => {
      pen.set_line_dash([3.0, 4.0])
      stroke(pen, path, "rgb(255 255 255 / 0.75)", 1.8)
      pen.set_line_dash(List<F64>())
    }
    :eye(x, y) => {
      dot(pen, x, y, 3.6, "#2a1f1a")
      dot(pen, x + 1.1, y - 1.2, 1.1, "white")
    }
  }
}

fn stroke(pen: CanvasRenderingContext2D, path: Str, color: Str, width: F64) {
  pen.stroke_style = color
  pen.line_width = width
  pen.stroke(Path2D(path))
}

pub fn dot(pen: CanvasRenderingContext2D, x: F64, y: F64, radius: F64, color: Str) {
  pen.fill_style = color
  pen.begin_path()
  pen.arc(x, y, radius, 0, tau)
  pen.fill()
}
