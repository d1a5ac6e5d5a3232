// Small helpers for the canvas.
import browser
import math { tau }
import ../scene
import ../scene { Point }
import ./contour
import ./contour { Contour }

pub type Pen = CanvasRenderingContext2D

pub data Color { r: F64, g: F64, b: F64 }
pub Color is vector

pub fn rgb(r: F64, g: F64, b: F64) -> Color { Color { r, g, b } }

pub fn Color.toward(self, other: Color, share: F64) -> Color {
  self + (other - self) * share.clamp(0.0, 1.0)
}

pub fn Color.css(self, alpha: F64 = 1.0) -> Text {
  "rgb({@r.round()} {@g.round()} {@b.round()} / {alpha.to_fixed(3)})"
}

// Wipes the canvas, and sets the pen to draw in the scene's millimeters.
pub fn begin_scene(pen: Pen) {
  scale = F64(pen.canvas.width) / scene.width
  pen.set_transform(scale, 0, 0, scale, -scene.left * scale, -scene.top * scale)
  pen.clear_rect(scene.left, scene.top, scene.width, scene.height)
  pen.line_cap = :round
  pen.line_join = :round
}

// Adds a line through the points to the current path.
pub fn add_line(pen: Pen, points: [Point]) {
  for i, point in points {
    if i == 0 { pen.move_to(point.x, point.y) } else { pen.line_to(point.x, point.y) }
  }
}

pub fn stroke(pen: Pen, color: Str, width: F64) {
  pen.stroke_style = color
  pen.line_width = width
  pen.stroke()
}

pub fn stroke_line(pen: Pen, points: [Point], color: Str, width: F64) {
  pen.begin_path()
  add_line(pen, points)
  stroke(pen, color, width)
}

pub fn fill(pen: Pen, color: Str) {
  pen.fill_style = color
  pen.fill()
}

pub fn fill_oval(pen: Pen, center: Point, across: F64, down: F64, color: Str) {
  pen.begin_path()
  pen.ellipse(center.x, center.y, across, down, 0, 0, tau)
  fill(pen, color)
}

// Makes the current path the silhouette of a contour.
pub fn trace_contour(pen: Pen, shape: Contour) {
  pen.begin_path()
  for i, radius in shape.radii { pen.line_to(contour.start + F64(i), -radius) }
  for i, radius in reverse shape.radii { pen.line_to(contour.start + F64(i), radius) }
  pen.close_path()
}

// Points from one end of a curve to the other. `at` is given a number from 0 to 1.
pub fn curve(steps: Int, at: fn(F64) -> Point) -> List<Point> {
  List.filled_by(steps + 1, step => at(F64(step) / F64(steps)))
}
