// The knife, and the two halves that it leaves.
import browser
import ../rules/gaps { Gap }
import ../rules/outline { to_mm }
import ../rules/parcel { Parcel }
import ../scene
import ../scene { Point }
import ./brush { Pen, add_line, curve, fill, fill_oval, stroke, stroke_line }
import ./contour
import ./contour { Contour }
import ./inside
import ./leaf

// The halves are drawn a little smaller than the roll, so that both fit the table.
const half_scale = 0.92
const table_middle = scene.top + scene.height / 2.0
const half_offset = 51.0

pub fn paint_knife(pen: Pen, x: F64) {
  if x > contour.start {
    cut = [Point { x: contour.start + 1.0 }, Point { x: min(x, contour.end - 1.0) }]
    stroke_line(pen, cut, "#27300f", 2.6)
    stroke_line(pen, cut, "#e2ebb8", 1.2)
  }

  pen.save()
  pen.translate(x, 0)
  pen.rotate(-0.32)
  stroke_line(
    pen,
    [Point { x: -5.0, y: 24.0 }, Point { x: -5.0, y: 92.0 }],
    "rgb(10 4 0 / 0.25)",
    10.0,
  )
  paint_blade(pen)
  stroke_line(pen, [Point { x: -8.0, y: 62.0 }, Point { x: -8.0, y: 90.0 }], "#2a140b", 10.0)
  stroke(pen, "#4a2515", 6.5)
  for y in [66.0, 76.0, 86.0] { fill_oval(pen, Point { x: -8.0, y }, 1.1, 1.1, "#e0b75a") }
  pen.restore()
}

fn paint_blade(pen: Pen) {
  steel = pen.create_linear_gradient(-13, 0, 5, 0)
  for (place, color) in [(0.0, "#7c858c"), (0.7, "#c9d0d4"), (0.76, "#f7fafb"), (1.0, "#dfe5e8")] {
    steel.add_color_stop(place, color)
  }

  pen.begin_path()
  pen.move_to(0, -1)
  pen.quadratic_curve_to(6, 22, 5, 58)
  pen.line_to(-12, 58)
  pen.quadratic_curve_to(-14, 16, 0, -1)
  pen.fill_style = steel
  pen.fill()
}

// The halves fall apart as `opened` goes from 0 to 1.
pub fn paint_halves(pen: Pen, parcel: Parcel, leaking: [Gap], opened: F64) {
  shape = Contour.of(parcel.outline())
  apart = 1.0 - (1.0 - opened).powi(3)
  scale = 1.0 + (half_scale - 1.0) * apart
  for side in [-1.0, 1.0] {
    pen.save()
    pen.translate(scene.middle, (table_middle + side * half_offset) * apart)
    pen.scale(scale, scale)
    pen.translate(-scene.middle, 0)
    leaf.paint_shadow(pen, shape)
    pen.scale(1, side)
    inside.paint(pen, parcel)
    for gap in leaking { paint_water(pen, shape, gap) }
    for tie in parcel.ties.all { paint_cut_tie(pen, shape, to_mm(tie.at)) }
    pen.restore()
  }

  if apart < 0.5 {
    pen.global_alpha = 1.0 - 2.0 * apart
    leaf.paint(pen, shape, 0.0, 1.0)
    pen.global_alpha = 1
  }
}

// Water soaks in deepest halfway between two ties.
fn paint_water(pen: Pen, shape: Contour, gap: Gap) {
  (from, to) = (F64(gap.from), F64(gap.to))
  for depth in [8.0, 13.0, 18.0] {
    for side in [-1.0, 1.0] {
      pen.begin_path()
      add_line(pen, waterline(shape, from, to, 0.0, side) + waterline(shape, to, from, depth, side))
      fill(pen, "rgb(96 128 140 / 0.27)")
    }
  }
}

fn waterline(shape: Contour, from: F64, to: F64, depth: F64, side: F64) -> List<Point> {
  curve(80, t => {
    x = from + (to - from) * t
    soaked = depth * (4.0 * t * (1.0 - t)).sqrt() * (0.9 + 0.1 * (x * 0.3 + depth + side).sin())
    Point { x, y: side * max(0.0, shape.radius(x) - 2.0 - soaked) }
  })
}

fn paint_cut_tie(pen: Pen, shape: Contour, x: F64) {
  for side in [-1.0, 1.0] {
    y = side * (shape.radius(x) + 0.6)
    stroke_line(pen, [Point { x: x - 1.4, y }, Point { x: x + 1.4, y }], "#e9cf90", 1.8)
  }
}
