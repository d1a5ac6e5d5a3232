// The roll in its banana leaf.
import browser
import math { tau }
import ../scene
import ../scene { Point }
import ./brush { Color, Pen, add_line, curve, fill, rgb, stroke, stroke_line, trace_contour }
import ./contour
import ./contour { Contour }
import ./shading

const vein_count = 110

// The angles of the leaf's loose edges, and of the folds that close each end.
const hems = [0.62, 3.4]
const folds = [-0.3, 1.8, 3.9]

// The leaf turns from green to olive as `cooked` goes from 0 to 1.
pub fn color(cooked: F64) -> Color {
  rgb(84.0, 156.0, 54.0).toward(rgb(118.0, 124.0, 52.0), cooked)
}

pub fn paint(pen: Pen, shape: Contour, spin: F64, cooked: F64) {
  pen.save()
  trace_contour(pen, shape)
  pen.clip()
  paint_light(pen, shading.pixels(shape, color(cooked), spin), shading.height_for(shape))
  for angle in hems { paint_hem(pen, shape, angle + spin) }
  for angle in folds {
    paint_fold(pen, shape, contour.start, 30.0, angle + spin)
    paint_fold(pen, shape, contour.end, -30.0, angle + spin + 0.4)
  }

  pen.restore()

  // So many lines are much quicker to draw once the clip is gone.
  paint_veins(pen, shape, spin)
}

// It's painted on a very coarse sheet, since enlarging that blurs it at little cost.
pub fn paint_shadow(pen: Pen, shape: Contour) {
  (left, top, coarseness) = (-15.0, -65.0, 5.0)
  sheet = OffscreenCanvas(66, 26)
  sheet_pen = sheet.get_context("2d") else panic("a new canvas has a 2D context")
  sheet_pen.fill_style = "rgb(14 5 0 / 0.56)"
  sheet_pen.scale(1.0 / coarseness, 1.0 / coarseness)
  sheet_pen.translate(-left, -top)
  for i, radius in shape.radii { sheet_pen.line_to(contour.start + F64(i), -radius) }
  for i, radius in reverse shape.radii { sheet_pen.line_to(contour.start + F64(i), radius) }
  sheet_pen.fill()
  pen.draw_image(sheet, left + 2.5, top + 5.5, 66.0 * coarseness, 26.0 * coarseness)
}

fn paint_light(pen: Pen, pixels: [u8], height: Int) {
  sheet = OffscreenCanvas(shading.width, height)
  sheet_pen = sheet.get_context("2d") else panic("a new canvas has a 2D context")
  sheet_pen.put_image_data(ImageData(Uint8ClampedArray(pixels), shading.width), 0, 0)
  pen.draw_image(sheet, contour.start, -height / 2)
}

fn paint_veins(pen: Pen, shape: Contour, spin: F64) {
  for vein in 0..vein_count {
    angle = spin + (F64(vein) + 0.4 * F64(vein * vein).sin()) * tau / F64(vein_count)
    tone = if vein % 2 == 0 { "rgb(8 44 6 / 0.2)" } else { "rgb(226 255 170 / 0.13)" }
    if angle.cos() > 0.2 { stroke_line(pen, lengthwise(shape, angle), tone, 0.28) }
  }
}

fn lengthwise(shape: Contour, angle: F64) -> List<Point> {
  (raised, down) = (angle.cos(), angle.sin())
  curve(104, t => {
    x = contour.start + t * (contour.end - contour.start)
    Point { x: scene.leaned(x, shape.radius(x) * raised), y: shape.radius(x) * down }
  })
}

fn paint_hem(pen: Pen, shape: Contour, angle: F64) {
  paint_edge(pen, shape, List.filled_by(105, step => {
    t = F64(step) / 104.0
    x = contour.start + t * (contour.end - contour.start)
    (x, angle + 0.3 * (t - 0.5) + 0.012 * (t * 31.0).sin())
  }))
}

// A pointed flap, folded back over an end like that of an envelope.
fn paint_fold(pen: Pen, shape: Contour, tip: F64, length: F64, angle: F64) {
  paint_edge(pen, shape, List.filled_by(41, step => {
    side = F64(step - 20) / 20.0
    (tip + length * (1.0 - side.abs()).pow(1.5), angle + side * 1.05)
  }))
}

// The edge of one layer of leaf, which throws a thin shadow on the next. Each of its places is a
// distance along the roll and an angle round it.
fn paint_edge(pen: Pen, shape: Contour, places: [(F64, F64)]) {
  points = places
    .filter(((_, angle)) => angle.cos() > 0.0)
    .map(((x, angle)) => scene.on_ring(x, shape.radius(x), angle))
  shadow = points.map(point => point + Point { x: 0.1, y: 0.6 })
  stroke_line(pen, shadow, "rgb(4 26 2 / 0.14)", 2.2)
  stroke_line(pen, shadow, "rgb(4 26 2 / 0.34)", 0.7)
  stroke_line(pen, points, "rgb(214 232 140 / 0.42)", 0.45)
}
