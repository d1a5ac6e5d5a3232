// The roll in its banana leaf.
import browser
import math { tau }
import ../scene
import ../scene { Point }
import ./brush { Color, Pen, add_line, curve, fill, rgb, stroke, stroke_line, trace_contour }
import ./contour
import ./contour { Contour }
import ./shading

const vein_count = 132

// The angles of the leaf's loose edges, and of the folds that close each end.
const hems = [0.62, 3.4]
const folds = [-0.3, 1.8, 3.9]

// The leaf turns from green to olive as `cooked` goes from 0 to 1.
pub fn color(cooked: F64) -> Color {
  rgb(84.0, 156.0, 54.0).toward(rgb(118.0, 124.0, 52.0), cooked)
}

pub fn paint(pen: Pen, shape: Contour, spin: F64, cooked: F64) {
  pen.save()
  trace_contour(pen, shape)
  pen.clip()
  paint_light(pen, shading.pixels(shape, color(cooked), spin))
  paint_veins(pen, shape, spin)
  for angle in hems { paint_hem(pen, shape, angle + spin) }
  for angle in folds {
    paint_fold(pen, shape, contour.start, 30.0, angle + spin)
    paint_fold(pen, shape, contour.end, -30.0, angle + spin + 0.4)
  }

  pen.restore()
}

// Several faint copies make a soft edge, and cost far less than a blur.
pub fn paint_shadow(pen: Pen, shape: Contour) {
  for layer in 1..=10 {
    pen.save()
    pen.translate(0.4 * F64(layer), 0.9 * F64(layer))
    trace_contour(pen, shape)
    fill(pen, "rgb(14 5 0 / 0.085)")
    pen.restore()
  }
}

fn paint_light(pen: Pen, pixels: [u8]) {
  sheet = OffscreenCanvas(shading.width, shading.height)
  sheet_pen = sheet.get_context("2d") else panic("a new canvas has a 2D context")
  sheet_pen.put_image_data(ImageData(Uint8ClampedArray(pixels), shading.width), 0, 0)
  pen.draw_image(sheet, contour.start, -shading.height / 2)
}

fn paint_veins(pen: Pen, shape: Contour, spin: F64) {
  for (first, tone) in [(0, "rgb(8 44 6 / 0.2)"), (1, "rgb(226 255 170 / 0.13)")] {
    pen.begin_path()
    for vein in first..vein_count by 2 {
      angle = spin + (F64(vein) + 0.4 * F64(vein * vein).sin()) * tau / F64(vein_count)
      if angle.cos() > 0.2 { add_line(pen, lengthwise(shape, angle)) }
    }

    stroke(pen, tone, 0.28)
  }
}

fn lengthwise(shape: Contour, angle: F64) -> List<Point> {
  (raised, down) = (angle.cos(), angle.sin())
  curve(104, t => {
    x = contour.start + t * (contour.end - contour.start)
    Point { x: scene.leaned(x, shape.radius(x) * raised), y: shape.radius(x) * down }
  })
}

fn paint_hem(pen: Pen, shape: Contour, angle: F64) {
  paint_edge(pen, shape, List.filled_by(105, step => {
    t = F64(step) / 104.0
    x = contour.start + t * (contour.end - contour.start)
    (x, angle + 0.3 * (t - 0.5) + 0.012 * (t * 31.0).sin())
  }))
}

// A pointed flap, folded back over an end like that of an envelope.
fn paint_fold(pen: Pen, shape: Contour, tip: F64, length: F64, angle: F64) {
  paint_edge(pen, shape, List.filled_by(41, step => {
    side = F64(step - 20) / 20.0
    (tip + length * (1.0 - side.abs()).pow(1.5), angle + side * 1.05)
  }))
}

// The edge of one layer of leaf, which throws a thin shadow on the next. Each of its places is a
// distance along the roll and an angle round it.
fn paint_edge(pen: Pen, shape: Contour, places: [(F64, F64)]) {
  points = places
    .filter(((_, angle)) => angle.cos() > 0.0)
    .map(((x, angle)) => scene.on_ring(x, shape.radius(x), angle))
  shadow = points.map(point => point + Point { x: 0.1, y: 0.6 })
  stroke_line(pen, shadow, "rgb(4 26 2 / 0.14)", 2.2)
  stroke_line(pen, shadow, "rgb(4 26 2 / 0.34)", 0.7)
  stroke_line(pen, points, "rgb(214 232 140 / 0.42)", 0.45)
}
