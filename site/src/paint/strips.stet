// The ties, which are strips of split bamboo wound twice round the roll and twisted shut.
import browser
import math { pi }
import ../kitchen { Loss, loss_ticks }
import ../rules/orders { Order }
import ../rules/outline { Outline, to_mm }
import ../rules/ties { Tie, breaking_tension, snug_limit }
import ../scene
import ../scene { Point }
import ./brush { Color, Pen, add_line, curve, fill_oval, rgb, stroke, stroke_line }

const straw = rgb(240.0, 216.0, 152.0)
const strained = rgb(255.0, 112.0, 74.0)
const strip_width = 2.0

// `hand` is where the tie's loose end is held, if it is.
pub fn paint(pen: Pen, tie: Tie, outline: Outline, order: Order?, spin: F64, hand: Point?) {
  x = to_mm(tie.at)
  radius = to_mm(max(tie.loop_radius, outline.radius_at(tie.at))) + 0.3
  tension = tie.tension(outline)
  strain = F64(tension - snug_limit(order)) / F64(breaking_tension(order) - snug_limit(order))
  color = straw.toward(strained, strain.powi(3))
  paint_loop(pen, x, radius, color)

  // No two knots end up quite in line.
  angle = spin + 0.2 + 0.1 * (F64(tie.id) * 2.4).sin()
  knot = scene.on_ring(x, radius, angle)
  if hand is some(held) {
    paint_pulled_end(pen, knot, held, if tension > 0 { 0.0 } else { 9.0 }, color)
  }

  if angle.cos() > 0.1 { paint_knot(pen, knot, tie.id, angle.cos(), color) }
}

fn paint_loop(pen: Pen, x: F64, radius: F64, color: Color) {
  stroke_line(pen, ring(x + 0.8, radius - 1.5), "rgb(4 20 2 / 0.2)", 6.4)
  light = pen.create_linear_gradient(0, -radius, 0, radius)
  for (place, brightness) in [(0.0, 0.72), (0.28, 1.05), (0.6, 0.88), (1.0, 0.46)] {
    light.add_color_stop(place, (color * brightness).css())
  }

  for side in [-1.0, 1.0] {
    turn = ring(x + side * strip_width / 2.0, radius)
    stroke_line(pen, turn, "rgb(64 44 12 / 0.8)", strip_width + 0.4)
    pen.stroke_style = light
    pen.line_width = strip_width - 0.1
    pen.stroke()
    stroke(pen, "rgb(120 84 30 / 0.25)", 0.25)
  }
}

// The half of a ring that faces the eye.
fn ring(x: F64, radius: F64) -> List<Point> {
  curve(24, t => scene.on_ring(x, radius, (t - 0.5) * pi))
}

// `facing` is 1 when the knot faces the eye, and falls to 0 as it turns away.
fn paint_knot(pen: Pen, knot: Point, id: Int, facing: F64, color: Color) {
  lean = (F64(id) * 1.7).sin()
  for (across, down) in [(8.0 + 2.0 * lean, 9.0), (-7.0, -8.0 + 3.0 * lean)] {
    paint_strip(pen, curve(6, t => knot + Point { x: across * t, y: down * t * t * facing }), color)
  }

  for twist in [-1.5, 0.0, 1.5] {
    center = knot + Point { y: twist * facing }
    slant = Point { x: 1.9, y: -0.9 * facing }
    paint_strip(pen, [center - slant, center + slant], color)
  }
}

fn paint_pulled_end(pen: Pen, knot: Point, hand: Point, sag: F64, color: Color) {
  strip = curve(16, t => knot + (hand - knot) * t + Point { x: sag * (t * pi).sin() })
  paint_strip(pen, strip, color)
  fill_oval(pen, hand, 4.5, 4.5, color.css(alpha: 0.3))
  fill_oval(pen, hand, 2.2, 2.2, color.css())
}

fn paint_strip(pen: Pen, points: [Point], color: Color) {
  shadow = points.map(point => point + Point { x: 0.6, y: 1.0 })
  stroke_line(pen, shadow, "rgb(8 10 0 / 0.28)", strip_width)
  pen.begin_path()
  add_line(pen, points)
  stroke(pen, "rgb(84 58 16 / 0.8)", strip_width)
  stroke(pen, color.css(), strip_width - 0.5)
}

// The spare strings lie coiled in a column past the roll's right end, where nothing covers them.
pub fn paint_spares(pen: Pen, count: Int) {
  for spare in 0..count {
    center = Point { x: 319.0, y: 62.0 - 16.0 * F64(spare) }
    coil = curve(40, t => {
      angle = F64(spare) * 2.4 + t * 3.6 * pi
      center + Point { x: angle.cos(), y: angle.sin() } * (2.6 + 4.0 * t)
    })

    paint_strip(pen, coil, straw)
  }
}

// A snapped tie's two halves whip outward, and one that has slid off drops away from the end.
pub fn paint_loss(pen: Pen, loss: Loss) {
  age = F64(loss.age) / F64(loss_ticks)
  gone = 1.0 - (1.0 - age).powi(3)
  (x, radius) = (to_mm(loss.tie.at), to_mm(loss.tie.loop_radius))
  pen.global_alpha = 1.0 - age * age
  if loss.has_snapped {
    for side in [-1.0, 1.0] {
      paint_strip(pen, whipped_half(x, radius, side, gone), strained)
    }
  } else {
    outward = (x - scene.middle).sign()
    paint_strip(
      pen,
      curve(32, t => Point {
        x: x + gone * (16.0 * outward + 9.0 * (2.0 * pi * t).cos()),
        y: radius * (2.0 * pi * t).sin(),
      }),
      straw,
    )
  }

  pen.global_alpha = 1
}

fn whipped_half(x: F64, radius: F64, side: F64, gone: F64) -> List<Point> {
  curve(16, t => Point {
    x: x + side * gone * 22.0 * (t * 2.6).sin() * t,
    y: side * (radius * (1.0 - t) + gone * (12.0 + 48.0 * t)),
  })
}
