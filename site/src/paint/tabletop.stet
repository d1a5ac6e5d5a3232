// The wooden table, with a few apricot blossoms for Tet. It has a canvas of its own, behind the
// rest.
import browser
import math { tau }
import random
import ../scene
import ../scene { Point }
import ./brush { Pen, curve, fill, fill_oval, rgb, stroke_line }

const plank_height = 54.0

// Where each blossom lies, and its size.
const blossoms = [(-12.0, 86.0, 8.0), (4.0, 95.0, 6.0), (-20.0, 69.0, 4.5), (312.0, 88.0, 7.0)]

pub fn paint(pen: Pen) {
  var rng = random.new(8)
  brush.begin_scene(pen)
  for plank in 0..4 {
    paint_plank(pen, scene.top + F64(plank) * plank_height, edit rng)
  }

  paint_lamplight(pen)
  for (x, y, size) in blossoms { paint_blossom(pen, Point { x, y }, size, rng.float() * tau) }
}

fn paint_plank(pen: Pen, top: F64, edit rng: random.Rng) {
  pen.fill_style = (rgb(104.0, 62.0, 37.0) * (0.92 + 0.14 * rng.float())).css()
  pen.fill_rect(scene.left, top, scene.width, plank_height)
  phase = rng.float() * tau
  for _ in 0..110 {
    y = top + rng.float() * plank_height
    grain = curve(60, t => Point {
      x: scene.left + t * scene.width,
      y: y + 1.6 * (t * 7.0 + phase + y * 0.06).sin() + 0.5 * (t * 19.0 + y * 0.3).sin(),
    })

    tone = if rng.chance(0.65) { rgb(40.0, 18.0, 8.0) } else { rgb(190.0, 130.0, 80.0) }
    stroke_line(pen, grain, tone.css(alpha: 0.04 + 0.1 * rng.float()), 0.15 + 0.6 * rng.float())
  }

  pen.fill_style = "rgb(24 10 4 / 0.5)"
  pen.fill_rect(scene.left, top - 0.4, scene.width, 0.6)
}

fn paint_blossom(pen: Pen, center: Point, size: F64, turn: F64) {
  fill_oval(pen, center + Point { x: 0.6, y: 1.2 }, size * 0.9, size * 0.9, "rgb(20 8 2 / 0.25)")
  for petal in 0..5 {
    angle = turn + F64(petal) * tau / 5.0
    tip = center + Point { x: angle.cos(), y: angle.sin() } * size * 0.56
    pen.begin_path()
    pen.ellipse(tip.x, tip.y, size * 0.48, size * 0.38, angle, 0, tau)
    fill(pen, if petal % 2 == 0 { "#ffd43b" } else { "#f9c524" })
  }

  for stamen in 0..11 {
    angle = turn + F64(stamen) * tau / 11.0
    tip = center + Point { x: angle.cos(), y: angle.sin() } * size * 0.36
    stroke_line(pen, [center, tip], "#e58f12", 0.25)
    fill_oval(pen, tip, size * 0.05, size * 0.05, "#c2560c")
  }
}

fn paint_lamplight(pen: Pen) {
  light = pen.create_radial_gradient(scene.middle - 20.0, 10, 30, scene.middle, 10, 230)
  light.add_color_stop(0, "rgb(255 205 140 / 0.16)")
  light.add_color_stop(0.45, "rgb(60 25 10 / 0.12)")
  light.add_color_stop(1, "rgb(16 6 2 / 0.66)")
  pen.fill_style = light
  pen.fill_rect(scene.left, scene.top, scene.width, scene.height)
}
