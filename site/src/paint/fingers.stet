// The player's fingers, which fade out toward the hand so that they hide little.
import browser
import math { pi }
import ../scene
import ../scene { Point }
import ./brush { Pen, fill_oval, rgb }

const skin = rgb(226.0, 168.0, 124.0)

// A thumb below the roll and a finger above it.
pub fn paint_pinch(pen: Pen, x: F64, radius: F64) {
  paint_finger(pen, Point { x, y: radius - 7.0 }, -0.2, 23.0)
  paint_finger(pen, Point { x, y: 7.0 - radius }, pi + 0.2, 20.0)
}

// A thumb on the near side of the tie at `x`, just below its knot.
pub fn paint_thumb(pen: Pen, x: F64, radius: F64) {
  paint_finger(pen, scene.on_ring(x, radius, 0.45), -0.2, 18.0)
}

// Four fingers laid on top of the roll.
pub fn paint_flat(pen: Pen, center: Point) {
  for (across, down) in [(-27.0, -6.0), (-9.0, -13.0), (9.0, -9.0), (26.0, 4.0)] {
    paint_finger(pen, center + Point { x: across, y: down }, -across / 500.0, 16.5)
  }
}

// At an angle of 0, the finger points up the page.
fn paint_finger(pen: Pen, tip: Point, angle: F64, width: F64) {
  pen.save()
  pen.translate(tip.x, tip.y)
  pen.rotate(angle)
  fill_oval(pen, Point { y: width * 0.6 }, width * 0.58, width * 0.68, "rgb(6 14 2 / 0.3)")
  for (share, brightness) in [(1.0, 0.8), (0.86, 0.92), (0.62, 1.0)] {
    fade = pen.create_linear_gradient(0, 24, 0, 52)
    fade.add_color_stop(0, (skin * brightness).css())
    fade.add_color_stop(1, (skin * brightness).css(alpha: 0.0))
    pen.fill_style = fade
    pen.begin_path()
    pen.round_rect(-width * share / 2.0, width * (1.0 - share) / 2.0, width * share, 70, width)
    pen.fill()
  }

  fill_oval(pen, Point { y: width * 0.46 }, width * 0.29, width * 0.35, "#cf9474")
  fill_oval(pen, Point { y: width * 0.44 }, width * 0.27, width * 0.33, "#f3cdb8")
  pen.restore()
}
