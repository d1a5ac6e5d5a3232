// A lengthwise section of the roll, with its rim of leaf, its rice and its bean center.
import browser
import ../rules/outline { to_mm }
import ../rules/parcel { Parcel }
import ../scene
import ./brush { Color, Pen, fill, rgb, stroke, trace_contour }
import ./contour { Contour }
import ./grains
import ./grains { Grain }
import ./leaf

const bean_yellow = rgb(240.0, 192.0, 62.0)

pub fn paint(pen: Pen, parcel: Parcel) {
  shape = Contour.of(parcel.outline())
  center = Contour.through(parcel.bean_radii().map(to_mm))

  // The leaf stains the rice as it cooks.
  rice_color = rgb(244.0, 240.0, 224.0).toward(rgb(214.0, 228.0, 168.0), parcel.cooked_share())
  trace_contour(pen, shape)
  fill(pen, (rice_color * 0.86).css())
  paint_rice(pen, parcel.filling.rice, shape, center, rice_color)
  paint_bean(pen, parcel.filling.bean, center)
  paint_rim(pen, shape, parcel.cooked_share())
}

fn paint_rice(pen: Pen, rice: [Int], shape: Contour, center: Contour, color: Color) {
  pen.line_width = 1.5
  all = grains.scatter(rice)
  for tone, brightness in [0.93, 1.0, 1.06] {
    pen.stroke_style = (color * brightness).css()
    for i in tone..all.size by 3 {
      grain = all[i]
      (x, y) = place_in_rice(grain, shape, center)
      (across, down) = (1.35 * grain.angle.cos(), 1.1 * grain.angle.sin())
      pen.begin_path()
      pen.move_to(x - across, y - down)
      pen.line_to(x + across, y + down)
      pen.stroke()
    }
  }
}

// The grains nearest each end spread into its fold, and all keep clear of the leaf.
fn place_in_rice(grain: Grain, shape: Contour, center: Contour) -> (F64, F64) {
  from_middle = grain.x - scene.middle
  x = grain.x + from_middle.sign() * max(0.0, from_middle.abs() - 132.0) * 0.18
  inner = center.radius(x)
  outer = shape.radius(x) - 2.0 - 2.0 * shape.slope(x).abs()
  (x, grain.lane.sign() * inner + grain.lane * (outer - inner))
}

fn paint_bean(pen: Pen, bean: [Int], center: Contour) {
  glow = pen.create_linear_gradient(0, -24, 0, 24)
  for (place, brightness) in [(0.0, 0.92), (0.45, 1.05), (1.0, 0.88)] {
    glow.add_color_stop(place, (bean_yellow * brightness).css())
  }

  trace_contour(pen, center)
  pen.fill_style = glow
  pen.fill()
  all = grains.scatter(bean)
  for tone, color in ["rgb(255 232 140 / 0.6)", "rgb(196 134 26 / 0.35)"] {
    pen.fill_style = color
    for i in tone..all.size by 2 {
      grain = all[i]
      size = 0.9 + 0.4 * grain.angle.sin()
      pen.fill_rect(grain.x, grain.lane * center.radius(grain.x) * 0.93 - size / 2.0, size, size)
    }
  }
}

fn paint_rim(pen: Pen, shape: Contour, cooked: F64) {
  pen.save()
  trace_contour(pen, shape)
  pen.clip()
  for width in [16.0, 11.0, 7.0] {
    stroke(pen, rgb(112.0, 164.0, 56.0).css(alpha: 0.2 * cooked), width)
  }

  stroke(pen, (leaf.color(cooked) * 0.62).css(), 4.0)
  stroke(pen, leaf.color(cooked).css(), 1.4)
  pen.restore()
}
