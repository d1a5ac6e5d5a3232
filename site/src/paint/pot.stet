// The pot, seen from above. All of it is worked out from how long the roll has simmered.
import browser
import math { pi, tau }
import ../rules/parcel { simmer_ticks, ticks_per_second }
import ../scene
import ../scene { Point }
import ./brush { Color, Pen, fill, fill_oval, rgb, stroke }

const half_length = 175.0
const half_width = 62.0
const center = Point { x: scene.middle, y: 3.0 }

const bubble_count = 70
const wisp_count = 7

// The pot fades in as the roll is lowered into it, and out as it's lifted.
fn presence(ticks: Int) -> F64 {
  min(1.0, 2.0 * F64(min(ticks, simmer_ticks - ticks)) / F64(ticks_per_second))
}

fn seconds_in(ticks: Int) -> F64 { F64(ticks) / F64(ticks_per_second) }

pub fn paint_below(pen: Pen, ticks: Int) {
  pen.global_alpha = presence(ticks)
  pen.fill_style = "#120806"
  pen.fill_rect(scene.left, scene.top, scene.width, scene.height)
  paint_embers(pen, seconds_in(ticks))
  metal = pen.create_linear_gradient(0, -half_width, 40, half_width)
  for (place, color) in [(0.0, "#c9c6bd"), (0.5, "#77756f"), (1.0, "#a3866b")] {
    metal.add_color_stop(place, color)
  }

  trace_pot(pen, 0.0)
  pen.fill_style = metal
  pen.fill()
  trace_pot(pen, 3.0)
  fill(pen, "#32352f")
  trace_pot(pen, 5.5)
  fill(
    pen,
    rgb(46.0, 78.0, 76.0).toward(rgb(62.0, 74.0, 42.0), F64(ticks) / F64(simmer_ticks)).css(),
  )
  pen.global_alpha = 1
}

pub fn paint_above(pen: Pen, ticks: Int) {
  pen.global_alpha = presence(ticks)
  trace_pot(pen, 5.5)
  fill(pen, "rgb(150 200 190 / 0.13)")
  for bubble in 0..bubble_count { paint_bubble(pen, F64(bubble), seconds_in(ticks)) }
  for wisp in 0..wisp_count {
    risen = (seconds_in(ticks) * 0.3 + F64(wisp) * 0.618).floor_mod(1.0)
    x = (F64(wisp) + 0.5) * 300.0 / F64(wisp_count) + 16.0 * (risen * 5.0 + F64(wisp)).sin()
    steam = Point { x, y: 40.0 - 120.0 * risen }
    paint_glow(pen, steam, 24.0 + 22.0 * risen, rgb(255.0, 255.0, 250.0), 0.2 * (risen * pi).sin())
  }

  pen.global_alpha = 1
}

fn trace_pot(pen: Pen, inset: F64) {
  (across, down) = (half_length - inset, half_width - inset)
  pen.begin_path()
  pen.round_rect(center.x - across, center.y - down, 2.0 * across, 2.0 * down, 46.0 - inset)
}

fn paint_embers(pen: Pen, seconds: F64) {
  for ember in 0..8 {
    flicker = 0.55 + 0.14 * (seconds * (3.0 + F64(ember % 3)) + F64(ember) * 2.0).sin()
    place = Point { x: 10.0 + F64(ember) * 40.0, y: half_width }
    paint_glow(pen, place, 58.0, rgb(255.0, 110.0, 24.0), flicker)
  }
}

// A bubble grows, bursts, and comes up again somewhere else.
fn paint_bubble(pen: Pen, number: F64, seconds: F64) {
  life = seconds * (0.8 + 0.3 * number.sin()) + number * 0.37
  age = life.floor_mod(1.0)
  place = center + Point {
    x: 156.0 * (number * 7.3 + life.floor() * 3.1).sin(),
    y: 50.0 * (number * 4.7 + life.floor() * 8.9).sin(),
  }

  if (place.x - center.x).abs() + (place.y - center.y).abs() > 186.0 { return }

  radius = (1.0 + age * 2.0) * (1.0 + 0.5 * (number * 3.0).sin())
  opacity = min(1.0, 4.0 * (age * pi).sin())
  fill_oval(pen, place, radius, radius, "rgb(230 250 240 / {0.14 * opacity})")
  stroke(pen, "rgb(235 252 245 / {0.5 * opacity})", 0.35)
}

fn paint_glow(pen: Pen, place: Point, radius: F64, color: Color, opacity: F64) {
  glow = pen.create_radial_gradient(place.x, place.y, 0, place.x, place.y, radius)
  glow.add_color_stop(0, color.css(alpha: opacity))
  glow.add_color_stop(0.55, color.css(alpha: opacity * 0.28))
  glow.add_color_stop(1, color.css(alpha: 0.0))
  pen.fill_style = glow
  pen.begin_path()
  pen.arc(place.x, place.y, radius, 0, tau)
  pen.fill()
}
