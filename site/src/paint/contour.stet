// A smooth curve through the sections' radii, for drawing. It's in millimeters, and goes on past
// both ends to close the roll.
import ../rules/filling { section_count }
import ../rules/outline { Outline, roll_length, section_length, to_mm }

// How far the folded leaf sticks out at each end.
const cap = 6.0

pub const start = -cap
pub const end = to_mm(roll_length) + cap

// There's a radius for each millimeter from `start` to `end`.
pub type Contour { pub readonly radii: List<F64> }

pub fn Contour.of(outline: Outline) -> Contour { Contour.through(outline.radii.map(to_mm)) }

// Takes a radius for each section.
pub fn Contour.through(sections: [F64]) -> Contour {
  count = (end - start).to_int_clamped(0, 1000) + 1
  Contour { radii: List.filled_by(count, i => radius_along(sections, start + F64(i))) }
}

fn radius_along(sections: [F64], x: F64) -> F64 {
  spacing = to_mm(section_length)
  place = x / spacing - 0.5
  within = place.clamp(0.0, F64(section_count - 1))
  beyond = (place - within).abs() * spacing / (cap + spacing / 2.0)
  spline(sections, within) * max(0.0, 1.0 - beyond).sqrt()
}

// A Catmull-Rom spline, which is carried on straight at its ends.
fn spline(values: [F64], place: F64) -> F64 {
  i = place.to_int_clamped(0, values.size - 2)
  t = place - F64(i)
  (b, c) = (values[i], values[i + 1])
  a = values.get(i - 1) else (2.0 * b - c)
  d = values.get(i + 2) else (2.0 * c - b)
  curve = 2.0 * a - 5.0 * b + 4.0 * c - d + t * (3.0 * (b - c) + d - a)
  max(0.0, b + 0.5 * t * (c - a + t * curve))
}

pub fn Contour.radius(self, x: F64) -> F64 {
  place = (x - start).clamp(0.0, end - start)
  i = place.to_int_clamped(0, @radii.size - 2)
  @radii[i] + (@radii[i + 1] - @radii[i]) * (place - F64(i))
}

pub fn Contour.slope(self, x: F64) -> F64 { (@radius(x + 1.0) - @radius(x - 1.0)) / 2.0 }

// How far a place lies below the roll on either side of it.
pub fn Contour.hollow(self, x: F64) -> F64 {
  max(0.0, (@radius(x - 12.0) + @radius(x + 12.0)) / 2.0 - @radius(x))
}
