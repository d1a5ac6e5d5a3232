// Where things are in the picture. It's measured in millimeters from the left end of the roll's
// axis, with y pointing down.

pub const width = 360.0
pub const height = 216.0
pub const left = -30.0
pub const top = -112.0
pub const right = left + width
pub const bottom = top + height
pub const middle = left + width / 2.0

// The table is seen from this far above it.
const eye_height = 850.0

pub data Point { x: F64 = 0.0, y: F64 = 0.0 }
pub Point is vector

pub fn Point.length(self) -> F64 { @x.hypot(@y) }

// What's raised toward the eye appears farther from the middle, which is why a tie looks bowed.
pub fn leaned(x: F64, raised: F64) -> F64 { middle + (x - middle) * (1.0 + raised / eye_height) }

pub fn unleaned(x: F64, raised: F64) -> F64 { middle + (x - middle) / (1.0 + raised / eye_height) }

// A point on a ring round the roll. At an angle of 0 it faces the eye.
pub fn on_ring(x: F64, radius: F64, angle: F64) -> Point {
  Point { x: leaned(x, radius * angle.cos()), y: radius * angle.sin() }
}

// How far across the picture a place is, as a percentage.
pub fn percent_across(x: F64) -> F64 { (x - left) / width * 100.0 }

pub fn percent_down(y: F64) -> F64 { (y - top) / height * 100.0 }
