// The outside of the roll, which is what the ties sit on. The rules measure it in whole
// micrometers, so that nothing they decide depends on rounding.
import ./filling { Filling, section_count }
import ./laws { radius_beneath, slope_beneath }

pub const mm = 1000
pub const section_length = 3 * mm
pub const roll_length = section_count * section_length

// One raw portion adds this many square micrometers to the square of its section's radius.
const room_per_portion = 125_000

// The radius at the middle of each section.
pub data Outline { radii: List<Int> } where radii.size == section_count

// `swell` is the room that a portion takes, in thousandths of what it took when raw.
pub fn Outline.of(filling: Filling, swell: Int) -> Outline {
  Outline {
    radii: List.filled_by(
      section_count,
      section => radius_around(filling.portions_in(section), swell),
    ),
  }
}

pub fn radius_around(portions: Int, swell: Int) -> Int {
  (portions * (room_per_portion / 1000) * swell).isqrt()
}

pub fn middle_of(section: Int) -> Int { section * section_length + section_length / 2 }

// Finds the two sections whose middles are on either side of a place. It returns the left one, and
// how far past that one's middle the place is.
pub fn locate(at: Int) -> (Int, Int) {
  along = at.clamp(middle_of(0), middle_of(section_count - 1)) - middle_of(0)
  left = min(along / section_length, section_count - 2)
  (left, along - left * section_length)
}

pub fn Outline.radius_at(self, at: Int) -> Int {
  claim result == radius_beneath(self, at)

  (left, past) = locate(at)
  (@radii[left] * (section_length - past) + @radii[left + 1] * past) / section_length
}

// The rise over the run, in thousandths. It's positive where the roll thickens to the right. It's
// measured to both sides, so the two walls of a tie's own groove cancel out.
pub fn Outline.slope_at(self, at: Int) -> Int {
  claim result == slope_beneath(self, at)

  rise = @radius_at(at + section_length) - @radius_at(at - section_length)
  rise * 1000 / (2 * section_length)
}

pub fn to_mm(length: Int) -> F64 { F64(length) / F64(mm) }

pub fn from_mm(length: F64) -> Int {
  (length * F64(mm)).round().to_int_clamped(-10 * roll_length, 10 * roll_length)
}
