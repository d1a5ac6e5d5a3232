// The shape that the roll would rest in if nothing pressed on it. It has rounded ends, and the
// lumps that come of packing rice by hand. Lengths are in millimeters.
import math { tau }
import random
import ./filling { section_count }
import ./outline { middle_of, roll_length, to_mm }

const full_radius = 40.0
const shoulder_length = 27.0
const deepest_dent = 4.0

// A roll is smooth if no lump or dent is larger than this.
const largest_smooth_lump = 0.5

// How far each section stands out from a perfect roll. A dent is negative.
pub type Packing { lumps: List<F64> }

pub fn Packing.even() -> Packing { Packing { lumps: List.filled(section_count, 0.0) } }

pub fn Packing.by_hand(seed: Int) -> Packing {
  var rng = random.new(seed), packing = Packing.even()
  for (wavelength, height) in [(190.0, 1.6), (105.0, 1.1)] {
    phase = rng.float() * tau
    for section, edit lump in packing.lumps {
      lump += height * (phase + tau * to_mm(middle_of(section)) / wavelength).sin()
    }
  }

  packing
}

pub fn Packing.radius(self, section: Int) -> F64 {
  full_radius * (0.45 + 0.55 * fullness(section, shoulder_length)) + @lumps[section]
}

pub fn Packing.is_smooth(self) -> Bool {
  claim result == every lump in @lumps { -0.5 <= lump <= 0.5 }

  @lumps.all(lump => lump.abs() <= largest_smooth_lump)
}

// This is 1 along the middle of the roll, and falls in a quarter ellipse to 0 at each end.
pub fn fullness(section: Int, shoulder: F64) -> F64 {
  from_end = to_mm(min(middle_of(section), roll_length - middle_of(section)))
  overhang = max(0.0, 1.0 - from_end / shoulder)
  (1.0 - overhang * overhang).sqrt()
}

// Sticky rice doesn't spring all the way back from a squeeze.
pub fn Packing.dent(edit self, section: Int, depth: F64) {
  @lumps[section] = max(-deepest_dent, @lumps[section] - depth)
}

// Takes away a share of every lump and dent.
pub fn Packing.smooth(edit self, share: F64) {
  for edit lump in @lumps { lump *= 1.0 - share }
}
