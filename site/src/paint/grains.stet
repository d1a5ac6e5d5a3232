// Where to draw the grains in a lengthwise section. Each stands for the same share of the filling,
// so there are always as many of them, and they move along the roll as the portions do.
import ../rules/outline { section_length, to_mm }

const portions_per_grain = 400

// `lane` is how far out in its layer a grain lies, from -1 at the top to 1 at the bottom.
pub data Grain { x: F64, lane: F64, angle: F64 }

// Takes the portions in each section.
pub fn scatter(sections: [Int]) -> List<Grain> {
  var grains = List<Grain>(), passed = 0, next = portions_per_grain / 2
  for section, held in sections {
    while next < passed + held {
      x = (F64(section) + F64(next - passed) / F64(held)) * to_mm(section_length)
      grains.push(grain_at(x, F64(grains.size)))
      next += portions_per_grain
    }

    passed += held
  }

  grains
}

// Steps of the golden ratio fill the lanes evenly, and a little noise hides their pattern.
fn grain_at(x: F64, number: F64) -> Grain {
  noise = ((number * 12.9898).sin() * 43758.5453).floor_mod(1.0)
  lane = (number * 0.618034 + noise * 0.03).floor_mod(1.0) * 2.0 - 1.0
  Grain { x, lane, angle: noise * 977.0 }
}
