// How much a roll's bulges differ in thickness, which the checklist and the verdict measure alike.
import ./filling { section_count }
import ./outline { Outline, middle_of, mm, roll_length }
import ./ties { Tie }

const quarter_length = roll_length / 4

// Ties that are this close, or closer, count as one groove with no bulge between them.
const widest_groove = 10 * mm

// The claims use these three, which have their own copy of each number.

// No section whose middle is between those places is thicker than this one, whose middle is too.
spec fn is_thickest(section: Int, outline: Outline, from: Int, to: Int) -> Bool {
  from < 3000 * section + 1500 < to and every other in 0..100 {
    if from < 3000 * other + 1500 < to { outline.radii[other] <= outline.radii[section] }
  }
}

// A bulge is the thickest place in a quarter, or between neighbors that are more than 10 mm apart.
spec fn is_bulge(section: Int, outline: Outline, ties: [Tie]) -> Bool {
  (any quarter in 0..4 {
    is_thickest(section, outline, 75_000 * quarter, 75_000 * (quarter + 1))
  })
    or any right in 1..ties.size {
      (from, to) = (ties[right - 1].at, ties[right].at)
      to - from > 10_000 and is_thickest(section, outline, from, to)
    }
}

// Whether some bulge is that many whole millimeters thicker than another, or more.
pub spec fn bulges_differ_by(difference: Int, outline: Outline, ties: [Tie]) -> Bool {
  any thick in 0..100 {
    any thin in 0..100 {
      is_bulge(thick, outline, ties)
        and is_bulge(thin, outline, ties)
        and 2 * (outline.radii[thick] - outline.radii[thin]) >= 1000 * difference
    }
  }
}

// In whole millimeters.
pub fn unevenness_of(outline: Outline, ties: [Tie]) -> Int {
  claim bulges_differ_by(result, outline, ties) and not bulges_differ_by(result + 1, outline, ties)

  radii = bulge_radii(outline, ties)
  2 * ((radii.max() else 0) - (radii.min() else 0)) / mm
}

// The quarters find lumps, and the ties find a waist.
fn bulge_radii(outline: Outline, ties: [Tie]) -> List<Int> {
  claim result.size > 0
  claim every section in 0..100 {
    if is_bulge(section, outline, ties) { result.has(outline.radii[section]) }
  }

  claim every radius in result {
    any section in 0..100 {
      is_bulge(section, outline, ties) and outline.radii[section] == radius
    }
  }

  var radii = List<Int>()
  for quarter in 0..4 {
    (from, to) = (quarter * quarter_length, (quarter + 1) * quarter_length)
    if thickest_between(outline, from, to) is some(section) { radii.push(outline.radii[section]) }
  }

  for right in 1..ties.size {
    (from, to) = (ties[right - 1].at, ties[right].at)
    if to - from <= widest_groove { continue }
    if thickest_between(outline, from, to) is some(section) { radii.push(outline.radii[section]) }
  }

  radii
}

fn thickest_between(outline: Outline, from: Int, to: Int) -> Int? {
  claim match result {
    some(section) => 0 <= section < 100 and is_thickest(section, outline, from, to)
    none => every section in 0..100 { not (from < 3000 * section + 1500 < to) }
  }

  List
    .filled_by(section_count, section => section)
    .filter(section => from < middle_of(section) < to)
    .max_by(section => outline.radii[section])
}
