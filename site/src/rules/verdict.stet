// What grandmother looks for in a sliced cake. Lengths are in whole millimeters, as they're shown.
import ./filling { section_count }
import ./laws { leaks_past, tension_in }
import ./orders { Order, leaf_for }
import ./outline { Outline, middle_of, mm, roll_length }
import ./parcel { Parcel }
import ./ties { Tie }

// The bean center's narrowest place, as a percentage of its widest.
pub const least_center = 55

// The most that the bulges may differ in thickness.
pub const most_unevenness = 5

// Lumps grow in the pot, so a raw roll has to be smoother than that.
pub const most_raw_unevenness = 3

const quarter_length = roll_length / 4

// Ties that are this close, or closer, count as one groove with no bulge between them.
const widest_groove = 10 * mm

// The bean center narrows by itself in this many sections at each end, so those aren't judged.
const tapered_sections = 12

pub data Stretch { from: Int, to: Int }

pub fn Stretch.length(self) -> Int { @to - @from }

pub type Mark = sealed | held | whole_center | even

pub data Verdict {
  order: Order?,
  stretches: List<Stretch>,
  ties_in: Int,
  ties_out: Int,
  // Whether a tie snapped in the pot. If none did, any that were lost there slid off.
  has_snapped: Bool,
  center: Int,
  unevenness: Int,
  // Whether the roll went in smooth. That earns no mark, but decides what she advises.
  was_smooth: Bool,
}

// A tie seals the leaf where it ended up, if it had 25 newtons in it when it went into the pot.
spec fn seals(raw: Parcel, cooked: Parcel) -> [Int] {
  outline = raw.outline()
  cooked.ties.all.filter(tie => is_firm(tie.id, raw.ties.all, outline)).map(tie => tie.at / 1000)
}

spec fn is_firm(id: Int, ties: [Tie], outline: Outline) -> Bool {
  any tie in ties { tie.id == id and tension_in(tie, outline) >= 25_000 }
}

// No section whose middle is between those places is thicker than this one, whose middle is too.
spec fn is_thickest(section: Int, outline: Outline, from: Int, to: Int) -> Bool {
  from < 3000 * section + 1500 < to and every other in 0..100 {
    if from < 3000 * other + 1500 < to { outline.radii[other] <= outline.radii[section] }
  }
}

// A bulge is the thickest place in a quarter, or between neighbors that are more than 10 mm apart.
spec fn is_bulge(section: Int, outline: Outline, ties: [Tie]) -> Bool {
  (any quarter in 0..4 {
    is_thickest(section, outline, 75_000 * quarter, 75_000 * (quarter + 1))
  })
    or any right in 1..ties.size {
      (from, to) = (ties[right - 1].at, ties[right].at)
      to - from > 10_000 and is_thickest(section, outline, from, to)
    }
}

// Whether some bulge is that many whole millimeters thicker than another, or more.
spec fn bulges_differ_by(difference: Int, outline: Outline, ties: [Tie]) -> Bool {
  any thick in 0..100 {
    any thin in 0..100 {
      is_bulge(thick, outline, ties)
        and is_bulge(thin, outline, ties)
        and 2 * (outline.radii[thick] - outline.radii[thin]) >= 1000 * difference
    }
  }
}

// `raw` is the parcel as it went into the pot.
pub fn Verdict.of(raw: Parcel, cooked: Parcel, has_snapped: Bool = false) -> Verdict {
  // The stretches run from end to end, and are split at each seal and nowhere else.
  claim result.stretches.map(stretch => stretch.from) == [0] + seals(raw, cooked)
  claim result.stretches.map(stretch => stretch.to) == seals(raw, cooked) + [300]
  claim result.ties_in == raw.ties.all.size and result.ties_out == cooked.ties.all.size
  claim result.was_smooth == raw.packing.is_smooth()
  claim result.order == raw.order() and result.has_snapped == has_snapped

  // The figure is the most that any two bulges differ by, and 6 mm is too much.
  claim bulges_differ_by(result.unevenness, cooked.outline(), cooked.ties.all)
  claim not bulges_differ_by(result.unevenness + 1, cooked.outline(), cooked.ties.all)
  claim result.earns(:even) == not bulges_differ_by(6, cooked.outline(), cooked.ties.all)

  Verdict {
    order: raw.order(),
    stretches: stretches_between(sealing_places(raw, cooked)),
    ties_in: raw.ties.all.size,
    ties_out: cooked.ties.all.size,
    has_snapped,
    center: narrowest_percent(
      cooked.bean_radii()[tapered_sections..section_count - tapered_sections]
    ),
    unevenness: unevenness_of(cooked.outline(), cooked.ties.all),
    was_smooth: raw.packing.is_smooth(),
  }
}

pub fn Verdict.longest_stretch(self) -> Int {
  @stretches.map(stretch => stretch.length()).max() else 0
}

pub fn Verdict.soggy_stretches(self) -> List<Stretch> {
  claim result == @stretches.filter(stretch => stretch.to - stretch.from > leaks_past(@order))

  @stretches.filter(stretch => stretch.length() > leaf_for(@order).longest_sealed)
}

pub fn Verdict.earns(self, mark: Mark) -> Bool {
  claim if mark == :sealed {
    result == every stretch in @stretches { stretch.to - stretch.from <= leaks_past(@order) }
  }

  match mark {
    :sealed => @longest_stretch() <= leaf_for(@order).longest_sealed
    :held => @ties_in > 0 and @ties_out == @ties_in
    :whole_center => @center >= least_center
    :even => @unevenness <= most_unevenness
  }
}

pub fn Verdict.score(self) -> Int { Mark.all.count(mark => @earns(mark)) }

// A tie that went in loose has let the water in by the time that the rice swells to meet it.
fn sealing_places(raw: Parcel, cooked: Parcel) -> List<Int> {
  claim result == seals(raw, cooked)

  raw_outline = raw.outline()
  cooked.ties.all
    .filter(
      tie => raw.ties.get(tie.id) is some(before) and before.fit(raw_outline, raw.order()) != :loose
    )
    .map(tie => tie.at / mm)
}

fn stretches_between(places: [Int]) -> List<Stretch> {
  claim result.map(stretch => stretch.from) == [0] + places
  claim result.map(stretch => stretch.to) == places + [300]

  var stretches = List<Stretch>(), from = 0
  for to in places {
    stretches.push(Stretch { from, to })
    from = to
  }

  stretches.push(Stretch { from, to: roll_length / mm })
  stretches
}

fn narrowest_percent(radii: [Int]) -> Int {
  100 * (radii.min() else 0) / max(1, radii.max() else 0)
}

fn unevenness_of(outline: Outline, ties: [Tie]) -> Int {
  claim bulges_differ_by(result, outline, ties) and not bulges_differ_by(result + 1, outline, ties)

  radii = bulge_radii(outline, ties)
  2 * ((radii.max() else 0) - (radii.min() else 0)) / mm
}

// The quarters find lumps, and the ties find a waist.
fn bulge_radii(outline: Outline, ties: [Tie]) -> List<Int> {
  claim result.size > 0
  claim every section in 0..100 {
    if is_bulge(section, outline, ties) { result.has(outline.radii[section]) }
  }

  claim every radius in result {
    any section in 0..100 {
      is_bulge(section, outline, ties) and outline.radii[section] == radius
    }
  }

  var radii = List<Int>()
  for quarter in 0..4 {
    (from, to) = (quarter * quarter_length, (quarter + 1) * quarter_length)
    if thickest_between(outline, from, to) is some(section) { radii.push(outline.radii[section]) }
  }

  for right in 1..ties.size {
    (from, to) = (ties[right - 1].at, ties[right].at)
    if to - from <= widest_groove { continue }
    if thickest_between(outline, from, to) is some(section) { radii.push(outline.radii[section]) }
  }

  radii
}

fn thickest_between(outline: Outline, from: Int, to: Int) -> Int? {
  claim match result {
    some(section) => 0 <= section < 100 and is_thickest(section, outline, from, to)
    none => every section in 0..100 { not (from < 3000 * section + 1500 < to) }
  }

  List
    .filled_by(section_count, section => section)
    .filter(section => from < middle_of(section) < to)
    .max_by(section => outline.radii[section])
}
