// What grandmother looks for in a sliced cake. Lengths are in whole millimeters, as they're shown.
import ./bulges { bulges_differ_by, unevenness_of }
import ./filling { section_count }
import ./gaps { Gaps, are_split_at, seals }
import ./laws { leaks_past }
import ./orders { Order }
import ./parcel { Parcel }

// The bean center's narrowest place, as a percentage of its widest.
pub const least_center = 55

// The most that the bulges may differ in thickness.
pub const most_unevenness = 5

// The bean center narrows by itself in this many sections at each end, so those aren't judged.
const tapered_sections = 12

pub type Mark = sealed | held | whole_center | even

pub data Verdict {
  order: Order?,
  gaps: Gaps,
  ties_in: Int,
  ties_out: Int,
  // Whether any tie did. If none did, those that were lost there slid off.
  has_snapped_in_pot: Bool,
  center: Int,
  unevenness: Int,
  // Whether the roll went in smooth. That earns no mark, but decides what she advises.
  was_smooth: Bool,
}

// `raw` is the parcel as it went into the pot.
pub fn Verdict.of(raw: Parcel, cooked: Parcel, has_snapped_in_pot: Bool) -> Verdict {
  claim are_split_at(result.gaps, seals(raw, cooked))
  claim result.gaps.limit == leaks_past(raw.order())
  claim result.ties_in == raw.ties.all.size and result.ties_out == cooked.ties.all.size
  claim result.was_smooth == raw.packing.is_smooth()
  claim result.order == raw.order() and result.has_snapped_in_pot == has_snapped_in_pot

  // The figure is the most that any two bulges differ by, and 6 mm is too much.
  claim bulges_differ_by(result.unevenness, cooked.outline(), cooked.ties.all)
  claim not bulges_differ_by(result.unevenness + 1, cooked.outline(), cooked.ties.all)
  claim result.earns(:even) == not bulges_differ_by(6, cooked.outline(), cooked.ties.all)

  Verdict {
    order: raw.order(),
    gaps: Gaps.after_the_pot(raw, cooked),
    ties_in: raw.ties.all.size,
    ties_out: cooked.ties.all.size,
    has_snapped_in_pot,
    center: narrowest_percent(
      cooked.bean_radii()[tapered_sections..section_count - tapered_sections]
    ),
    unevenness: unevenness_of(cooked.outline(), cooked.ties.all),
    was_smooth: raw.packing.is_smooth(),
  }
}

pub fn Verdict.earns(self, mark: Mark) -> Bool {
  claim if mark == :sealed {
    result == every gap in @gaps.all { gap.to - gap.from <= @gaps.limit }
  }

  match mark {
    :sealed => @gaps.are_sealed()
    :held => @ties_in > 0 and @ties_out == @ties_in
    :whole_center => @center >= least_center
    :even => @unevenness <= most_unevenness
  }
}

pub fn Verdict.score(self) -> Int { Mark.all.count(mark => @earns(mark)) }

fn narrowest_percent(radii: [Int]) -> Int {
  100 * (radii.min() else 0) / max(1, radii.max() else 0)
}
