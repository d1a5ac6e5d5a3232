// What can be told of a roll before it's cooked. It's advice, and promises no marks.
import ./bulges { bulges_differ_by, unevenness_of }
import ./gaps { Gaps, are_split_at, firm_places }
import ./laws { leaks_past }
import ./orders { Order }
import ./parcel { Parcel }

// Lumps grow in the pot, so a raw roll has to be more even than the verdict asks.
pub const most_raw_unevenness = 3

pub data Checklist {
  order: Order?,
  gaps: Gaps,
  tie_count: Int,
  snug_count: Int,
  unevenness: Int,
  is_smooth: Bool,
}

pub fn Checklist.of(parcel: Parcel) -> Checklist {
  claim result.order == parcel.order() and result.is_smooth == parcel.packing.is_smooth()
  claim are_split_at(result.gaps, firm_places(parcel))
  claim result.gaps.limit == leaks_past(parcel.order())
  claim bulges_differ_by(result.unevenness, parcel.outline(), parcel.ties.all)
  claim not bulges_differ_by(result.unevenness + 1, parcel.outline(), parcel.ties.all)

  (order, outline, ties) = (parcel.order(), parcel.outline(), parcel.ties.all)
  Checklist {
    order,
    gaps: Gaps.on_the_table(parcel),
    tie_count: ties.size,
    snug_count: ties.count(tie => tie.fit(outline, order) == :snug),
    unevenness: unevenness_of(outline, ties),
    is_smooth: parcel.packing.is_smooth(),
  }
}

pub fn Checklist.is_snug(self) -> Bool { 0 < @snug_count and @snug_count == @tie_count }

pub fn Checklist.is_even(self) -> Bool { @unevenness <= most_raw_unevenness }
