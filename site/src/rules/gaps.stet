// The gaps between firm ties, where water can get in. Lengths are in whole millimeters, as they're
// shown.
import ./laws { leaks_past, tension_in }
import ./orders { Order, leaf_for }
import ./outline { Outline, mm, roll_length }
import ./parcel { Parcel }
import ./ties { Tie }

pub data Gap { from: Int, to: Int }

pub fn Gap.length(self) -> Int { @to - @from }

// All of a roll's gaps from left to right, and the longest that its leaf keeps the water out of.
pub data Gaps { all: List<Gap>, limit: Int }

// The gaps run from end to end, and are split at each of those places and nowhere else.
pub spec fn are_split_at(gaps: Gaps, places: [Int]) -> Bool {
  gaps.all.map(gap => gap.from) == [0] + places and gaps.all.map(gap => gap.to) == places + [300]
}

// On the table, a tie is firm if it has 25 newtons in it now.
pub spec fn firm_places(parcel: Parcel) -> [Int] {
  outline = parcel.outline()
  parcel.ties.all.filter(tie => tension_in(tie, outline) >= 25_000).map(tie => tie.at / 1000)
}

// A tie seals the leaf where it ended up, if it had 25 newtons in it when it went into the pot.
pub spec fn seals(raw: Parcel, cooked: Parcel) -> [Int] {
  outline = raw.outline()
  cooked.ties.all.filter(tie => is_firm(tie.id, raw.ties.all, outline)).map(tie => tie.at / 1000)
}

spec fn is_firm(id: Int, ties: [Tie], outline: Outline) -> Bool {
  any tie in ties { tie.id == id and tension_in(tie, outline) >= 25_000 }
}

pub fn Gaps.on_the_table(parcel: Parcel) -> Gaps {
  claim are_split_at(result, firm_places(parcel)) and result.limit == leaks_past(parcel.order())

  outline = parcel.outline()
  firm = parcel.ties.all.filter(tie => tie.fit(outline, parcel.order()) != :loose)
  Gaps.between(firm.map(tie => tie.at / mm), parcel.order())
}

// `raw` is the parcel as it went into the pot.
pub fn Gaps.after_the_pot(raw: Parcel, cooked: Parcel) -> Gaps {
  claim are_split_at(result, seals(raw, cooked)) and result.limit == leaks_past(raw.order())

  Gaps.between(sealing_places(raw, cooked), raw.order())
}

pub fn Gaps.between(places: [Int], order: Order?) -> Gaps {
  claim are_split_at(result, places) and result.limit == leaks_past(order)

  var all = List<Gap>(), from = 0
  for to in places {
    all.push(Gap { from, to })
    from = to
  }

  all.push(Gap { from, to: roll_length / mm })
  Gaps { all, limit: leaf_for(order).longest_sealed }
}

pub fn Gaps.longest(self) -> Int { @all.map(gap => gap.length()).max() else 0 }

pub fn Gaps.leaking(self) -> List<Gap> {
  claim result == @all.filter(gap => gap.to - gap.from > @limit)

  @all.filter(gap => gap.length() > @limit)
}

pub fn Gaps.are_sealed(self) -> Bool {
  claim result == every gap in @all { gap.to - gap.from <= @limit }

  @all.all(gap => gap.length() <= @limit)
}

// A tie that went in loose has let the water in by the time that the rice swells to meet it.
fn sealing_places(raw: Parcel, cooked: Parcel) -> List<Int> {
  claim result == seals(raw, cooked)

  raw_outline = raw.outline()
  cooked.ties.all
    .filter(
      tie => raw.ties.get(tie.id) is some(before) and before.fit(raw_outline, raw.order()) != :loose
    )
    .map(tie => tie.at / mm)
}
