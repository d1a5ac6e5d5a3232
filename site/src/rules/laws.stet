// The rules of slipping, in the words that the claims use. None of this is built into the page. Its
// numbers are written out on purpose, so that a slip in the code's own tables can't change them.
import ./orders { Order }
import ./outline { Outline }
import ./ties { Move, Tie }

// The outline runs straight from the middle of one 3 mm section to the next, and level past the
// last.
pub spec fn radius_beneath(outline: Outline, at: Int) -> Int {
  if at <= 1500 { return outline.radii[0] }
  if at >= 298_500 { return outline.radii[99] }
  (left, past) = ((at - 1500) / 3000, (at - 1500) % 3000)
  (outline.radii[left] * (3000 - past) + outline.radii[left + 1] * past) / 3000
}

// In thousandths, from 3 mm to the left to 3 mm to the right.
pub spec fn slope_beneath(outline: Outline, at: Int) -> Int {
  (radius_beneath(outline, at + 3000) - radius_beneath(outline, at - 3000)) / 6
}

// In millinewtons. A loop gains 25 newtons for each millimeter that its radius is stretched.
pub spec fn tension_in(tie: Tie, outline: Outline) -> Int {
  25 * max(0, radius_beneath(outline, tie.at) - tie.loop_radius)
}

// `bare_grip` is the slope that a slack tie holds, in thousandths. Each newton adds 3 to it.
pub spec fn slope_beats_grip(tie: Tie, outline: Outline, bare_grip: Int) -> Bool {
  slope_beneath(outline, tie.at).abs() > bare_grip + 3 * tension_in(tie, outline) / 1000
}

// Where a tie would have to be to stop this one: 5 mm away, on its downhill side.
pub spec fn just_downhill_of(tie: Tie, outline: Outline) -> Int {
  if slope_beneath(outline, tie.at) > 0 { tie.at - 5000 } else { tie.at + 5000 }
}

// Each limit that an order can change. With no order, it's free play.

pub spec fn snaps_past(order: Order?) -> Int {
  if order is some(:old_string | :altar) { 75_000 } else { 100_000 }
}

pub spec fn tight_from(order: Order?) -> Int {
  if order is some(:old_string | :altar) { 36_000 } else { 61_000 }
}

pub spec fn leaks_past(order: Order?) -> Int {
  if order is some(:split_leaf | :altar) { 40 } else { 60 }
}

pub spec fn strings_given(order: Order) -> Int {
  match order {
    :hurried => 5
    :old_string | :brittle_leaf => 6
    :split_leaf | :altar => 8
  }
}

pub spec fn is_off_the_roll(tie: Tie) -> Bool { tie.at < 0 or tie.at > 300_000 }

pub spec fn snaps_or_slides_off(tie: Tie, outline: Outline, order: Order?) -> Bool {
  tension_in(tie, outline) > snaps_past(order) or is_off_the_roll(tie)
}

// A tie is lost when it snaps or slides off, and only then.
pub spec fn only_lose_what_fails(
  kept: [Tie],
  lost: [Tie],
  outline: Outline,
  order: Order?,
) -> Bool {
  (every tie in kept { not snaps_or_slides_off(tie, outline, order) })
    and every tie in lost { snaps_or_slides_off(tie, outline, order) }
}

// The rest compare the ties before a tick with those after it, including any that it lost.

pub spec fn are_the_same_ties(before: [Tie], after: [Tie]) -> Bool {
  after.size == before.size
    and every was in before {
      any now in after { now.id == was.id }
    }
    and every now in after {
      any was in before { now.id == was.id }
    }
}

pub spec fn keep_their_loops(before: [Tie], after: [Tie]) -> Bool {
  every was in before {
    every now in after {
      if now.id == was.id { now.loop_radius == was.loop_radius }
    }
  }
}

// Of any two ties, the one that was on the left is still on the left.
pub spec fn keep_their_order(before: [Tie], after: [Tie]) -> Bool {
  every left in before {
    every right in before {
      if left.at < right.at { is_left_of(after, left.id, right.id) }
    }
  }
}

spec fn is_left_of(ties: [Tie], left_id: Int, right_id: Int) -> Bool {
  every left in ties {
    every right in ties {
      if left.id == left_id and right.id == right_id { left.at < right.at }
    }
  }
}

pub spec fn is_being_moved(tie: Tie, move: Move?) -> Bool {
  move is some(held) and held.id == tie.id
}

// Where a tick takes a moved tie if no other is in its way: toward the hand, by up to 167
// micrometers, which is 40 mm a second, and never past an end.
pub spec fn one_step_on(tie: Tie, to: Int) -> Int {
  goal = max(0, min(to, 300_000))
  if goal > tie.at { min(goal, tie.at + 167) } else { max(goal, tie.at - 167) }
}

// The moved tie takes that step whatever the slope, or as much of it as brings it against another.
pub spec fn follow_the_hand(before: [Tie], after: [Tie], move: Move?) -> Bool {
  some(Move { id, to }) = move else return true
  every was in before {
    every now in after {
      if was.id == id and now.id == id and now.at != one_step_on(was, to) {
        step = one_step_on(was, to)
        stop = if step > was.at { now.at + 5000 } else { now.at - 5000 }
        min(was.at, step) <= now.at <= max(was.at, step)
          and (any other in before { other.at == stop } or any other in after { other.at == stop })
      }
    }
  }
}

// Any other tie stays put unless the slope beats its grip. Then it goes downhill, unless another
// stops it.
pub spec fn obey_the_slope(
  before: [Tie],
  after: [Tie],
  outline: Outline,
  bare_grip: Int,
  move: Move?,
) -> Bool {
  every was in before {
    every now in after {
      if now.id == was.id and not is_being_moved(was, move) {
        // A pull comes before the slipping, so the tie holds on with its new loop.
        pulled = Tie { ..now, at: was.at }
        if not slope_beats_grip(pulled, outline, bare_grip) {
          now.at == was.at
        } else if now.at == was.at {
          stop = just_downhill_of(was, outline)
          any other in before { other.at == stop } or any other in after { other.at == stop }
        } else {
          (now.at < was.at) == (slope_beneath(outline, was.at) > 0)
        }
      }
    }
  }
}
