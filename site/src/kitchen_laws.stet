// The words that the kitchen's claims use. As in rules/laws.stet, none of this is built into the
// page, and its numbers are written out on purpose.
import ./kitchen { Kitchen, Stage, Tool }
import ./pull { Ending }
import ./rules/laws {
  are_the_same_ties, follow_the_hand, keep_their_order, obey_the_slope, only_lose_what_fails,
  radius_beneath, tension_in,
}
import ./rules/parcel { bare_grip }
import ./rules/ties { Tie }

pub spec fn has_set(stage: Stage) -> Bool { stage is :cooked(_) | :sliced(_) }

pub spec fn is_being_pulled(kitchen: Kitchen, id: Int) -> Bool {
  match kitchen.gesture {
    some(:holding(:pull(pull))) => pull.tie.id == id
    some(:finishing(:pull(held, _))) => held == id
    else => false
  }
}

pub spec fn is_eased_off(kitchen: Kitchen, tie: Tie) -> Bool {
  is_being_pulled(kitchen, tie.id)
    and tie.loop_radius >= radius_beneath(kitchen.parcel.outline(), tie.at) + 4000
}

// The pull is on its way to that ending, or it's over, and has left that loop or no tie at all.
pub spec fn is_bound_for(kitchen: Kitchen, id: Int, ending: Ending) -> Bool {
  if kitchen.gesture is some(gesture) { return identical(gesture, :finishing(:pull(id, ending))) }
  every tie in kitchen.parcel.ties.all { tie.id != id or ending == :tied(tie.loop_radius) }
}

// The only tie that a press can add is a new, slack one, which is then in hand.
pub spec fn is_fair_press(before: Kitchen, after: Kitchen, tool: Tool) -> Bool {
  every tie in after.parcel.ties.all {
    before.parcel.ties.all.has(tie)
      or (tool == :tie
        and is_being_pulled(after, tie.id)
        and tension_in(tie, after.parcel.outline()) == 0
        and every was in before.parcel.ties.all { was.id != tie.id })
  }
}

// Only Move begins a move, and it begins nothing else. The tie is then wanted just where it is.
pub spec fn is_fair_hold(after: Kitchen, tool: Tool) -> Bool {
  match after.current_move() {
    some(move) => tool == :move
      and any tie in after.parcel.ties.all { tie.id == move.id and tie.at == move.to }
    none => tool != :move or after.gesture is none | some(:cutting)
  }
}

// A roll is wet in the pot, and on the table it's rolling whenever it moves.
pub spec fn bare_grip_between(before: Kitchen, after: Kitchen) -> Int {
  if before.stage == :simmering { return bare_grip(:simmered) }
  distance = after.rolled_by - before.rolled_by
  bare_grip(if distance.abs() > 0.0 { :rolled(distance) } else { :resting })
}

// A tick begins by taking off a tie that was let go to come off, once that's been eased far enough.
pub spec fn ties_left_on(kitchen: Kitchen) -> [Tie] {
  ties = kitchen.parcel.ties.all
  some(:finishing(:pull(id, :taken_off))) = kitchen.gesture else return ties
  if any tie in ties { is_eased_off(kitchen, tie) } {
    ties.filter(tie => tie.id != id)
  } else {
    ties
  }
}

pub spec fn is_fair_tick(before: Kitchen, ties_before: [Tie], after: Kitchen, lost: [Tie]) -> Bool {
  if has_set(before.stage) {
    return identical(after.parcel, before.parcel) and lost.size == 0
  }

  ties_after = after.parcel.ties.all + lost
  outline = after.parcel.outline()
  are_the_same_ties(ties_before, ties_after)
    and keep_their_order(ties_before, ties_after)
    and obey_the_slope(
      ties_before,
      ties_after,
      outline,
      bare_grip_between(before, after),
      before.current_move(),
    )
    and follow_the_hand(ties_before, ties_after, before.current_move())
    and only_lose_what_fails(after.parcel.ties.all, lost, outline, before.parcel.order())
    and every was in ties_before {
      every now in ties_after {
        if now.id == was.id {
          now.loop_radius == was.loop_radius or is_being_pulled(before, was.id)
        }
      }
    }
}
