// The whole parcel, and what happens to it in one tick of time.
import ./filling { Filling }
import ./flow
import ./laws {
  are_the_same_ties, follow_the_hand, keep_their_loops, keep_their_order, obey_the_slope,
  only_lose_what_fails,
}
import ./orders { Order }
import ./outline { Outline, middle_of, radius_around, to_mm }
import ./packing { Packing }
import ./ties { Move, Surface, Tie, Ties }

pub const ticks_per_second = 240
pub const simmer_hours = 8
pub const simmer_ticks = 12 * ticks_per_second

// A cooked portion takes this many thousandths more room than a raw one.
const full_swell = 210

// The width in millimeters and the pressure of a squeeze, and the share of it that each tick
// leaves.
const finger_width = 13.0
const finger_pressure = 11.0
const denting = 0.0004

// Each millimeter of rolling takes away this share of the lumps.
const smoothing = 0.01

// What's being done to the parcel. `rolled` has the millimeters that it's rolled in this tick.
pub type Handling = resting | squeezed(at: Int) | rolled(distance: F64) | simmered

pub data Parcel { filling: Filling, packing: Packing, ties: Ties, ticks_simmered: Int = 0 }
  where 0 <= ticks_simmered <= simmer_ticks

pub fn Parcel.new(packing: Packing, order: Order? = none) -> Parcel {
  var parcel = Parcel { filling: Filling(), packing, ties: Ties(order: order) }
  parcel.settle()
  parcel
}

pub fn Parcel.order(self) -> Order? { @ties.order }

// The rice swells quickly at first, and hardly at all by the end.
pub fn Parcel.swell(self) -> Int {
  claim 1000 <= result <= 1210
  claim if @ticks_simmered == 0 { result == 1000 }
  claim if @is_cooked() { result == 1210 }

  ticks_left = simmer_ticks - @ticks_simmered
  1000 + full_swell - full_swell * ticks_left * ticks_left / (simmer_ticks * simmer_ticks)
}

pub fn Parcel.outline(self) -> Outline {
  // The claims about ties call this, and would say nothing of a roll on which it panicked.
  claim never panics

  // The square of a section's radius goes with the room that its rice and bean take.
  claim every i, radius in result.radii {
    room = (@filling.rice[i] + @filling.bean[i]) * 125 * @swell()
    radius >= 0 and radius * radius <= room < (radius + 1) * (radius + 1)
  }

  Outline.of(@filling, @swell())
}

// The radius of the bean center in each section.
pub fn Parcel.bean_radii(self) -> List<Int> {
  @filling.bean.map(portions => radius_around(portions, @swell()))
}

pub fn Parcel.cooked_share(self) -> F64 { F64(@ticks_simmered) / F64(simmer_ticks) }

pub fn Parcel.is_cooked(self) -> Bool { @ticks_simmered >= simmer_ticks }

// Leaves the parcel alone for long enough that it all but stops moving.
pub fn Parcel.settle(edit self) {
  for _ in 0..3 * ticks_per_second { _ = @tick(:resting) }
}

table surface_for(handling: Handling) -> Surface {
  :simmered  => :wet
  :rolled(_) => :rolling
  else       => :dry
}

// This is what the claims expect of `surface_for`, and has to stay apart from it.
pub spec fn bare_grip(handling: Handling) -> Int {
  match handling {
    :resting | :squeezed(_) => 220
    :simmered => 150
    :rolled(_) => 90
  }
}

// Returns the ties that snapped or slid off.
pub fn Parcel.tick(edit self, handling: Handling, move: Move? = none) -> List<Tie> {
  claim @filling.rice.sum() == 900_000 and @filling.bean.sum() == 300_000

  // Only the pot cooks it.
  claim @ticks_simmered
    == min(old @ticks_simmered + if handling == :simmered { 1 } else { 0 }, simmer_ticks)

  claim are_the_same_ties(old @ties.all, @ties.all + result)
  claim keep_their_loops(old @ties.all, @ties.all + result)
  claim keep_their_order(old @ties.all, @ties.all + result)
  claim obey_the_slope(old @ties.all, @ties.all + result, @outline(), bare_grip(handling), move)
  claim follow_the_hand(old @ties.all, @ties.all + result, move)
  claim only_lose_what_fails(@ties.all, result, @outline(), @order())
  claim @order() == old @order()
  claim @ties.lost_count == old @ties.lost_count + result.size

  @work(handling)
  @shift_filling(handling)
  @ties.tick(@outline(), surface_for(handling), move: move)
}

// The lasting effects of a handling.
fn Parcel.work(edit self, handling: Handling) {
  claim identical(@ties, old @ties)

  match handling {
    :resting => {}
    :squeezed(at) => for section in 0..@filling.rice.size {
      @packing.dent(section, squeeze_on(section, at) * denting)
    }
    :rolled(distance) => @packing.smooth(min(distance.abs() * smoothing, 1.0))
    :simmered => @ticks_simmered = min(@ticks_simmered + 1, simmer_ticks)
  }
}

fn Parcel.shift_filling(edit self, handling: Handling) {
  claim identical(self, Parcel { ..old self, filling: @filling })

  outline = @outline()
  var pressures = flow.pressures(outline, @packing, @ties.all)
  if handling is :squeezed(at) {
    for section, edit pressure in pressures { pressure += squeeze_on(section, at) }
  }

  @filling.shift(flow.flows(@filling, outline, pressures))
}

fn squeeze_on(section: Int, at: Int) -> F64 {
  away = to_mm(middle_of(section) - at) / finger_width
  finger_pressure * (-away * away / 2.0).exp()
}
