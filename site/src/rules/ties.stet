// The ties, in their order along the roll. Only this file can change them, so its claims cover all
// that can happen to one: it's added, pulled, moved by hand, slips or comes off.
import ./laws {
  follow_the_hand, is_being_moved, one_step_on, are_the_same_ties, just_downhill_of,
  keep_their_order, keep_their_loops, obey_the_slope, only_lose_what_fails, slope_beats_grip,
  slope_beneath, snaps_or_slides_off, strings_given, tension_in, tight_from,
}
import ./orders { Order, string_for }
import ./outline { Outline, mm, roll_length }
import ./parcel { ticks_per_second }

// The least distance between the middles of two ties, which is when they touch.
pub const tie_width = 5 * mm

// Tension is in millinewtons.
pub const newton = 1000

pub fn breaking_tension(order: Order?) -> Int { string_for(order).snaps_past * newton }

// A snug tie holds the leaf shut, and unless it's in a crowd, has enough to spare for the swelling.
pub const snug_tension = 25 * newton

pub fn snug_limit(order: Order?) -> Int { string_for(order).snug_up_to * newton }

// The tension that a tie gains for each micrometer that its loop is stretched.
pub const stiffness = 25

// `loop_radius` is the size of the loop when nothing stretches it.
pub data Tie { key id: Int, at: Int, loop_radius: Int }

// A tie that's being moved by hand, and where the hand wants it, which may be off the roll.
pub data Move { id: Int, to: Int }

// It goes at 40 mm a second.
const move_per_tick = (40 * mm).ceil_div(ticks_per_second)

// A loose tie keeps its place on a slope up to `grip`, in thousandths.
pub table Surface | grip: Int {
  dry             | 220
  wet             | 150
  rolling         | 90
}

pub fn Tie.tension(self, outline: Outline) -> Int {
  claim result == tension_in(self, outline)

  max(0, outline.radius_at(@at) - @loop_radius) * stiffness
}

pub type Fit = loose | snug | tight

// This goes by whole newtons, so that it agrees with the number that the player is shown.
pub fn Tie.fit(self, outline: Outline, order: Order?) -> Fit {
  claim (result == :loose) == (tension_in(self, outline) < 25_000)
  claim (result == :tight) == (tension_in(self, outline) >= tight_from(order))

  shown = @tension(outline) / newton * newton
  if shown < snug_tension { :loose } else if shown <= snug_limit(order) { :snug } else { :tight }
}

// The steepest slope that the tie can hold on to. A tight one bites into the leaf, and holds more.
pub fn Tie.grip(self, outline: Outline, surface: Surface) -> Int {
  claim result >= surface.grip > 0

  surface.grip + @tension(outline) * 3 / newton
}

// A tie is lost when it snaps, or slides off an end.
pub fn Tie.is_lost(self, outline: Outline, order: Order?) -> Bool {
  claim result == snaps_or_slides_off(self, outline, order)

  @tension(outline) > breaking_tension(order) or not (0 <= @at <= roll_length)
}

// The order is kept with the ties, since it decides what string they're made of, and how much
// of it there is.
pub type Ties {
  pub readonly order: Order?,
  pub readonly all: List<Tie>,
  pub readonly lost_count: Int,
  next_id: Int,
}
  // The list goes from left to right, and no two ties overlap or share an id.
  claim every right in 0..@all.size {
    every left in 0..right {
      @all[left].at + tie_width <= @all[right].at and @all[left].id != @all[right].id
    }
  }
  claim every tie in @all { tie.id < @next_id }
  claim every method { @order == old @order }

  // No string is used that wasn't given, and only a tick can lose one.
  claim @lost_count >= 0
  claim if @order is some(order) { @all.size + @lost_count <= strings_given(order) }
  claim every pub method except [tick] { @lost_count == old @lost_count }

pub data Strings { spare: Int, tied: Int, lost: Int }

pub fn Ties.new(order: Order? = none) -> Ties { Ties { order, all: [], lost_count: 0, next_id: 1 } }

pub fn Ties.get(self, id: Int) -> Tie? { @all.first_where(tie => tie.id == id) }

// Free play has no end of string, and isn't counted.
pub fn Ties.strings(self) -> Strings? {
  claim (result is none) == (@order is none)
  claim if result is some(strings) and @order is some(order) {
    strings.spare + strings.tied + strings.lost == strings_given(order)
      and strings.spare >= 0
      and strings.lost >= 0
      and strings.tied == @all.size
      and strings.lost == @lost_count
  }

  order = try @order
  Strings { spare: order.strings - @all.size - @lost_count, tied: @all.size, lost: @lost_count }
}

pub fn Ties.is_out_of_string(self) -> Bool {
  claim result == (@order is some(order) and @all.size + @lost_count == strings_given(order))

  @strings()?.spare == 0
}

pub fn Ties.has_room_at(self, at: Int) -> Bool {
  claim result == (0 <= at <= 300_000 and every tie in @all { (tie.at - at).abs() >= 5000 })

  0 <= at <= roll_length and @all.all(tie => (tie.at - at).abs() >= tie_width)
}

// Returns the new tie's id, or none if there's no room or no string for it.
pub fn Ties.add(edit self, at: Int, loop_radius: Int) -> Int? {
  claim (result is not none) == (old @has_room_at(at) and not old @is_out_of_string())
  claim match result {
    some(id) => any place in 0..=old @all.size {
      @all == (old @all)[..place] + [Tie { id, at, loop_radius }] + (old @all)[place..]
    }
    none => identical(self, old self)
  }

  if not @has_room_at(at) or @is_out_of_string() { return none }
  id = @next_id
  place = @all.find_where(tie => tie.at > at) else @all.size
  @all.insert(place, Tie { id, at, loop_radius })
  @next_id += 1
  id
}

// Pulling on a tie changes its own loop, and moves no tie.
pub fn Ties.set_loop(edit self, id: Int, loop_radius: Int) {
  claim @all.size == old @all.size
  claim every i, tie in old @all {
    @all[i] == if tie.id == id { Tie { ..tie, loop_radius } } else { tie }
  }

  index = @all.find_where(tie => tie.id == id) else return
  @all[index].loop_radius = loop_radius
}

pub fn Ties.remove(edit self, id: Int) {
  claim @all == (old @all).filter(tie => tie.id != id)

  @all.retain(tie => tie.id != id)
}

// Lets the ties slip or be moved for one tick, and returns those that snapped or slid off.
pub fn Ties.tick(edit self, outline: Outline, surface: Surface, move: Move? = none) -> List<Tie> {
  claim are_the_same_ties(old @all, @all + result)
  claim keep_their_loops(old @all, @all + result)
  claim keep_their_order(old @all, @all + result)
  claim obey_the_slope(old @all, @all + result, outline, surface.grip, move)
  claim follow_the_hand(old @all, @all + result, move)
  claim only_lose_what_fails(@all, result, outline, @order)
  claim @lost_count == old @lost_count + result.size

  @slip(outline, surface, move: move)

  // Shedding deals each tie into just one of the two lists.
  proof permutation_partition(
    @all,
    tie => not snaps_or_slides_off(tie, outline, @order),
    tie => snaps_or_slides_off(tie, outline, @order),
  )

  @shed(outline)
}

// Takes off the ties that are lost, and returns them.
fn Ties.shed(edit self, outline: Outline) -> List<Tie> {
  claim @all == (old @all).filter(tie => not snaps_or_slides_off(tie, outline, @order))
  claim result == (old @all).filter(tie => snaps_or_slides_off(tie, outline, @order))
  claim @lost_count == old @lost_count + result.size

  lost = @all.filter(tie => tie.is_lost(outline, @order))
  @all.retain(tie => not tie.is_lost(outline, @order))
  @lost_count += lost.size
  lost
}

// Lets each tie slip for one tick, or follow the hand if it's the one that's being moved. Either
// way it stops when it meets a neighbor, and never takes that along.
fn Ties.slip(edit self, outline: Outline, surface: Surface, move: Move? = none) {
  // Each tie keeps its place in the list, which is in order, so no two can trade places.
  claim @all.size == old @all.size
  claim every i, tie in old @all { @all[i] == Tie { ..tie, at: @all[i].at } }

  // Any tie but the moved one goes nowhere unless the slope beats its grip, and never uphill.
  claim every i, tie in old @all {
    is_being_moved(tie, move)
      or @all[i].at == tie.at
      or slope_beats_grip(tie, outline, surface.grip)
  }

  claim every i, tie in old @all {
    is_being_moved(tie, move)
      or if slope_beneath(outline, tie.at) > 0 {
        @all[i].at <= tie.at
      } else {
        @all[i].at >= tie.at
      }
  }

  // Then it does move, unless the neighbor on its downhill side is touching it.
  claim every i, tie in old @all {
    if not is_being_moved(tie, move)
        and slope_beats_grip(tie, outline, surface.grip)
        and @all[i].at == tie.at {
      (i > 0 and @all[i - 1].at == just_downhill_of(tie, outline))
        or (i + 1 < @all.size and (old @all)[i + 1].at == just_downhill_of(tie, outline))
    }
  }

  // The moved tie takes its step, or stops short against the neighbor on that side.
  claim every i, tie in old @all {
    if move is some(Move { id, to }) and id == tie.id {
      (step, at) = (one_step_on(tie, to), @all[i].at)
      at == step
        or (step < at <= tie.at and i > 0 and @all[i - 1].at == at - 5000)
        or (tie.at <= at < step and i + 1 < @all.size and (old @all)[i + 1].at == at + 5000)
    }
  }

  for i in 0..@all.size {
    var at = @all[i].at + match move {
      some(Move { id, to }) if id == @all[i].id => step_toward(@all[i], to)
      else => slide(@all[i], outline, surface)
    }

    if i > 0 { at = max(at, @all[i - 1].at + tie_width) }
    if i + 1 < @all.size { at = min(at, @all[i + 1].at - tie_width) }
    @all[i].at = at
  }
}

// How far a tie would go in one tick if nothing were in its way. A steeper slope takes it faster.
fn slide(tie: Tie, outline: Outline, surface: Surface) -> Int {
  slope = outline.slope_at(tie.at)
  excess = slope.abs() - tie.grip(outline, surface)
  if excess <= 0 { 0 } else if slope > 0 { -excess } else { excess }
}

// How far the hand would take a tie in one tick if no other were in its way.
fn step_toward(tie: Tie, to: Int) -> Int {
  (to.clamp(0, roll_length) - tie.at).clamp(-move_per_tick, move_per_tick)
}
