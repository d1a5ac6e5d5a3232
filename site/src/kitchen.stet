// Turns what the player's hand does into what happens to the parcel. It knows nothing of the page.
import ./kitchen_laws {
  bare_grip_between, has_set, is_being_pulled, is_bound_for, is_eased_off, is_fair_hold,
  is_fair_press, is_fair_tick, ties_left_on,
}
import ./knife { Knife }
import ./pull { Ending, Pull, first_loop, is_slack_enough_to_come_off }
import ./rules/laws { are_the_same_ties, is_off_the_roll, keep_their_loops }
import ./rules/orders { can_roll }
import ./rules/outline { from_mm, mm, roll_length, to_mm }
import ./rules/parcel { Handling, Parcel, bare_grip, ticks_per_second }
import ./rules/ties { Push, Tie }
import ./rules/verdict { Verdict }
import ./scene
import ./scene { Point }

// A press this near a tie takes hold of it, and one this near the roll is on it.
const tie_reach = 7 * mm
const roll_reach = 14.0

// The roll goes no farther than this from the middle of the table.
const farthest_roll = 17.0

// How long a lost tie stays in the picture.
pub const loss_ticks = ticks_per_second * 3 / 4

// A pull that's let go is `finishing` until its loop has caught up, and a move is `carrying_on`
// until its tie has. Either tie is still in hand. `offset` is how far the tie was to the right of
// the hand at the press.
pub type Gesture =
  | pulling(Pull)
  | finishing(id: Int, ending: Ending)
  | moving(id: Int, offset: Int)
  | carrying_on(Push)
  | squeezing
  | rolling(from_y: F64)
  | cutting

pub type Tool = tie | squeeze | roll | move

pub data Loss { tie: Tie, has_snapped: Bool, age: Int = 0 }

// `opened` goes from 0 to 1 as the halves fall apart.
pub type Stage = tying | simmering | cooked(Knife) | sliced(opened: F64)

pub type Kitchen {
  pub readonly stage: Stage = :tying,
  pub readonly parcel: Parcel,
  // The parcel as it went into the pot, once it has.
  pub readonly raw: Parcel? = none,
  pub readonly has_snapped_in_pot: Bool = false,
  pub readonly hand: Point = Point {},
  pub readonly gesture: Gesture? = none,
  pub readonly rolled_by: F64 = 0.0,
  pub readonly losses: List<Loss> = [],
}
  // Once the roll has gone into the pot, the hand can hold nothing but the knife.
  claim @stage == :tying or @gesture is none | some(:cutting)

  // A brittle leaf is never rolled.
  claim if @parcel.order() == :brittle_leaf {
    @gesture is not some(:rolling(_)) and @rolled_by == 0.0
  }

  // Only a tick can move a tie or the filling. Nothing else can even take a tie off and put it back
  // somewhere else, unless the player has eased that tie right off.
  claim every pub method except [tick] {
    identical(@parcel, Parcel { ..old @parcel, ties: @parcel.ties })
      and every tie in old @parcel.ties.all {
        @parcel.ties.all.has(tie) or is_eased_off(old self, tie)
      }
  }

  // A roll stays the order that it began as.
  claim every pub method { @parcel.order() == old @parcel.order() }

  // A tie that's taken off isn't lost, so its string is spare again.
  claim every pub method except [tick] { @parcel.ties.lost_count == old @parcel.ties.lost_count }

  // Only a tick in the pot can snap a tie there, and nothing makes the kitchen forget it.
  claim @stage != :tying or not @has_snapped_in_pot
  claim every pub method except [tick] { @has_snapped_in_pot == old @has_snapped_in_pot }

  // Only a press can add a tie.
  claim every pub method except [press, press_at, tick] {
    every tie in @parcel.ties.all { (old @parcel.ties.all).has(tie) }
  }

  // However long a pull is held, it goes by how things stood at the press.
  claim every pub method except [press, press_at] {
    if @gesture is some(:pulling(_)) { identical(@gesture, old @gesture) }
  }

  // Once it's let go, only these can change what it comes to, or end it before it gets there.
  claim every pub method except [press, press_at, simmer, stop] {
    if old @gesture is some(:finishing(id, ending)) { is_bound_for(self, id, ending) }
  }

  // Only a press can begin a move, or change how the tie lies from the hand.
  claim every pub method except [press, press_at] {
    if @gesture is some(:moving(_, _)) { identical(@gesture, old @gesture) }
  }

  // A move that's carrying on is bound for where the hand was when it let go.
  claim every pub method {
    if @gesture is some(:carrying_on(push)) { old @push() == push }
  }

  // Only these can end a move.
  claim every pub method except [press, press_at, simmer, stop, tick] {
    @push()?.id == old @push()?.id
  }

  // Moving a tie changes no loop, and takes no tie off, however slack it is.
  claim every pub method except [press, press_at, tick] {
    if old @push() is not none { identical(@parcel, old @parcel) }
  }

  // A cooked roll stays cooked, and nothing in it moves again.
  claim every pub method {
    if has_set(old @stage) { has_set(@stage) and identical(@parcel, old @parcel) }
  }

  // It leaves the table only for the pot, and is remembered from then on as it went in.
  claim every pub method {
    if old @stage == :tying {
      @stage == :tying or (@stage == :simmering and identical(@raw, some(@parcel)))
    } else {
      @stage != :tying and identical(@raw, old @raw)
    }
  }

pub fn Kitchen.new(take parcel: Parcel) -> Kitchen { Kitchen { parcel } }

// The place along the roll that's under a point, or none if the point is off the roll.
pub fn Kitchen.place_under(self, point: Point) -> Int? {
  radius = to_mm(@parcel.outline().radius_at(from_mm(point.x)))
  off_axis = (point.y - @rolled_by).abs()
  raised = max(0.0, radius * radius - off_axis * off_axis).sqrt()
  at = from_mm(scene.unleaned(point.x, raised))
  if 0 <= at <= roll_length and off_axis <= radius + roll_reach { at } else { none }
}

pub fn Kitchen.tie_near(self, at: Int) -> Tie? {
  nearest = try @parcel.ties.all.min_by(tie => (tie.at - at).abs())
  if (nearest.at - at).abs() <= tie_reach { nearest } else { none }
}

// Whether a press there would add a tie, but for want of string.
pub fn Kitchen.lacks_string_for(self, at: Int, tool: Tool) -> Bool {
  @stage == :tying and tool == :tie and @tie_near(at) is none and @parcel.ties.is_out_of_string()
}

pub fn Kitchen.held_tie(self) -> Tie? {
  match @gesture {
    some(:pulling(pull)) => @parcel.ties.get(pull.tie.id)
    some(:finishing(id, _)) => @parcel.ties.get(id)
    else => @parcel.ties.get(try @push()?.id)
  }
}

// The tie that the player is moving, if there is one, and where it's to go.
pub fn Kitchen.push(self) -> Push? {
  claim (result is not none) == (@gesture is some(:moving(_, _) | :carrying_on(_)))
  claim if @gesture is some(:carrying_on(push)) { result == push }
  claim if @gesture is some(:moving(id, offset)) {
    result is some(push) and push.id == id and push.to == from_mm(@hand.x) + offset
  }

  match @gesture {
    some(:moving(id, offset)) => Push { id, to: from_mm(@hand.x) + offset }
    some(:carrying_on(push)) => push
    else => none
  }
}

// Whether the player has hold of something, and hasn't let go yet.
pub fn Kitchen.is_pressed(self) -> Bool {
  @gesture is not none | some(:finishing(_, _) | :carrying_on(_))
}

// Whether the tie is so loose that it would come off if its pull were stopped now.
pub fn Kitchen.is_undone(self, tie: Tie) -> Bool {
  is_eased = match @gesture {
    some(:pulling(pull)) => pull.tie.id == tie.id and @hand.y < pull.from_y
    some(:finishing(id, :taken_off)) => id == tie.id
    else => false
  }

  is_eased and is_slack_enough_to_come_off(tie, @parcel)
}

// Presses at a place along the roll. Returns whether that took hold of anything.
pub fn Kitchen.press_at(edit self, at: Int, tool: Tool) -> Bool {
  claim is_fair_press(old self, self, tool)
  claim is_fair_hold(self, tool)
  claim every tie in @parcel.ties.all { (old @parcel.ties.all).has(tie) or tie.at == at }

  @put_hand_down(Point { x: to_mm(at) }, at, tool)
}

// Presses on a point of the picture. Returns whether that took hold of anything.
pub fn Kitchen.press(edit self, point: Point, tool: Tool) -> Bool {
  claim is_fair_press(old self, self, tool)
  claim is_fair_hold(self, tool)

  @put_hand_down(point, @place_under(point), tool)
}

// `place` is none if the hand is off the roll.
fn Kitchen.put_hand_down(edit self, point: Point, place: Int?, tool: Tool) -> Bool {
  @stop()
  @hand = point
  @gesture = match @stage {
    :tying => @take_hold(place, tool)
    :cooked(_) => some(:cutting)
    else => none
  }

  @gesture is not none
}

fn Kitchen.take_hold(edit self, place: Int?, tool: Tool) -> Gesture? {
  at = try place
  match tool {
    :tie => @take_tie(at)
    :squeeze => some(:squeezing)
    :roll => if can_roll(@parcel.order()) { some(:rolling(@hand.y)) } else { none }
    :move => @tie_near(at).map(tie => :moving(tie.id, tie.at - from_mm(@hand.x)))
  }
}

fn Kitchen.take_tie(edit self, at: Int) -> Gesture? {
  tie = try (@tie_near(at) else @loop_tie(at))
  :pulling(Pull { tie, from_y: @hand.y, parcel: @parcel })
}

fn Kitchen.loop_tie(edit self, at: Int) -> Tie? {
  id = try @parcel.ties.add(at, first_loop(@parcel, at))
  @parcel.ties.get(id)
}

pub fn Kitchen.move_hand(edit self, point: Point) {
  if @gesture is some(:finishing(_, _)) { return }
  @hand = point
  if @gesture == :cutting and edit @stage is :cooked(knife) { knife.draw_to(point.x) }
}

// Lets go. A pull or a move carries on to where the hand left it, and any other gesture just ends.
pub fn Kitchen.release(edit self) {
  claim if old @gesture is some(:pulling(pull)) {
    ending = pull.ending(old @hand.y)
    is_bound_for(self, pull.tie.id, ending)
      and (ending == :taken_off or identical(@parcel, old @parcel))
  }

  claim if old @push() is some(push) { identical(@gesture, some(:carrying_on(push))) }

  if @gesture is some(:pulling(pull)) { @gesture = :finishing(pull.tie.id, pull.ending(@hand.y)) }
  if @push() is some(push) { @gesture = :carrying_on(push) }
  if @is_pressed() { @stop() } else { @end_finished_pull() }
}

// Ends a pull that was let go, if it has come to its ending.
fn Kitchen.end_finished_pull(edit self) {
  claim @parcel.ties.all == ties_left_on(old self)
  claim @gesture is none or identical(self, old self)

  some(:finishing(_, ending)) = @gesture else return
  tie = @held_tie() else return
  if ending == :tied(tie.loop_radius) or @is_undone(tie) { @stop() }
}

// Ends the gesture where it is, even a pull or a move that hasn't caught up with the hand.
pub fn Kitchen.stop(edit self) {
  if @held_tie() is some(tie) and @is_undone(tie) { @parcel.ties.remove(tie.id) }
  @gesture = none
}

pub fn Kitchen.simmer(edit self) {
  if @stage != :tying { return }
  @stop()
  @raw = @parcel
  @stage = :simmering
}

pub fn Kitchen.slice(edit self) {
  if edit @stage is :cooked(knife) { knife.draw_through() }
}

pub fn Kitchen.verdict(self) -> Verdict? {
  claim if result is some(verdict) { verdict.has_snapped == @has_snapped_in_pot }

  if @stage is not :sliced(_) { return none }
  Verdict.of(try @raw, @parcel, has_snapped: @has_snapped_in_pot)
}

// Returns the ties that were lost in this tick.
pub fn Kitchen.tick(edit self) -> List<Loss> {
  claim is_fair_tick(old self, ties_left_on(old self), self, result.map(loss => loss.tie))
  claim every loss in result { loss.has_snapped == not is_off_the_roll(loss.tie) }
  claim @parcel.ties.lost_count == old @parcel.ties.lost_count + result.size
  claim @has_snapped_in_pot
    == (old @has_snapped_in_pot
      or (old @stage == :simmering and any loss in result { loss.has_snapped }))

  // While a tie is moved, every string is still on the roll with the same loop, or reported lost.
  claim if old @push() is not none {
    ties_after = @parcel.ties.all + result.map(loss => loss.tie)
    are_the_same_ties(old @parcel.ties.all, ties_after)
      and keep_their_loops(old @parcel.ties.all, ties_after)
  }

  // A move ends by itself just when its tie is lost, or was let go and gets no farther.
  claim if old @push() is some(push) and old @parcel.ties.get(push.id) is some(was) {
    now = @parcel.ties.get(push.id)
    (@push() is none) == (now is none or (old @gesture is some(:carrying_on(_)) and now == was))
  }

  // The roll comes out of the pot in the tick that cooks it through.
  claim if old @stage == :simmering { has_set(@stage) == @parcel.is_cooked() }

  @end_finished_pull()
  held = @held_tie()
  is_in_pot = @stage == :simmering
  lost = @tick_parcel().map(tie => Loss { tie, has_snapped: 0 <= tie.at <= roll_length })

  // Nothing below touches the roll, and saying this here keeps the proof quick.
  prove is_fair_tick(old self, ties_left_on(old self), self, lost.map(loss => loss.tie))
  @tick_slicing()
  for edit loss in @losses { loss.age += 1 }
  @losses.retain(loss => loss.age < loss_ticks)
  @losses.extend(lost)
  if is_in_pot and lost.any(loss => loss.has_snapped) { @has_snapped_in_pot = true }
  if held is not none and @held_tie() is none { @gesture = none }

  // A move that was let go is over once its tie gets no farther.
  if @gesture is some(:carrying_on(_)) and @held_tie() == held { @gesture = none }
  lost
}

fn Kitchen.tick_parcel(edit self) -> List<Tie> {
  claim is_fair_tick(old self, old @parcel.ties.all, self, result)
  claim @parcel.ties.lost_count == old @parcel.ties.lost_count + result.size

  handling = @follow_hand()
  match @stage {
    :tying => @parcel.tick(handling, push: @push())
    :simmering => {
      lost = @parcel.tick(:simmered)
      if @parcel.is_cooked() { @stage = :cooked(Knife()) }
      lost
    }
    // Cooked rice has set.
    :cooked(_) | :sliced(_) => []
  }
}

fn Kitchen.tick_slicing(edit self) {
  match edit @stage {
    :cooked(knife) => knife.tick()
    :sliced(opened) => opened = min(1.0, opened + 1.0 / F64(ticks_per_second))
    else => {}
  }

  if @stage is :cooked(knife) and knife.is_through() { @stage = :sliced(0.0) }
}

fn Kitchen.follow_hand(edit self) -> Handling {
  claim identical(@stage, old @stage)
  claim @push() == old @push()
  claim identical(@parcel, Parcel { ..old @parcel, ties: @parcel.ties })
  claim @stage == :tying or identical(@parcel, old @parcel)
  claim if @stage == :tying { bare_grip(result) == bare_grip_between(old self, self) }
  claim @parcel.ties.all.size == old @parcel.ties.all.size
  claim every i, tie in old @parcel.ties.all {
    now = @parcel.ties.all[i]
    now == tie
      or (is_being_pulled(old self, tie.id) and now == Tie { ..tie, loop_radius: now.loop_radius })
  }

  @draw_in_loop()
  match copy @gesture {
    some(:squeezing) => :squeezed(@place_of_hand())
    // A roll under a palm goes half as far as the palm does.
    some(:rolling(from_y)) => @roll_toward((@hand.y - from_y) / 2.0)
    else => @roll_toward(0.0)
  }
}

fn Kitchen.draw_in_loop(edit self) {
  tie = @held_tie() else return
  loop_radius = match @gesture {
    some(:pulling(pull)) => pull.next_loop(@hand.y, tie, @parcel)
    some(:finishing(_, ending)) => ending.next_loop(tie, @parcel)
    else => return
  }

  @parcel.ties.set_loop(tie.id, loop_radius)
}

pub fn Kitchen.place_of_hand(self) -> Int { from_mm(@hand.x).clamp(0, roll_length) }

fn Kitchen.roll_toward(edit self, y: F64) -> Handling {
  proved require y == 0.0 or @gesture is some(:rolling(_))

  gap = y.clamp(-farthest_roll, farthest_roll) - @rolled_by
  from = @rolled_by
  if gap.abs() >= 0.05 { @rolled_by += gap * 0.07 }
  distance = @rolled_by - from
  if distance.abs() > 0.0 { :rolled(distance) } else { :resting }
}
