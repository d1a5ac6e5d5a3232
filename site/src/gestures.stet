// What the player's hand does: it presses, drags, and then lets go or is stopped.
part of kitchen

// A press this near a tie takes hold of it, and one this near the roll is on it.
const tie_reach = 7 * mm
const roll_reach = 14.0

// The roll goes no farther than this from the middle of the table.
const farthest_roll = 17.0

// A tie is in hand from the press until its pull or move is over. The player is `holding` it until
// they let go, and it's then `finishing` until it has caught up with where the hand left it.
pub type Gesture = holding(Hold) | finishing(Goal) | squeezing | rolling(from_y: F64) | cutting

// `offset` is how far the tie was to the right of the hand at the press.
pub type Hold = pull(Pull) | move(id: Int, offset: Int)

// What a pull or a move is bound for, once it's been let go.
pub type Goal = pull(id: Int, ending: Ending) | move(Move)

pub type Tool = tie | squeeze | roll | move

// The place along the roll that's under a point, or none if the point is off the roll.
pub fn Kitchen.place_under(self, point: Point) -> Int? {
  radius = to_mm(@parcel.outline().radius_at(from_mm(point.x)))
  off_axis = (point.y - @rolled_by).abs()
  raised = max(0.0, radius * radius - off_axis * off_axis).sqrt()
  at = from_mm(scene.unleaned(point.x, raised))
  if 0 <= at <= roll_length and off_axis <= radius + roll_reach { at } else { none }
}

pub fn Kitchen.tie_near(self, at: Int) -> Tie? {
  nearest = try @parcel.ties.all.min_by(tie => (tie.at - at).abs())
  if (nearest.at - at).abs() <= tie_reach { nearest } else { none }
}

// Whether a press there would add a tie, but for want of string.
pub fn Kitchen.lacks_string_for(self, at: Int, tool: Tool) -> Bool {
  @stage == :tying and tool == :tie and @tie_near(at) is none and @parcel.ties.is_out_of_string()
}

pub fn Kitchen.tie_in_hand(self) -> Tie? { @pulled_tie() else @moved_tie() }

pub fn Kitchen.pulled_tie(self) -> Tie? {
  match @gesture {
    some(:holding(:pull(pull))) => @parcel.ties.get(pull.tie.id)
    some(:finishing(:pull(id, _))) => @parcel.ties.get(id)
    else => none
  }
}

pub fn Kitchen.moved_tie(self) -> Tie? { @parcel.ties.get(try @current_move()?.id) }

// The tie that the player is moving, if there is one, and where it's to go.
pub fn Kitchen.current_move(self) -> Move? {
  claim (result is not none) == (@gesture is some(:holding(:move(_, _)) | :finishing(:move(_))))
  claim if @gesture is some(:finishing(:move(move))) { result == move }
  claim if @gesture is some(:holding(:move(id, offset))) {
    result is some(move) and move.id == id and move.to == from_mm(@hand.x) + offset
  }

  match @gesture {
    some(:holding(:move(id, offset))) => Move { id, to: from_mm(@hand.x) + offset }
    some(:finishing(:move(move))) => move
    else => none
  }
}

// Whether the player has hold of something, and hasn't let go yet.
pub fn Kitchen.is_pressed(self) -> Bool { @gesture is not none | some(:finishing(_)) }

// Whether the tie is so loose that it would come off if its pull were stopped now.
pub fn Kitchen.is_undone(self, tie: Tie) -> Bool {
  is_eased = match @gesture {
    some(:holding(:pull(pull))) => pull.tie.id == tie.id and @hand.y < pull.from_y
    some(:finishing(:pull(id, :taken_off))) => id == tie.id
    else => false
  }

  is_eased and is_slack_enough_to_come_off(tie, @parcel)
}

// Presses at a place along the roll. Returns whether that took hold of anything.
pub fn Kitchen.press_at(edit self, at: Int, tool: Tool) -> Bool {
  claim is_fair_press(old self, self, tool)
  claim is_fair_hold(self, tool)
  claim every tie in @parcel.ties.all { (old @parcel.ties.all).has(tie) or tie.at == at }

  @put_hand_down(Point { x: to_mm(at) }, at, tool)
}

// Presses on a point of the picture. Returns whether that took hold of anything.
pub fn Kitchen.press(edit self, point: Point, tool: Tool) -> Bool {
  claim is_fair_press(old self, self, tool)
  claim is_fair_hold(self, tool)

  @put_hand_down(point, @place_under(point), tool)
}

// `place` is none if the hand is off the roll.
fn Kitchen.put_hand_down(edit self, point: Point, place: Int?, tool: Tool) -> Bool {
  @stop()
  @hand = point
  @gesture = match @stage {
    :tying => @take_hold(place, tool)
    :cooked(_) => some(:cutting)
    else => none
  }

  @gesture is not none
}

fn Kitchen.take_hold(edit self, place: Int?, tool: Tool) -> Gesture? {
  at = try place
  match tool {
    :tie => @take_tie(at)
    :squeeze => some(:squeezing)
    :roll => if can_roll(@parcel.order()) { some(:rolling(@hand.y)) } else { none }
    :move => @tie_near(at).map(tie => :holding(:move(tie.id, tie.at - from_mm(@hand.x))))
  }
}

fn Kitchen.take_tie(edit self, at: Int) -> Gesture? {
  tie = try (@tie_near(at) else @loop_tie(at))
  :holding(:pull(Pull { tie, from_y: @hand.y, parcel: @parcel }))
}

fn Kitchen.loop_tie(edit self, at: Int) -> Tie? {
  id = try @parcel.ties.add(at, first_loop(@parcel, at))
  @parcel.ties.get(id)
}

// A tie that's finishing goes by where the hand left it, and a pulled one's loose end is drawn
// there, so the hand stays put until it's over.
pub fn Kitchen.move_hand(edit self, point: Point) {
  if @gesture is some(:finishing(_)) { return }
  @hand = point
  if @gesture == :cutting and edit @stage is :cooked(knife) { knife.draw_to(point.x) }
}

// Unlike `stop`, this lets a pull or a move finish. Any other gesture just ends.
pub fn Kitchen.let_go(edit self) {
  claim if old @gesture is some(:holding(:pull(pull))) {
    ending = pull.ending(old @hand.y)
    is_bound_for(self, pull.tie.id, ending)
      and (ending == :taken_off or identical(@parcel, old @parcel))
  }

  claim if old @current_move() is some(move) { identical(@gesture, some(:finishing(:move(move)))) }

  if @gesture is some(:holding(:pull(pull))) {
    @gesture = :finishing(:pull(pull.tie.id, pull.ending(@hand.y)))
  }

  if @current_move() is some(move) { @gesture = :finishing(:move(move)) }
  if @is_pressed() { @stop() } else { @end_finished_pull() }
}

// Ends a pull that was let go, if it has come to its ending.
fn Kitchen.end_finished_pull(edit self) {
  claim @parcel.ties.all == ties_left_on(old self)
  claim @gesture is none or identical(self, old self)

  some(:finishing(:pull(_, ending))) = @gesture else return
  tie = @pulled_tie() else return
  if ending == :tied(tie.loop_radius) or @is_undone(tie) { @stop() }
}

// After a tick, whether the hand is done with the tie that it had. It is if that was lost, or if a
// move that was let go got it no farther.
fn Kitchen.is_done_with(self, was: Tie) -> Bool {
  now = @tie_in_hand() else return true
  @gesture is some(:finishing(:move(_))) and now == was
}

// Ends the gesture where it is. Unlike `let_go`, this cuts short a pull or a move that hasn't
// caught up with the hand.
pub fn Kitchen.stop(edit self) {
  if @pulled_tie() is some(tie) and @is_undone(tie) { @parcel.ties.remove(tie.id) }
  @gesture = none
}

fn Kitchen.follow_hand(edit self) -> Handling {
  claim identical(@stage, old @stage)
  claim @current_move() == old @current_move()
  claim identical(@parcel, Parcel { ..old @parcel, ties: @parcel.ties })
  claim @stage == :tying or identical(@parcel, old @parcel)
  claim if @stage == :tying { bare_grip(result) == bare_grip_between(old self, self) }
  claim @parcel.ties.all.size == old @parcel.ties.all.size
  claim every i, tie in old @parcel.ties.all {
    now = @parcel.ties.all[i]
    now == tie
      or (is_being_pulled(old self, tie.id) and now == Tie { ..tie, loop_radius: now.loop_radius })
  }

  @draw_in_loop()
  match copy @gesture {
    some(:squeezing) => :squeezed(@place_of_hand())
    // A roll under a palm goes half as far as the palm does.
    some(:rolling(from_y)) => @roll_toward((@hand.y - from_y) / 2.0)
    else => @roll_toward(0.0)
  }
}

fn Kitchen.draw_in_loop(edit self) {
  tie = @pulled_tie() else return
  loop_radius = match @gesture {
    some(:holding(:pull(pull))) => pull.next_loop(@hand.y, tie, @parcel)
    some(:finishing(:pull(_, ending))) => ending.next_loop(tie, @parcel)
    else => return
  }

  @parcel.ties.set_loop(tie.id, loop_radius)
}

pub fn Kitchen.place_of_hand(self) -> Int { from_mm(@hand.x).clamp(0, roll_length) }

fn Kitchen.roll_toward(edit self, y: F64) -> Handling {
  proved require y == 0.0 or @gesture is some(:rolling(_))

  gap = y.clamp(-farthest_roll, farthest_roll) - @rolled_by
  from = @rolled_by
  if gap.abs() >= 0.05 { @rolled_by += gap * 0.07 }
  distance = @rolled_by - from
  if distance.abs() > 0.0 { :rolled(distance) } else { :resting }
}
