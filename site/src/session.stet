// The page's state, and the things that its controls can do to it.
import extra/undo { History }
import widgets/toasts
import ./kept_bests
import ./kitchen { Kitchen, Loss, Tool }
import ./rules/orders { Order, can_roll }
import ./rules/parcel { Parcel, ticks_per_second }
import ./rules/ties { breaking_tension }
import ./scene { Point }
import ./sounds
import ./starting_rolls { bare_roll, first_roll, roll_for }

// A hidden tab gets no frames, so a longer gap than this counts as this long.
const longest_frame_ms = 100.0
const tick_ms = 1000.0 / F64(ticks_per_second)

// A tie creaks each time that its loop changes by this many micrometers.
const creak_length = 500

pub var current = first_kitchen()

pub var tool = Tool.tie
pub var shows_inside = false
pub var is_first_roll = true
var rolls_made = 1
pub live outline = @current.parcel.outline()
pub live order = @current.parcel.order()
pub live can_peek = @current.stage is not :sliced(_)

// The hint that shows how to pull stays until the player has taken hold of something.
pub var has_begun = false

// The pointer that began the gesture, unless the keys did. No other can move the hand or let go.
var pointer_id: Int? = none
pub live is_pointer_down = @pointer_id is not none

data Snapshot { parcel: Parcel, is_first_roll: Bool }

// The roll as it was before each gesture, and before each new roll.
var history = History<Snapshot>.new(max_steps: 100)
pub live can_undo = @current.stage == :tying and @history.can_undo()

fn first_kitchen() -> Kitchen { Kitchen(first_roll()) }

// A roll that has gone into the pot is remembered raw.
fn snapshot() -> Snapshot {
  Snapshot { parcel: @current.raw else @current.parcel, is_first_roll: @is_first_roll }
}

pub fn can_choose(chosen: Tool) -> Bool {
  @current.stage == :tying and (chosen != :roll or can_roll(@order))
}

pub fn choose(chosen: Tool) {
  if not can_choose(chosen) { return }
  stop()
  @tool = chosen
}

pub fn toggle_inside() {
  if @can_peek { @shows_inside = not @shows_inside }
}

// A second finger doesn't take over from one that has hold of something.
pub fn press_pointer(id: Int, point: Point) {
  if @pointer_id is not none and @current.is_pressed() { return }
  begin_gesture(id, @current.place_under(point), () => @current.press(point, @tool))
}

pub fn move_pointer(id: Int, point: Point) {
  if @pointer_id == id { move_hand(point) }
}

pub fn lift_pointer(id: Int) {
  if @pointer_id != id { return }
  let_go()
  @pointer_id = none
}

pub fn cancel_pointer(id: Int) {
  if @pointer_id == id { stop() }
}

pub fn press_at(at: Int) { begin_gesture(none, at, () => @current.press_at(at, @tool)) }

fn begin_gesture(pointer: Int?, place: Int?, take_hold: fn() -> Bool) {
  stop()
  @pointer_id = pointer
  before = snapshot()
  if not take_hold() {
    if place is some(at) and @current.lacks_string_for(at, @tool) { report_no_string() }
    return
  }

  if @current.stage == :tying { @history.record(before) }
  @has_begun = true
}

pub fn move_hand(point: Point) { @current.move_hand(point) }

pub fn let_go() { @current.let_go() }

pub fn stop() {
  @current.stop()
  @pointer_id = none
}

pub fn undo() {
  if not @can_undo { return }
  var restored = snapshot()
  @history.undo(edit restored)
  @current = Kitchen(restored.parcel)
  @is_first_roll = restored.is_first_roll
  if not can_choose(@tool) { @tool = :tie }
}

pub fn simmer() {
  @current.simmer()
  @has_begun = true
}

pub fn slice() { @current.slice() }

// Goes back to the moment before the pot.
pub fn retie() {
  if @current.raw is some(raw) { @current = Kitchen(raw) }
}

// Each new roll is packed with different lumps.
pub fn start_new_roll() {
  @rolls_made += 1
  replace_roll(bare_roll(@rolls_made))
}

pub fn start_order(chosen: Order) {
  if not kept_bests.current.is_locked(chosen) { replace_roll(roll_for(chosen)) }
}

fn replace_roll(take parcel: Parcel) {
  @history.record(snapshot())
  @is_first_roll = false
  @current = Kitchen(parcel)
  @tool = :tie
}

task pass_time {
  var last_frame = await Window.next_frame(), owed_ms = 0.0
  loop {
    now = await Window.next_frame()
    owed_ms += min(now - last_frame, longest_frame_ms)
    last_frame = now
    ticks = (owed_ms / tick_ms).to_int_clamped(0, ticks_per_second)
    owed_ms -= F64(ticks) * tick_ms
    advance(ticks)
  }
}

fn advance(ticks: Int) {
  var next = @current
  for _ in 0..ticks {
    for loss in next.tick() { report(loss) }
  }

  if has_creaked(@current, next) and next.tie_in_hand() is some(tie) {
    sounds.creak(100 * tie.tension(@outline) / breaking_tension(@order))
  }

  is_just_sliced = @current.stage is :cooked(_) and next.stage is :sliced(_)
  if is_just_sliced and @order is not none { kept_bests.record(next) }
  if next != @current { @current = next }
}

fn has_creaked(before: Kitchen, after: Kitchen) -> Bool {
  notch_before = before.tie_in_hand().map(tie => tie.loop_radius / creak_length)
  notch_before != after.tie_in_hand().map(tie => tie.loop_radius / creak_length)
}

fn report(loss: Loss) {
  if loss.has_snapped { sounds.snap() }
  toasts.show(
    if loss.has_snapped { "A tie snapped." } else { "A tie slid off the end." },
    kind: :warning,
    duration: 3s,
  )
}

// A pull by keyboard is several presses, and a toast for each would bury a phone's controls.
action report_no_string() {
  skip if running

  toasts.show("No string left.", kind: :warning, duration: 3s)
  await sleep(2s)
}

// A button that's lifted while another window has the focus is never reported, so nothing would
// end its gesture.
task stop_on_leaving {
  loop {
    await Window.wait_for(["blur"])
    stop()
  }
}
