import ./rules/helpers { tensions }
import ./rules/orders { Order }
import ./rules/packing { Packing }
import ./rules/ties { Strings, newton }
import ./starting_rolls { first_roll, roll_for }

fn bare_kitchen() -> Kitchen { Kitchen(Parcel(Packing.even())) }

fn Kitchen.run(edit self, seconds: Int) {
  for _ in 0..seconds * ticks_per_second { _ = @tick() }
}

// Presses on the roll's axis, drags down, and keeps hold for three seconds.
fn Kitchen.hold(edit self, x: F64, distance: F64) {
  expect @press(Point { x }, :tie)
  @move_hand(Point { x, y: distance })
  @run(3)
}

// Presses, drags down at an even pace for some ticks, and lets go.
fn Kitchen.pull(edit self, x: Int, distance: Int, ticks: Int) {
  expect @press_at(x * mm, :tie)
  for tick in 0..ticks {
    @move_hand(Point { x: F64(x), y: F64(distance * tick) / F64(ticks) })
    _ = @tick()
  }

  @move_hand(Point { x: F64(x), y: F64(distance) })
  @let_go()
}

fn Kitchen.places(self) -> List<Int> { @parcel.ties.all.map(tie => tie.at) }

// Takes hold with Move, and keeps the hand that far to the right. Both are in millimeters.
fn Kitchen.drag_tie(edit self, from: Int, distance: Int) {
  expect @press_at(from * mm, :move)
  @move_hand(Point { x: F64(from + distance) })
}

type Place = Int where 0 <= it <= 300_000

fn Kitchen.tensions(self) -> List<Int> { tensions(@parcel) }

test "simmering stops the pull in hand, takes twelve seconds, and leaves the roll set" {
  var kitchen = bare_kitchen()
  kitchen.hold(150.0, 40.0)
  kitchen.simmer()
  expect kitchen.gesture is none and not kitchen.press(Point { x: 80.0 }, :tie)
  kitchen.run(11)
  expect kitchen.stage == :simmering
  kitchen.run(1)
  cooked = copy kitchen.parcel
  kitchen.simmer()
  kitchen.run(1)
  expect kitchen.stage is :cooked(_) and kitchen.parcel == cooked
}

test "only a cooked roll can be sliced, and a cut that's left halfway can be taken up again" {
  var kitchen = bare_kitchen()
  kitchen.slice()
  kitchen.simmer()
  kitchen.slice()
  kitchen.run(14)
  expect kitchen.stage == :cooked(Knife()) and kitchen.verdict() is none

  kitchen.hold(120.0, 0.0)
  kitchen.hold(40.0, 0.0)
  expect kitchen.stage is :cooked(knife) and knife.at == 120.0
  kitchen.hold(290.0, 0.0)
  expect kitchen.stage == :sliced(1.0) and kitchen.verdict()?.ties_in == 0
}

test "the verdict goes by the ties that went into the pot, and how tight they were then" {
  var kitchen = bare_kitchen()
  for (at, distance) in [(60.0, 15.0), (150.0, 80.0), (240.5, 45.0)] {
    kitchen.hold(scene.leaned(at, 40.0), distance)
  }

  expect kitchen.tensions()[0] < 25
  kitchen.simmer()
  kitchen.run(12)
  expect kitchen.tensions()[0] >= 25
  kitchen.slice()
  kitchen.run(2)
  verdict = kitchen.verdict() else panic("it has been sliced")
  expect (verdict.ties_in, verdict.ties_out) == (3, 2)
  expect verdict.gaps.all.map(gap => gap.to) == [240, 300]
}

test "a slack tie near an end holds at rest, and slides off if the roll is rolled or simmered" {
  var kitchen = bare_kitchen()
  kitchen.hold(scene.leaned(21.0, 40.0), -15.0)
  kitchen.let_go()
  kitchen.run(2)
  expect kitchen.parcel.ties.all.map(tie => tie.at / mm) == [20]
  if each(true, false) {
    kitchen.simmer()
  } else {
    expect kitchen.press(Point { x: 150.0 }, :roll)
    kitchen.move_hand(Point { x: 150.0, y: 30.0 })
  }

  var losses = List<Loss>()
  for _ in 0..2 * ticks_per_second { losses.extend(kitchen.tick()) }
  expect losses.map(loss => (loss.tie.id, loss.has_snapped)) == [(1, false)]
}

test "a dozen gently pulled ties all come through the pot" {
  var kitchen = bare_kitchen()
  for at in 40..=260 by 20 { kitchen.hold(F64(at), 15.0) }
  kitchen.simmer()
  for _ in 0..12 * ticks_per_second { kitchen.checked_tick() }
  expect kitchen.stage is :cooked(_) and kitchen.parcel.ties.all.size == 12
}

test "a roll that's strangled by a band of ties fills out again when they come off" {
  var kitchen = bare_kitchen()
  for at in 100..200 by 8 { kitchen.hold(F64(at), 30.0) }
  for _ in 0..4 {
    for tie in copy kitchen.parcel.ties.all {
      expect kitchen.press(Point { x: to_mm(tie.at), y: -10.0 }, :tie)
      kitchen.move_hand(Point { x: to_mm(tie.at), y: 8.0 })
      for _ in 0..60 { _ = kitchen.tick() }
    }
  }

  expect kitchen.parcel.outline().radius_at(150 * mm) < 30 * mm
  var parcel = copy kitchen.parcel
  for tie in kitchen.parcel.ties.all { parcel.ties.remove(tie.id) }
  parcel.settle()
  expect parcel.outline().radii[20..80].all(radius => 38 * mm < radius < 42 * mm)
}

type Across = Int where -30 <= it <= 330
type Down = Int where -120 <= it <= 120
type Step = press(Across, Tool) | drag(Across, Down) | let_go | simmer | slice

fn Kitchen.make(edit self, step: Step) {
  match step {
    :press(x, tool) => _ = @press(Point { x: F64(x) }, tool)
    :drag(x, y) => @move_hand(Point { x: F64(x), y: F64(y) })
    :let_go => @let_go()
    :simmer => @simmer()
    :slice => @slice()
  }
}

// The ids of the ties that are also in `other`, sorted by where they are.
fn shared_ids(parcel: Parcel, other: Parcel) -> List<Int> {
  shared = parcel.ties.all.filter(tie => other.ties.get(tie.id) is not none)
  shared.sorted_by(tie => tie.at).map(tie => tie.id)
}

// Takes one tick, and checks each tie against the grip or the speed that README.md gives it.
fn Kitchen.checked_tick(edit self) {
  before = copy self
  lost = @tick().map(loss => loss.tie)
  expect shared_ids(before.parcel, @parcel) == shared_ids(@parcel, before.parcel)
  expect @parcel.ties.all.size + lost.size == before.parcel.ties.all.size

  is_rolling = @rolled_by != before.rolled_by
  slack_grip = if before.stage == :simmering { 150 } else if is_rolling { 90 } else { 220 }
  outline = @parcel.outline()
  for tie in @parcel.ties.all + lost {
    was_at = before.parcel.ties.get(tie.id)?.at else panic("a tie came from nowhere")
    slope = outline.slope_at(was_at)
    grip = slack_grip + 3 * Tie { ..tie, at: was_at }.tension(outline) / newton
    if before.current_move()?.id == tie.id {
      expect (tie.at - was_at).abs() <= 167 and 0 <= tie.at <= 300 * mm
    } else if tie.at != was_at {
      expect slope.abs() > grip and (tie.at < was_at) == (slope > 0)
    }
  }
}

test "whatever the hand does, no portion is lost, and ties keep their order and hold their grip" (
  steps: [Step; 10],
) {
  set_time_limit(120s)
  var kitchen = Kitchen(first_roll())
  for step in steps {
    kitchen.make(step)
    for _ in 0..60 { kitchen.checked_tick() }
    filling = kitchen.parcel.filling
    expect (filling.rice.sum(), filling.bean.sum()) == (900_000, 300_000)
  }
}

fn Kitchen.strings(self) -> Strings? { @parcel.ties.strings() }

test "a string that's taken off is spare again, and one that snaps or slides off is lost" {
  var kitchen = Kitchen(Parcel(Packing.even(), order: :old_string))
  kitchen.hold(100.0, 30.0)
  kitchen.hold(150.0, 30.0)
  expect kitchen.strings() == Strings { spare: 4, tied: 2, lost: 0 }
  kitchen.hold(150.0, -90.0)
  kitchen.let_go()
  expect kitchen.strings() == Strings { spare: 5, tied: 1, lost: 0 }
  kitchen.hold(200.0, 85.0)
  expect kitchen.strings() == Strings { spare: 4, tied: 1, lost: 1 }
  kitchen.hold(3.0, 10.0)
  expect kitchen.strings() == Strings { spare: 3, tied: 1, lost: 2 }
}

test "with no string spare a press adds no tie, but can still pull one or take it off" {
  var kitchen = Kitchen(Parcel(Packing.even(), order: :hurried))
  for at in 50..=250 by 50 { expect kitchen.press_at(at * mm, :tie) }
  expect not kitchen.press_at(75 * mm, :tie) and not kitchen.press(Point { x: 75.0 }, :tie)
  expect kitchen.strings() == Strings { spare: 0, tied: 5, lost: 0 }
  kitchen.hold(150.0, 40.0)
  expect kitchen.tensions()[2] > 25
  kitchen.hold(150.0, -90.0)
  expect kitchen.press_at(75 * mm, :tie)
  expect kitchen.parcel.ties.all.map(tie => tie.at / mm) == [50, 75, 100, 200, 250]
}

// The bundle is counted here by what happens to each tie, and not by subtraction.
test "whatever the hand does, each of an order's strings is accounted for" (
  order: Order,
  pulls: [(Place, Down); 12],
) {
  set_time_limit(120s)
  var kitchen = Kitchen(Parcel(Packing.even(), order: order))
  var spare = order.strings, lost = 0
  for (at, distance) in pulls {
    is_new = kitchen.tie_near(at) is none
    expect kitchen.press_at(at, :tie) == (spare > 0 or not is_new)
    if is_new and spare > 0 { spare -= 1 }
    held = copy kitchen.tie_in_hand()
    kitchen.move_hand(Point { x: to_mm(at), y: F64(distance) })
    kitchen.let_go()
    var losses = List<Loss>()
    while kitchen.gesture is not none { losses.extend(kitchen.tick()) }
    lost += losses.size
    if held is some(tie) and kitchen.parcel.ties.get(tie.id) is none {
      if not losses.any(loss => loss.tie.id == tie.id) { spare += 1 }
    }

    expect kitchen.strings() == Strings { spare, tied: kitchen.parcel.ties.all.size, lost }
  }
}

type Shove = Int where -150 <= it <= 150

test "however a crowd of ties is moved, each keeps its loop, and only a loss costs string" (
  moves: [(u8, Shove, Bool); 4],
) {
  set_time_limit(120s)
  var kitchen = Kitchen(roll_for(:hurried))
  first = copy kitchen.parcel.ties
  for (which, distance, lets_go) in moves {
    places = kitchen.places()
    if places.is_empty() { return }
    kitchen.drag_tie(places[which % places.size] / mm, distance)
    if lets_go { kitchen.let_go() }
    for _ in 0..ticks_per_second { kitchen.checked_tick() }
    ties = kitchen.parcel.ties.all
    expect ties.all(tie => tie.loop_radius == first.get(tie.id)?.loop_radius)
    expect kitchen.strings() == Strings { spare: 0, tied: ties.size, lost: 5 - ties.size }
  }
}

test "a brittle leaf can't be rolled, and every other can" {
  order = each(Order.all)
  var kitchen = Kitchen(Parcel(Packing.even(), order: order))
  expect kitchen.press_at(150 * mm, :roll) == (order != :brittle_leaf)
  kitchen.move_hand(Point { x: 150.0, y: 30.0 })
  kitchen.run(1)
  expect (kitchen.rolled_by == 0.0) == (order == :brittle_leaf)
}
