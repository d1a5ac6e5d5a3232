// These share the helpers at the top of kitchen.tests.

import ./rules/packing { Packing }
import ./starting_rolls { first_roll }

test "a press loops a loose tie, and a pull of 50 mm takes 7.5 mm off its radius" {
  var kitchen = bare_kitchen()
  radius = kitchen.parcel.outline().radius_at(150 * mm)
  kitchen.hold(150.0, 0.0)
  expect kitchen.parcel.ties.all == [Tie { id: 1, at: 150 * mm, loop_radius: radius + mm }]
  kitchen.move_hand(Point { x: 170.0, y: 50.0 })
  kitchen.run(1)
  kitchen.let_go()
  kitchen.move_hand(Point { x: 170.0, y: 90.0 })
  kitchen.run(1)
  expect kitchen.parcel.ties.all == [Tie { id: 1, at: 150 * mm, loop_radius: radius - 6500 }]
}

test "a press beside a tie takes hold of that one, and goes on from its tension" {
  var kitchen = bare_kitchen()
  kitchen.hold(150.0, 30.0)
  [first] = kitchen.tensions() else panic("there should be one tie")
  kitchen.hold(155.0, 0.0)
  expect kitchen.tensions() == [first]
  kitchen.hold(146.0, 20.0)
  expect kitchen.tensions()[0] > first + 15 and kitchen.tensions().size == 1
}

test "a press between two close ties takes hold of the nearer" {
  var kitchen = bare_kitchen()
  kitchen.hold(145.0, 0.0)
  kitchen.hold(155.0, 0.0)
  (x, id) = each((149.0, 1), (151.0, 2))
  kitchen.hold(x, 0.0)
  expect kitchen.tie_in_hand()?.id == id
}

test "a press at a place ties or squeezes exactly there, whatever the roll's shape" (
  seed: u32,
  at: Place,
) {
  var kitchen = Kitchen(Parcel(Packing.by_hand(seed)))
  expect kitchen.press_at(at, :squeeze) and kitchen.place_of_hand() == at
  for _ in 0..30 { _ = kitchen.tick() }
  expect kitchen.press_at(at, :tie) and kitchen.tie_in_hand()?.at == at
}

test "a tie that has gone slack doesn't come off at a tap" {
  var parcel = Parcel(Packing.even())
  _ = parcel.ties.add(150 * mm, 50 * mm)
  var kitchen = Kitchen(parcel)
  kitchen.hold(150.0, 0.0)
  kitchen.let_go()
  expect kitchen.parcel.ties.all.size == 1
}

test "a press off the roll does nothing" {
  var kitchen = bare_kitchen()
  (x, y) = each((150.0, 70.0), (150.0, -70.0), (-15.0, 0.0), (320.0, 0.0))
  expect not kitchen.press(Point { x, y }, each(Tool.all))
  expect kitchen.parcel.ties.all.is_empty() and kitchen.gesture is none
}

test "a tie that's eased right off comes undone when it's let go, unless it's pulled again" {
  var kitchen = bare_kitchen()
  kitchen.hold(150.0, -40.0)
  kitchen.move_hand(Point { x: 150.0, y: 20.0 })
  kitchen.run(1)
  kitchen.let_go()
  expect kitchen.parcel.ties.all.size == 1
  kitchen.hold(150.0, -60.0)
  expect kitchen.parcel.ties.all.size == 1
  kitchen.let_go()
  expect kitchen.parcel.ties.all.is_empty()
}

test "a quick flick upward is enough to take a tie off" {
  var kitchen = bare_kitchen()
  kitchen.hold(150.0, 50.0)
  expect kitchen.press(Point { x: 150.0 }, :tie)
  kitchen.move_hand(Point { x: 150.0, y: -90.0 })
  for _ in 0..ticks_per_second / 5 { _ = kitchen.tick() }
  kitchen.let_go()
  expect kitchen.parcel.ties.all.is_empty()
}

test "a jerk to a snug length doesn't snap a tie, but too long a pull does" {
  var kitchen = bare_kitchen()
  kitchen.hold(100.0, 70.0)
  expect kitchen.parcel.ties.all.size == 1
  expect kitchen.press(Point { x: 200.0 }, :tie)
  kitchen.move_hand(Point { x: 200.0, y: 104.0 })
  kitchen.run(1)
  expect kitchen.losses.map(loss => (loss.tie.id, loss.has_snapped)) == [(2, true)]
  expect kitchen.gesture is none
  kitchen.run(1)
  expect kitchen.losses.is_empty()
}

fn Kitchen.loops(self) -> List<Int> { @parcel.ties.all.map(tie => tie.loop_radius) }

fn Kitchen.loops_after_pull(self, x: Int, distance: Int, ticks: Int) -> List<Int> {
  var kitchen = copy self
  kitchen.pull(x, distance, ticks)
  kitchen.run(1)
  expect kitchen.gesture is none
  kitchen.loops()
}

// These keep clear of grandmother's ties, and of a pull so long that it may snap.
type BetweenTies = Int where 85 <= it <= 215
type FirstPull = Int where 0 <= it <= 70
type TotalPull = Int where -50 <= it <= 70

test "a drag leaves the same loops however quick it is, whether it pulls, eases or takes off" (
  x: BetweenTies,
  first: FirstPull,
  total: TotalPull,
  ticks: u8,
) {
  set_time_limit(120s)
  var kitchen = Kitchen(first_roll())
  kitchen.pull(x, first, ticks_per_second)
  expect kitchen.loops_after_pull(x, total - first, ticks)
    == kitchen.loops_after_pull(x, total - first, 2 * ticks_per_second)
}

// For a moment, a quick ease leaves more than 4 mm of slack over the groove that the tie was in.
test "a tight tie is taken off by the same length of drag, however quick it is" {
  var kitchen = bare_kitchen()
  kitchen.hold(150.0, 70.0)
  [tight] = kitchen.loops() else panic("there should be one tie")
  for ticks in [0, 30, 2 * ticks_per_second] {
    expect kitchen.loops_after_pull(150, -89, ticks) == [tight + 13_350]
    expect kitchen.loops_after_pull(150, -91, ticks).is_empty()
  }
}

test "a pull that's let go tightens or snaps just as if it were held, wherever the hand goes" {
  var held = bare_kitchen()
  expect held.press_at(150 * mm, :tie)
  held.move_hand(Point { x: 150.0, y: each(45.0, 110.0) })
  var finishing = copy held
  finishing.let_go()
  for _ in 0..2 * ticks_per_second {
    finishing.move_hand(Point { y: -100.0 })
    expect finishing.tick() == held.tick()
    expect finishing.parcel == held.parcel
  }

  expect finishing.gesture is none
}

test "a pull that's stopped while it's finishing keeps the loop that it had, in the pot too" {
  var kitchen = bare_kitchen()
  kitchen.hold(150.0, 30.0)
  kitchen.pull(150, each(30, -90), 0)
  for _ in 0..5 { _ = kitchen.tick() }
  loops = kitchen.loops()
  expect kitchen.tie_in_hand() is not none
  if each(true, false) { kitchen.simmer() } else { kitchen.stop() }
  kitchen.run(13)
  expect kitchen.loops() == loops
}

test "a tie that's been eased right off comes off when its pull is stopped" {
  var kitchen = bare_kitchen()
  kitchen.hold(150.0, -40.0)
  kitchen.stop()
  expect kitchen.loops().is_empty()
}

test "a tap leaves a very slack tie with 5 mm of slack, however short it is" {
  var parcel = Parcel(Packing.even())
  _ = parcel.ties.add(150 * mm, 50 * mm)
  parcel.settle()
  expect Kitchen(parcel).loops_after_pull(150, 0, each(0, ticks_per_second))
    == [parcel.outline().radius_at(150 * mm) + 5 * mm]
}

test "a squeeze follows the hand, and stays on the roll" {
  var kitchen = bare_kitchen()
  expect kitchen.press(Point { x: 100.0 }, :squeeze)
  kitchen.move_hand(Point { x: 200.0 })
  kitchen.run(1)
  outline = kitchen.parcel.outline()
  expect outline.radius_at(200 * mm) < outline.radius_at(100 * mm) - 5 * mm
  kitchen.move_hand(Point { x: 900.0 })
  expect kitchen.place_of_hand() == 300 * mm
}

test "the roll goes half as far as the hand, up to a limit, and comes back when it's let go" {
  var kitchen = bare_kitchen()
  expect kitchen.press(Point { x: 100.0, y: 5.0 }, :roll)
  for (hand_y, expected) in [(25.0, 10.0), (-200.0, -17.0)] {
    kitchen.move_hand(Point { x: 100.0, y: hand_y })
    kitchen.run(1)
    expect kitchen.rolled_by.is_near(expected, 0.1)
  }

  kitchen.let_go()
  kitchen.run(1)
  expect kitchen.rolled_by.is_near(0.0, 0.1)
}

fn kitchen_tied_at(places: [Int]) -> Kitchen {
  var kitchen = bare_kitchen()
  for at in places {
    kitchen.pull(at, 40, 0)
    kitchen.run(1)
  }

  kitchen
}

test "Move takes hold within 7 mm of a tie, which then goes only as far sideways as the hand" {
  var kitchen = kitchen_tied_at([150])
  side = each(-1, 1)
  expect not kitchen.press_at(150 * mm + side * 7001, :move)
  expect kitchen.press_at(150 * mm + side * 7000, :move)
  loops = kitchen.loops()
  for (across, down) in [(0, 0), (0, 90), (0, -90), (20, 30), (-10, 0)] {
    kitchen.move_hand(Point { x: F64(150 + side * 7 + across), y: F64(down) })
    kitchen.run(1)
    expect kitchen.places() == [(150 + across) * mm] and kitchen.loops() == loops
  }
}

test "a move that's let go carries on just as if it were held, wherever the hand goes" {
  var held = kitchen_tied_at([150])
  held.drag_tie(150, each(-60, 60))
  var finishing = copy held
  finishing.let_go()
  for _ in 0..2 * ticks_per_second {
    finishing.move_hand(Point { x: 150.0 })
    finishing.let_go()
    expect finishing.tick() == held.tick()
    expect finishing.parcel == held.parcel
  }

  expect finishing.gesture is none and held.is_pressed()
}

test "a move that meets another tie waits there while it's held, and is over once it's let go" {
  var kitchen = kitchen_tied_at([100, 150])
  kitchen.drag_tie(100, 100)
  for _ in 0..2 * ticks_per_second { kitchen.checked_tick() }
  [left, right] = kitchen.places() else panic("there should be two ties")
  expect right - left == 5 * mm and left < 150 * mm and kitchen.is_pressed()
  kitchen.let_go()
  kitchen.checked_tick()
  expect kitchen.gesture is none
}

test "a tie that's moved to a thin end doesn't slip or come off until its move is over" {
  var kitchen = kitchen_tied_at([60])
  kitchen.drag_tie(60, -55)
  kitchen.run(3)
  expect kitchen.places() == [5 * mm]
  expect kitchen.loops()[0] > kitchen.parcel.outline().radius_at(5 * mm) + 4 * mm
  if each(true, false) { kitchen.stop() } else { kitchen.let_go() }
  expect kitchen.places() == [5 * mm]
  var losses = List<Loss>()
  for _ in 0..ticks_per_second { losses.extend(kitchen.tick()) }
  expect losses.map(loss => loss.has_snapped) == [false]
}

test "a move that's stopped goes no farther, in the pot too" {
  var kitchen = kitchen_tied_at([100])
  kitchen.drag_tie(100, 100)
  if each(true, false) { kitchen.let_go() }
  kitchen.run(1)
  places = kitchen.places()
  if each(true, false) { kitchen.simmer() } else { kitchen.stop() }
  kitchen.run(2)
  expect kitchen.places() == places and places[0] / mm == 140
}
