import ./helpers { outline_by }

// It's 100 mm in radius at its middle.
fn cone(slope: Int) -> Outline { outline_by(at => 100 * mm + (at - 150 * mm) * slope / 1000) }

fn loose_ties(places: [Int], order: Order? = none) -> Ties {
  var ties = Ties(order: order)
  for at in places { _ = ties.add(at * mm, 500 * mm) }
  ties
}

fn place_after_a_tick(loop_radius: Int, slope: Int, surface: Surface) -> Int {
  var ties = Ties()
  _ = ties.add(150 * mm, loop_radius)
  ties.slip(cone(slope), surface)
  ties.all[0].at
}

test "ties are kept from left to right, and need room" {
  ties = loose_ties([200, 50, 120, 124, 125, -1, 301])
  expect ties.all.map(tie => (tie.id, tie.at / mm)) == [(2, 50), (3, 120), (4, 125), (1, 200)]
}

test "a loop that's stretched 2 mm has 50 newtons in it, and a loose one has none" {
  expect Tie { id: 1, at: 150 * mm, loop_radius: 98 * mm }.tension(cone(0)) == 50 * newton
  expect Tie { id: 1, at: 150 * mm, loop_radius: 103 * mm }.tension(cone(0)) == 0
}

test "a tie is snug from 25 newtons to 60" {
  fits = [999, 1000, 2439, 2440].map(stretch => {
    Tie { id: 1, at: 150 * mm, loop_radius: 100 * mm - stretch }.fit(cone(0), none).name
  })

  expect fits == ["loose", "snug", "snug", "tight"]
}

test "a tie holds on a slope that equals its grip, and slips down one that beats it" {
  expect place_after_a_tick(500 * mm, 220, :dry) == 150 * mm
  expect place_after_a_tick(500 * mm, 230, :dry) == 150 * mm - 10
  expect place_after_a_tick(500 * mm, -230, :dry) == 150 * mm + 10
}

test "tension adds to a tie's grip, and water and rolling take from it" {
  expect place_after_a_tick(98 * mm, 370, :dry) == 150 * mm
  expect place_after_a_tick(98 * mm, 370, :wet) == 150 * mm - 70
  expect place_after_a_tick(98 * mm, 370, :rolling) == 150 * mm - 130
}

test "ties that slide into a valley from both sides stack up in their order" {
  valley = outline_by(at => 20 * mm + (at - 150 * mm).abs() / 2)
  var ties = loose_ties([100, 120, 190, 200])
  for _ in 0..1000 { ties.slip(valley, :dry) }
  expect ties.all.map(tie => tie.id) == [1, 2, 3, 4]
  expect ties.all[3].at - ties.all[0].at == 3 * tie_width
}

test "a loose tie doesn't push a tight one downhill" {
  var ties = loose_ties([140, 150])
  ties.set_loop(2, 97 * mm)
  for _ in 0..1000 { ties.slip(cone(-300), :dry) }
  expect ties.all.map(tie => tie.at) == [145 * mm, 150 * mm]
}

fn Ties.move_for(edit self, seconds: Int, id: Int, to: Int, slope: Int = 0) {
  for _ in 0..seconds * ticks_per_second {
    expect @tick(cone(slope), :dry, move: Move { id, to: to * mm }).is_empty()
  }
}

test "a moved tie goes 40 mm in a second, uphill or down, and then stays where it's wanted" {
  var ties = loose_ties([150])
  (to, after_a_second) = each((210, 190), (90, 110))
  slope = each(0, 400, -400)
  ties.move_for(1, 1, to, slope: slope)
  expect (ties.all[0].at - after_a_second * mm).abs() < mm / 10
  ties.move_for(2, 1, to, slope: slope)
  expect ties.all == [Tie { id: 1, at: to * mm, loop_radius: 500 * mm }]
}

test "a moved tie stops at an end of the roll" {
  var ties = loose_ties([150])
  (to, end) = each((400, 300), (-100, 0))
  ties.move_for(5, 1, to)
  expect ties.all[0].at == end * mm
}

test "a moved tie stops against its neighbor, however loose that is" {
  var ties = loose_ties([120, 150, 180])
  (to, stop) = each((250, 175), (50, 125))
  ties.move_for(3, 2, to)
  expect ties.all.map(tie => (tie.id, tie.at)) == [(1, 120 * mm), (2, stop * mm), (3, 180 * mm)]
}

test "while one tie is held on a slope, the others slip, and one comes to rest against it" {
  var ties = loose_ties([140, 150, 160])
  ties.move_for(1, 2, 150, slope: -300)
  expect ties.all.map(tie => tie.at) == [145 * mm, 150 * mm, 160 * mm + 80 * ticks_per_second]
}

test "a tie snaps above 100 newtons, and not at it" {
  var ties = loose_ties([100, 200])
  ties.set_loop(1, 96 * mm)
  ties.set_loop(2, 96 * mm - 1)
  expect ties.shed(cone(0)).map(tie => tie.id) == [2]
  expect ties.all.map(tie => tie.id) == [1]
}

test "last year's string is snug from 25 newtons to 35" {
  order = each(Order.old_string, Order.altar)
  fits = [999, 1000, 1439, 1440].map(stretch => {
    Tie { id: 1, at: 150 * mm, loop_radius: 100 * mm - stretch }.fit(cone(0), order).name
  })

  expect fits == ["loose", "snug", "snug", "tight"]
}

// Those ties have 75 newtons, a little more, 100, and a little more.
fn ties_that_snap(order: Order) -> List<Int> {
  var ties = loose_ties([50, 100, 150, 200], order: order)
  for i, stretch in [3000, 3001, 4000, 4001] { ties.set_loop(i + 1, 100 * mm - stretch) }
  ties.shed(cone(0)).map(tie => tie.id)
}

test ties_that_snap {
  :old_string   => [2, 3, 4]
  :split_leaf   => [4]
  :brittle_leaf => [4]
  :hurried      => [4]
  :altar        => [2, 3, 4]
}
