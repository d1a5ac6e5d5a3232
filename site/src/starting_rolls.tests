import ./rules/helpers { tensions }

test "the first roll has two ties that are fairly tight" {
  expect tensions(first_roll()).map(tension => 30 < tension < 45) == [true, true]
}

test "every order has the first New roll's lumps, and all but one come bare" {
  order = each(Order.all)
  kitchen = Kitchen(roll_for(order))
  expect kitchen.parcel.packing == Packing.by_hand(2)
  expect kitchen.parcel.ties.all.is_empty() == (order != :hurried)
}

test "the roll that was tied in a hurry has five snug ties, which stay where they are" {
  var kitchen = Kitchen(roll_for(:hurried))
  before = tensions(kitchen.parcel)
  run(edit kitchen, 10 * ticks_per_second)
  expect kitchen.parcel.ties.all.map(tie => tie.at) == [100, 125, 150, 175, 200].map(at => at * mm)
  expect tensions(kitchen.parcel) == before and before.all(tension => 30 < tension < 55)
}
