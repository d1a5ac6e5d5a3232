import ./packing { Packing }

// The gaps are 40, 41, 60, 61, 40 and 58 mm.
fn gaps_that_leak(order: Order) -> List<Int> {
  var parcel = Parcel(Packing.even(), order: order)
  for at in [40, 81, 141, 202, 242] { _ = parcel.ties.add(at * mm, 30 * mm) }
  gaps = Gaps.on_the_table(parcel)
  expect Gaps.after_the_pot(parcel, parcel) == gaps
  gaps.leaking().map(gap => gap.length())
}

test gaps_that_leak {
  :old_string   => [61]
  :split_leaf   => [41, 60, 61, 58]
  :brittle_leaf => [61]
  :hurried      => [61]
  :altar        => [41, 60, 61, 58]
}
