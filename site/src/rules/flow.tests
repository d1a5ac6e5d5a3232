// How one tie loads the others, on rolls that are drawn from a seed.
import random
import ./helpers { pull_to, tie_at }
import ./outline { mm }
import ./parcel { Parcel }
import ./ties { newton }

fn places(parcel: Parcel) -> List<Int> { parcel.ties.all.map(tie => tie.at) }

// In millinewtons, for each tie from left to right.
fn gains(before: Parcel, after: Parcel) -> List<Int> {
  List.filled_by(before.ties.all.size, i => {
    after.ties.all[i].tension(after.outline()) - before.ties.all[i].tension(before.outline())
  })
}

// A tie that slips goes to a thinner place, and can lose more by that than the pull gave it.
test "a pull of 10 newtons loads taut ties from 35 mm away, and eases them within 10" (seed: u32) {
  var rng = random.new(seed), parcel = Parcel(Packing.by_hand(seed))
  for _ in 0..8 {
    pulled = tie_at(edit parcel, 20 * mm + rng.below(260 * mm))
    before = copy parcel
    pull_to(edit parcel, [pulled], 10 + rng.below(70))
    if places(parcel) != places(before) { continue }

    gained = gains(before, parcel)
    index = before.ties.all.find(pulled) else panic("it was just found")
    if gained[index] < 10 * newton { continue }
    for i, tie in before.ties.all {
      if i == index or tie.tension(before.outline()) == 0 { continue }
      distance = (tie.at - pulled.at).abs()
      if distance >= 35 * mm { expect gained[i] > 0 }
      if distance <= 10 * mm { expect gained[i] < 0 }
    }
  }
}

// The whole newtons that a snug tie gains when another is pulled snug, `distance` mm from it.
fn gain_at(distance: Int) -> Int {
  var parcel = Parcel(Packing.even())
  first = tie_at(edit parcel, 60 * mm)
  pull_to(edit parcel, [first], 45)
  second = tie_at(edit parcel, first.at + distance * mm)
  before = copy parcel
  pull_to(edit parcel, [second], 45)
  expect places(parcel) == places(before)
  gains(before, parcel)[0] / newton
}

test "close ties share a load, and the load on farther ones hardly fades with distance" {
  expect gain_at(12) <= -5 and gain_at(20) <= -1
  expect [35, 100, 200].all(distance => 1 <= gain_at(distance) <= 4)
}
