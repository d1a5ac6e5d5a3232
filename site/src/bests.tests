import ./rules/packing { Packing }
import ./rules/parcel { Parcel }

fn bests_of(scores: [(Order, Score)]) -> Bests { Bests { scores: Map.of(scores, pair => pair) } }

fn Bests.in_order(self) -> List<Score?> { Order.all.map(order => @get(order)) }

test "a cake counts once it's sliced, and only toward its own order" {
  order = each(none, some(Order.split_leaf))
  var bests = Bests(), kitchen = Kitchen(Parcel(Packing.even(), order: order))
  kitchen.simmer()
  while kitchen.stage is not :sliced(_) {
    bests.record(kitchen)
    kitchen.slice()
    _ = kitchen.tick()
  }

  expect bests == Bests()
  bests.record(kitchen)
  expect bests == if order is none { Bests() } else { bests_of([(:split_leaf, 2)]) }
}

test "a merge keeps the better of each, and 0 of 4 is better than no marks" {
  var bests = bests_of([(:old_string, 4), (:split_leaf, 1), (:hurried, 2)])
  bests.merge(bests_of([(:old_string, 2), (:split_leaf, 3), (:brittle_leaf, 0)]))
  expect bests.in_order() == [some(4), some(3), some(0), some(2), none]
}

test "the altar is locked by any one order that's short of 4, and nothing else is ever locked" {
  others = Order.all[..4]
  var bests = bests_of(others.map(order => (order, 4)))
  expect not bests.is_locked(:altar)
  short = each(others)
  if each(true, false) { bests.scores[short] = 3 } else { _ = bests.scores.swap_remove(short) }
  expect Order.all.filter(order => bests.is_locked(order)) == [:altar]
}
