// Bà's orders, and every number that one changes. Wherever an order is optional, none means free
// play. The claims have their own copy of the limits, in laws.stet.

// A tie snaps past the first of these, and is snug up to the second. Both are in newtons.
pub table StringKind | snaps_past: Int | snug_up_to: Int {
  fresh              | 100             | 60
  last_years         | 75              | 35
}

// Water gets under the leaf where it goes more millimeters than this without a firm tie.
pub table Leaf | longest_sealed: Int | can_be_rolled: Bool {
  sound        | 60                  | true
  split        | 40                  | true
  brittle      | 60                  | false
}

// `ready_tied` has the places, in millimeters, of the ties that the roll comes with.
pub table Order | strings: Int | string_kind: StringKind | leaf: Leaf | ready_tied: [Int] {
  old_string    | 6            | :last_years             | :sound     | []
  split_leaf    | 8            | :fresh                  | :split     | []
  brittle_leaf  | 6            | :fresh                  | :brittle   | []
  hurried       | 5            | :fresh                  | :sound     | [100, 125, 150, 175, 200]
  altar         | 8            | :last_years             | :split     | []
}

pub fn string_for(order: Order?) -> StringKind { order?.string_kind else :fresh }

pub fn leaf_for(order: Order?) -> Leaf { order?.leaf else :sound }

pub fn can_roll(order: Order?) -> Bool { leaf_for(order).can_be_rolled }
