// Bà's orders, and what each one changes. Wherever an order is optional, none means free play.

pub type Leaf = sound | split | brittle

pub table Order | strings: Int | has_old_string: Bool | leaf: Leaf {
  old_string    | 6            | true                 | :sound
  split_leaf    | 8            | false                | :split
  brittle_leaf  | 6            | false                | :brittle
  hurried       | 5            | false                | :sound
  altar         | 8            | true                 | :split
}

pub fn can_roll(order: Order?) -> Bool { order?.leaf != :brittle }
