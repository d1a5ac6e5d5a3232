// The rolls that the player starts from. Any ties on them are pulled just as a player would.
import ./kitchen { Kitchen }
import ./rules/orders { Order }
import ./rules/outline { mm, to_mm }
import ./rules/packing { Packing }
import ./rules/parcel { Parcel, ticks_per_second }
import ./scene
import ./scene { Point }

// How many millimeters each tie is dragged down, and how long it's held there.
data Recipe { drag: F64, ticks_held: Int }

const unhurried = Recipe { drag: 37.0, ticks_held: 2 * ticks_per_second }
const hurried = Recipe { drag: 42.0, ticks_held: ticks_per_second / 2 }

// Bà aims at these places, in millimeters, on top of a roll of this radius.
const first_places = [75.0, 225.0]
const usual_radius = 40.0

// A visit's rolls are numbered from 1, and each number has its own lumps.
pub fn bare_roll(number: Int, order: Order? = none) -> Parcel {
  Parcel(Packing.by_hand(number), order: order)
}

// It comes with two ties, so that the player's first pull has something to load.
pub fn first_roll() -> Parcel {
  var kitchen = Kitchen(bare_roll(1))
  for x in first_places {
    aim = Point { x: scene.leaned(x, usual_radius) }
    at = kitchen.place_under(aim) else panic("Bà should aim at the roll")
    tie(edit kitchen, at, unhurried)
  }

  kitchen.parcel
}

// Every order has the lumps of the first New roll.
pub fn roll_for(order: Order) -> Parcel {
  claim result.order() == order

  var kitchen = Kitchen(bare_roll(2, order: order))
  if order.ready_tied.is_empty() { return kitchen.parcel }
  for at in order.ready_tied { tie(edit kitchen, at * mm, hurried) }

  // The pins come to rest before the player sees them.
  run(edit kitchen, 2 * ticks_per_second)
  kitchen.parcel
}

fn tie(edit kitchen: Kitchen, at: Int, recipe: Recipe) {
  _ = kitchen.press_at(at, :tie)
  kitchen.move_hand(Point { x: to_mm(at), y: recipe.drag })
  run(edit kitchen, recipe.ticks_held)
}

fn run(edit kitchen: Kitchen, ticks: Int) {
  for _ in 0..ticks { _ = kitchen.tick() }
}
