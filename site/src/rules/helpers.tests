// What the tests of the rules share.
import ./filling { section_count }
import ./outline { Outline, middle_of, mm }
import ./parcel { Parcel, ticks_per_second }
import ./ties { Tie, newton }

pub fn outline_by(radius: fn(Int) -> Int) -> Outline {
  Outline { radii: List.filled_by(section_count, section => radius(middle_of(section))) }
}

// Finds the tie that's at a place, or else loops one there.
pub fn tie_at(edit parcel: Parcel, at: Int) -> Tie {
  if parcel.ties.all.first_where(tie => (tie.at - at).abs() < 5 * mm) is some(tie) { return tie }
  id = parcel.ties.add(at, parcel.outline().radius_at(at)) else panic("there should be room")
  parcel.ties.get(id) else panic("it was just added")
}

// Draws ties in toward a tension, as a careful player would, and then leaves the roll to come to
// rest.
pub fn pull_to(edit parcel: Parcel, ties: [Tie], newtons: Int) {
  for _ in 0..ticks_per_second {
    outline = parcel.outline()
    for pulled in ties {
      tie = parcel.ties.get(pulled.id) else continue
      shortfall = newtons * newton - tie.tension(outline)
      parcel.ties.set_loop(tie.id, tie.loop_radius - (shortfall / 100).clamp(0, 70))
    }

    _ = parcel.tick(:resting)
  }

  parcel.settle()
}

// Loops a tie at each place, in millimeters, and pulls them together.
pub fn tie_to(edit parcel: Parcel, places: [Int], newtons: Int) {
  pull_to(edit parcel, places.map(at => tie_at(edit parcel, at * mm)), newtons)
}

// In whole newtons, for each tie from left to right.
pub fn tensions(parcel: Parcel) -> List<Int> {
  parcel.ties.all.map(tie => tie.tension(parcel.outline()) / newton)
}
