// What the tests of the rules share.
import ./parcel { Parcel }
import ./ties { newton }

// In whole newtons, for each tie from left to right.
pub fn tensions(parcel: Parcel) -> List<Int> {
  parcel.ties.all.map(tie => tie.tension(parcel.outline()) / newton)
}
