import ./filling { Flow, seam_count }
import ./helpers { tensions, tie_to }
import ./outline { mm }
import ./ties { newton }

fn Parcel.run(edit self, handling: Handling, seconds: Int) {
  for _ in 0..seconds * ticks_per_second { _ = @tick(handling) }
}

fn Parcel.radius(self, at: Int) -> Int { @outline().radius_at(at * mm) }

// The difference between the thickest and the thinnest place, away from the ends.
fn Parcel.lumpiness(self) -> Int {
  radii = @outline().radii[15..85]
  (radii.max() else 0) - (radii.min() else 0)
}

test "rice leaves a tight place for both sides, and the bean leaves faster" {
  before = Parcel(Packing.even())
  var parcel = copy before
  tie_to(edit parcel, [150], 61)
  expect parcel.radius(150) < before.radius(150) - 5 * mm
  expect parcel.radius(75) > before.radius(75) and parcel.radius(225) > before.radius(225)

  rice_kept = parcel.filling.rice[50] * 100 / before.filling.rice[50]
  bean_kept = parcel.filling.bean[50] * 100 / before.filling.bean[50]
  expect bean_kept < rice_kept - 20 and rice_kept < 90
}

test "the ends are plugged with rice alone" {
  bean = Parcel(Packing.by_hand(each(1..4))).filling.bean
  expect bean[..4] == [0, 0, 0, 0] and bean[96..] == [0, 0, 0, 0]
}

test "every tightened loop loads all the others, even from the far end" {
  var parcel = Parcel(Packing.by_hand(1))
  for at in [38, 262, 150, 75, 225, 112, 188] {
    before = copy parcel
    tie_to(edit parcel, [at], 45)
    expect parcel.ties.all.size == before.ties.all.size + 1
    for tie in before.ties.all {
      loaded = parcel.ties.get(tie.id) else panic("a tie was lost")
      expect loaded.tension(parcel.outline()) > tie.tension(before.outline()) + newton
    }
  }
}

test "a squeeze loads the ties while it lasts, and leaves a dent" {
  var parcel = Parcel(Packing.even())
  tie_to(edit parcel, [60], 45)
  before = copy parcel
  parcel.run(:squeezed(200 * mm), 1)
  expect tensions(parcel)[0] >= tensions(before)[0] + 5
  parcel.settle()
  expect tensions(parcel)[0] <= tensions(before)[0] + 1
  expect before.radius(200) - 2 * mm < parcel.radius(200) < before.radius(200) - mm / 2
}

test "however long a squeeze lasts, its dent is at most 4 mm deep" {
  var parcel = Parcel(Packing.even())
  before = parcel.radius(150)
  parcel.run(:squeezed(150 * mm), 15)
  parcel.settle()
  expect 3 * mm < before - parcel.radius(150) <= 4 * mm
}

test "the bean center swells as much as the rice does" {
  raw = Parcel(Packing.even())
  cooked = Parcel { ..raw, ticks_simmered: simmer_ticks }

  // Room that's 21% greater is 10% greater in radius.
  expect (cooked.bean_radii()[50] - raw.bean_radii()[50] * 11 / 10).abs() <= 2
  expect (cooked.radius(150) - raw.radius(150) * 11 / 10).abs() <= 2
}

test "lumps stay until they're rolled out" {
  var parcel = Parcel(Packing.by_hand(1))
  parcel.settle()
  expect parcel.lumpiness() > 3 * mm
  parcel.run(:rolled(-0.5), 3)
  parcel.settle()
  expect parcel.lumpiness() < mm
}

test "a loose tie slides into the groove of a tight one, and stops against it" {
  var parcel = Parcel(Packing.even())
  tie_to(edit parcel, [150], 0)
  tie_to(edit parcel, [140], 72)
  expect parcel.ties.all.map(tie => (tie.id, tie.at)) == [(2, 140 * mm), (1, 145 * mm)]
}

test "a tie on a rounded end slides off it" {
  var parcel = Parcel(Packing.even())
  tie_to(edit parcel, [each(12, 288)], 0)
  expect parcel.ties.all.is_empty()
}

fn does_slack_tie_slip(at: Int, handling: Handling) -> Bool {
  var parcel = Parcel(Packing.even())
  _ = parcel.ties.add(at * mm, 50 * mm)
  _ = parcel.tick(handling)
  parcel.ties.all[0].at != at * mm
}

// The left end's slope is 255 thousandths at 19 mm, 187 at 21, 123 at 23 and 65 at 25.
test does_slack_tie_slip {
  19, :resting            => true
  21, :resting            => false
  19, :squeezed(200 * mm) => true
  21, :squeezed(200 * mm) => false
  21, :simmered           => true
  23, :simmered           => false
  23, :rolled(0.5)        => true
  25, :rolled(0.5)        => false
}

test "simmering swells the roll against its ties, and snaps one that was too tight" {
  var parcel = Parcel(Packing.even())
  tie_to(edit parcel, [100], 43)
  tie_to(edit parcel, [200], 87)
  expect tensions(parcel)[0] < 50 and 70 < tensions(parcel)[1] < 100
  before = copy parcel
  parcel.run(:simmered, 12)
  expect parcel.is_cooked() and parcel.swell() == 1210
  expect parcel.radius(50) > before.radius(50) + 3 * mm
  expect parcel.ties.all.map(tie => tie.id) == [1]
  expect tensions(parcel)[0] > tensions(before)[0] + 20
}

test "a roll that's crowded with tight ties comes to a complete rest" {
  var parcel = Parcel(Packing.by_hand(2))
  for at in 40..270 by 12 { tie_to(edit parcel, [at], 30) }
  parcel.run(:resting, 5)
  before = copy parcel
  _ = parcel.tick(:resting)
  expect parcel.ties.all.size >= 15 and parcel == before
}

test "a place that has been emptied fills again" {
  var parcel = Parcel(Packing.even())
  parcel.filling.shift(List.filled_by(seam_count, seam => {
    if 40 <= seam < 44 { Flow { rice: 99_000, bean: 99_000 } } else { Flow {} }
  }))

  expect parcel.radius(126) == 0
  parcel.run(:resting, 5)
  expect parcel.lumpiness() < mm
}
