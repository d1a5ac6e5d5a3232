import ./filling { Filling, Flow, seam_count }
import ./packing { Packing }
import ./parcel { simmer_ticks }
import ./ties { Ties, newton }

// Eases each tie toward the same tension, as a careful player would.
fn tied(packing: Packing, places: [Int], newtons: Int) -> Parcel {
  var parcel = Parcel(packing)
  for at in places { _ = parcel.ties.add(at * mm, 45 * mm) }
  for _ in 0..1000 {
    outline = parcel.outline()
    for tie in copy parcel.ties.all {
      shortfall = newtons * newton - tie.tension(outline)
      parcel.ties.set_loop(tie.id, tie.loop_radius - shortfall / 1000)
    }

    _ = parcel.tick(:resting)
  }

  parcel
}

fn verdict_on(raw: Parcel) -> Verdict {
  var cooked = copy raw
  for _ in 0..simmer_ticks { _ = cooked.tick(:simmered) }
  Verdict.of(raw, cooked)
}

fn earned(verdict: Verdict) -> List<Mark> { Mark.all.filter(mark => verdict.earns(mark)) }

const five_places = [50, 100, 150, 200, 250]

test "an even roll with five snug ties earns every mark, anywhere in the snug range" {
  verdict = verdict_on(tied(Packing.even(), five_places, each(26, 60)))
  expect verdict.score() == 4 and verdict.longest_stretch() == 50
}

test "a roll whose lumps weren't rolled out is uneven, and its center suffers" {
  expect earned(verdict_on(tied(Packing.by_hand(1), five_places, 42))) == [:sealed, :held]
}

test "loose ties don't keep the water out, though the rice swells to meet them" {
  verdict = verdict_on(tied(Packing.even(), five_places, 15))
  expect verdict.ties_out == 5 and verdict.soggy_stretches() == [Stretch { from: 0, to: 300 }]
}

test "a tie that snaps in the pot leaves a soggy stretch" {
  verdict = verdict_on(tied(Packing.even(), five_places, 68))
  expect (verdict.ties_in, verdict.ties_out) == (5, 4)
  expect verdict.soggy_stretches().map(stretch => stretch.length()) == [100]
  expect earned(verdict) == [:even]
}

test "a tie that slips in the pot seals where it ends up, and not where it went in" {
  raw = tied(Packing.even(), [60, 120, 180, 240], 40)
  var cooked = copy raw
  cooked.ties = Ties()
  for at in [60, 130, 180, 240] { _ = cooked.ties.add(at * mm, 45 * mm) }
  expect Verdict.of(raw, raw).earns(:sealed)
  expect Verdict.of(raw, cooked).soggy_stretches() == [Stretch { from: 60, to: 130 }]
}

test "a roll with no ties gets no credit for their holding" {
  expect earned(verdict_on(Parcel(Packing.even()))) == [:whole_center, :even]
}

test "a pinch in the bean center counts unless it's in the last 36 mm of either end" {
  (section, center) = each((11, 100), (12, 50), (87, 50), (88, 100))
  var parcel = Parcel { filling: Filling(), packing: Packing.even(), ties: Ties() }

  // Three quarters of the section's bean goes out to the nearer end, which halves its radius.
  parcel.filling.shift(List.filled_by(seam_count, seam => {
    Flow { bean: if seam < section < 50 { -2250 } else if 50 < section <= seam { 2250 } else { 0 } }
  }))

  expect (Verdict.of(parcel, parcel).center - center).abs() <= 1
}

test "a mark is earned at its limit, and not past it" {
  at_limit = Verdict {
    order: none,
    stretches: stretches_between([60, 120, 180, 240]),
    ties_in: 4,
    ties_out: 4,
    has_snapped: false,
    center: 55,
    unevenness: 5,
    was_smooth: false,
  }

  expect at_limit.score() == 4 and at_limit.soggy_stretches().is_empty()
  past = Verdict {
    order: none,
    stretches: stretches_between([60, 120, 180, 239]),
    ties_in: 4,
    ties_out: 3,
    has_snapped: false,
    center: 54,
    unevenness: 6,
    was_smooth: true,
  }

  expect past.score() == 0 and past.soggy_stretches() == [Stretch { from: 239, to: 300 }]
}

// The gaps are 40, 41, 60, 61, 40 and 58 mm.
fn gaps_that_leak(order: Order) -> List<Int> {
  var parcel = Parcel(Packing.even(), order: order)
  for at in [40, 81, 141, 202, 242] { _ = parcel.ties.add(at * mm, 30 * mm) }
  Verdict.of(parcel, parcel).soggy_stretches().map(stretch => stretch.length())
}

test gaps_that_leak {
  :old_string   => [61]
  :split_leaf   => [41, 60, 61, 58]
  :brittle_leaf => [61]
  :hurried      => [61]
  :altar        => [41, 60, 61, 58]
}

expect narrowest_percent([20 * mm, 9 * mm, 25 * mm]) == 36

test "unevenness is in the bulges' whole thickness, and ignores grooves" {
  var radii = List.filled(section_count, 40 * mm)
  radii[10] = 30 * mm
  radii[60] = 43 * mm
  expect unevenness_of(Outline { radii }, []) == 6
}

test "a waist counts if its ties are more than 10 mm apart, and is a groove if they aren't" {
  var radii = List.filled(section_count, 40 * mm)
  radii[47..53].fill(36_100)
  (right, unevenness) = each((155_000, 0), (155_001, 7))
  ties = [145_000, right].map(at => Tie { id: at, at, loop_radius: 35 * mm })
  expect unevenness_of(Outline { radii }, ties) == unevenness
}
