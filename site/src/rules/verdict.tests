import ./filling { Filling, Flow, seam_count }
import ./gaps { Gap }
import ./helpers { tie_to }
import ./outline { mm, roll_length }
import ./packing { Packing }
import ./parcel { simmer_ticks }
import ./ties { Tie, Ties }

fn tied(packing: Packing, places: [Int], newtons: Int) -> Parcel {
  var parcel = Parcel(packing)
  tie_to(edit parcel, places, newtons)
  parcel
}

fn verdict_on(raw: Parcel) -> Verdict {
  var cooked = copy raw
  var lost = List<Tie>()
  for _ in 0..simmer_ticks { lost.extend(cooked.tick(:simmered)) }
  Verdict.of(raw, cooked, lost.any(tie => 0 <= tie.at <= roll_length))
}

fn earned(verdict: Verdict) -> List<Mark> { Mark.all.filter(mark => verdict.earns(mark)) }

const five_places = [50, 100, 150, 200, 250]

test "an even roll with five snug ties earns every mark, anywhere in the snug range" {
  verdict = verdict_on(tied(Packing.even(), five_places, each(26, 60)))
  expect verdict.score() == 4 and verdict.gaps.longest() == 50
}

test "a roll whose lumps weren't rolled out is uneven, and its center suffers" {
  expect earned(verdict_on(tied(Packing.by_hand(1), five_places, 42))) == [:sealed, :held]
}

test "loose ties don't keep the water out, though the rice swells to meet them" {
  verdict = verdict_on(tied(Packing.even(), five_places, 15))
  expect verdict.ties_out == 5 and verdict.gaps.leaking() == [Gap { from: 0, to: 300 }]
}

test "a tie that snaps in the pot leaves a soggy gap" {
  verdict = verdict_on(tied(Packing.even(), five_places, 68))
  expect (verdict.ties_in, verdict.ties_out) == (5, 4)
  expect verdict.gaps.leaking().map(gap => gap.length()) == [100]
  expect earned(verdict) == [:even]
}

test "a tie that slips in the pot seals where it ends up, and not where it went in" {
  raw = tied(Packing.even(), [60, 120, 180, 240], 40)
  var cooked = copy raw
  cooked.ties = Ties()
  for at in [60, 130, 180, 240] { _ = cooked.ties.add(at * mm, 45 * mm) }
  expect Gaps.on_the_table(raw).are_sealed()
  expect Gaps.after_the_pot(raw, cooked).leaking() == [Gap { from: 60, to: 130 }]
}

test "a roll with no ties gets no credit for their holding" {
  expect earned(verdict_on(Parcel(Packing.even()))) == [:whole_center, :even]
}

test "a pinch in the bean center counts unless it's in the last 36 mm of either end" {
  (section, center) = each((11, 100), (12, 50), (87, 50), (88, 100))
  var parcel = Parcel { filling: Filling(), packing: Packing.even(), ties: Ties() }

  // Three quarters of the section's bean goes out to the nearer end, which halves its radius.
  parcel.filling.shift(List.filled_by(seam_count, seam => {
    Flow { bean: if seam < section < 50 { -2250 } else if 50 < section <= seam { 2250 } else { 0 } }
  }))

  expect (Verdict.of(parcel, parcel, false).center - center).abs() <= 1
}

test "a mark is earned at its limit, and not past it" {
  at_limit = Verdict {
    order: none,
    gaps: Gaps.between([60, 120, 180, 240], none),
    ties_in: 4,
    ties_out: 4,
    has_snapped_in_pot: false,
    center: 55,
    unevenness: 5,
    was_smooth: false,
  }

  expect at_limit.score() == 4 and at_limit.gaps.leaking().is_empty()
  past = Verdict {
    order: none,
    gaps: Gaps.between([60, 120, 180, 239], none),
    ties_in: 4,
    ties_out: 3,
    has_snapped_in_pot: false,
    center: 54,
    unevenness: 6,
    was_smooth: true,
  }

  expect past.score() == 0 and past.gaps.leaking() == [Gap { from: 239, to: 300 }]
}

expect narrowest_percent([20 * mm, 9 * mm, 25 * mm]) == 36
