test "unevenness is in the bulges' whole thickness, and ignores grooves" {
  var radii = List.filled(section_count, 40 * mm)
  radii[10] = 30 * mm
  radii[60] = 43 * mm
  expect unevenness_of(Outline { radii }, []) == 6
}

test "a waist counts if its ties are more than 10 mm apart, and is a groove if they aren't" {
  var radii = List.filled(section_count, 40 * mm)
  radii[47..53].fill(36_100)
  (right, unevenness) = each((155_000, 0), (155_001, 7))
  ties = [145_000, right].map(at => Tie { id: at, at, loop_radius: 35 * mm })
  expect unevenness_of(Outline { radii }, ties) == unevenness
}
