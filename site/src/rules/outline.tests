import ./helpers { outline_by }

test "the radius grows with the square root of what a section holds" {
  expect radius_around(12_800, 1000) == 40 * mm
  expect radius_around(3200, 1000) == 20 * mm
  expect radius_around(12_800, 1210) == 44 * mm
  expect Outline.of(Filling(), 1000).radii.all(radius => radius == 38_729)
}

test "a cone has the same slope all along it" {
  cone = outline_by(at => 80 * mm - at / 5)
  for at in [5 * mm, 100 * mm, 151_500, 295 * mm] {
    expect cone.radius_at(at) == 80 * mm - at / 5
    expect cone.slope_at(at) == -200
  }
}

test "the bottom of a groove is level, and its walls aren't" {
  groove = outline_by(at => 30 * mm + (at - 150 * mm).abs() / 2)
  expect groove.slope_at(150 * mm) == 0
  expect groove.slope_at(140 * mm) == -500 and groove.slope_at(160 * mm) == 500
}

test "past an end, the radius is that of the last section" {
  cone = outline_by(at => at)
  expect cone.radius_at(-5 * mm) == 1500 and cone.radius_at(400 * mm) == 298_500
}
