test "the curve goes through the middle of each section, and closes at both ends" {
  contour = Contour.through(List.filled_by(section_count, i => 20.0 + F64(i) * 0.3))
  expect contour.radius(1.5 + 3.0 * 40.0).is_near(32.0, 0.001)
  expect contour.slope(150.0).is_near(0.1, 0.001)
  expect contour.radius(start) == 0.0 and contour.radius(end) == 0.0
}
