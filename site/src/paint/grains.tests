test "grains gather where the portions are, and are always as many" {
  expect scatter([800, 800]).map(grain => grain.x) == [0.75, 2.25, 3.75, 5.25]
  expect scatter([0, 1600]).map(grain => grain.x) == [3.375, 4.125, 4.875, 5.625]
}

test "a grain keeps its lane as it moves" {
  lanes = scatter([800, 800]).map(grain => grain.lane)
  expect scatter([100, 1500]).map(grain => grain.lane) == lanes
}
