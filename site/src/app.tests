import test_tabs { css, wait }
import ./helpers { drawn_radius, open_kitchen, pull, roll, tensions, to_pixels }

with test_tabs

test "the first screen has two snug ties, and a hint that goes at the first pull" {
  tab = open_kitchen()
  expect tab.texts(css(".tally dd")) == ["2 of 2", "900,000", "300,000"]
  expect tab.is_visible("Press on the roll and pull down")
  pull(tab, 150.0, 10.0)
  expect tab.texts(css(".tally dd")) == ["2 of 3", "900,000", "300,000"]
  expect not tab.is_visible("Press on the roll and pull down")
}

test "a tight tie raises the pins on both sides of it" {
  tab = open_kitchen()
  before = tensions(tab)
  pull(tab, 150.0, 75.0)
  wait(1s)
  after = tensions(tab)
  expect after[0] > before[0] and after[2] > before[1]
  expect tab.texts(css("li[data-fit=tight]")) == ["{after[1]} newtons, tight, at 150 mm"]
}

test "a pin stands over its tie, and is as tall as its tension" {
  tab = open_kitchen()
  pin = tab.bounding_box(css(".gauges li:first-child"))
  (across, _) = to_pixels(tab, 75.0, 0.0)
  expect (pin.x + 1.0).is_near(tab.bounding_box(roll).x + across, 2.0)
  percent = 100.0 * pin.height / tab.bounding_box(css(".gauges")).height
  expect percent.is_near(F64(tensions(tab)[0]) + 0.5, 0.6)
}

test "simmering swells the roll, loads the ties and snaps a tight one" {
  tab = open_kitchen()
  pull(tab, 150.0, 80.0)
  (before, radius) = (tensions(tab), drawn_radius(tab, 110.0))
  tab.click("Simmer it")
  expect tab.is_disabled("Squeeze")
  wait(5s)
  expect tab.is_visible("Hour 4 of 8") and tab.is_visible("A tie snapped.")
  wait(7500ms)
  after = tensions(tab)
  expect before.size == 3 and after.size == 2 and after[0] > before[0] + 15
  expect drawn_radius(tab, 110.0) > radius + 3.0
  expect tab.texts(css(".tally dd")) == ["21%", "900,000", "300,000"]
}
