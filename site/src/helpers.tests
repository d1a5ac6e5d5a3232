// Steps and measurements for the page tests, in the scene's millimeters. The scene is 360 mm wide,
// and the left end of the roll's axis is 30 mm across and 112 mm down.
import test_tabs { BrowserTab, TestColor, css, open_tab, wait }

pub const roll = css("#roll")

// Fewer frames make a test quicker, and the same time passes in the kitchen.
pub fn open_kitchen() -> BrowserTab {
  tab = open_tab("/")
  tab.set_frame_rate(10)
  wait(200ms)
  tab
}

pub fn to_pixels(tab: BrowserTab, x: F64, y: F64) -> (F64, F64) {
  scale = tab.bounding_box(roll).width / 360.0
  ((x + 30.0) * scale, (y + 112.0) * scale)
}

pub fn point(tab: BrowserTab, x: F64, y: F64) {
  (across, down) = to_pixels(tab, x, y)
  tab.point_at(roll, across, down)
}

pub fn color(tab: BrowserTab, x: F64, y: F64) -> TestColor {
  (across, down) = to_pixels(tab, x, y)
  tab.color_at(roll, across, down)
}

// Presses on the roll's axis, drags down and keeps hold.
pub fn hold(tab: BrowserTab, x: F64, distance: F64) {
  point(tab, x, 0.0)
  tab.pointer_down()
  point(tab, x, distance)
  wait(1200ms)
}

pub fn pull(tab: BrowserTab, x: F64, distance: F64) {
  hold(tab, x, distance)
  tab.pointer_up()
  wait(200ms)
}

// How far above the axis the paint is solid, to within a tenth of a millimeter or a pixel.
pub fn drawn_radius(tab: BrowserTab, x: F64) -> F64 {
  var inside = 0.0, outside = 56.0
  while outside - inside > 0.1 {
    halfway = (inside + outside) / 2.0
    if color(tab, x, -halfway).a > 200 { inside = halfway } else { outside = halfway }
  }

  inside
}

pub fn is_leaf(seen: TestColor) -> Bool {
  seen.a == 255 and seen.g > seen.r + 25 and seen.g > seen.b + 25
}

pub fn is_straw(seen: TestColor) -> Bool {
  seen.a == 255 and seen.r > 170 and seen.r > seen.g > seen.b
}

// The number on each pin, from left to right.
pub fn tensions(tab: BrowserTab) -> List<Int> {
  tab.texts(css(".gauges b")).map(shown => shown.to_int() else panic("a pin has a number"))
}

pub fn is_skin(seen: TestColor) -> Bool { seen.a > 200 and seen.r > seen.g + 30 > seen.b + 40 }

pub fn is_bean(seen: TestColor) -> Bool {
  seen.a == 255 and seen.r > seen.g and seen.g > seen.b + 70
}

pub fn is_rice(seen: TestColor) -> Bool { seen.a == 255 and seen.g > 170 and seen.b > 130 }

pub fn simmer(tab: BrowserTab) {
  tab.click("Simmer it")
  wait(12500ms)
}

pub fn slice(tab: BrowserTab) {
  tab.click("Slice it for me")
  wait(2500ms)
}
