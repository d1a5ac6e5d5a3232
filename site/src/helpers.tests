// Steps and measurements for the page tests, in the scene's millimeters. The scene is 360 mm wide,
// and the left end of the roll's axis is 30 mm across and 112 mm down.
import test_tabs { BrowserTab, TestColor, css, open_blank_tab, wait }

pub const roll = css("#roll")

// Each is a little longer than it takes.
pub const simmering_time = 12500ms
pub const slicing_time = 2500ms

// `kept` is what the browser has stored of the best marks.
pub data Device {
  width: Int = 1280,
  height: Int = 800,
  pixel_ratio: F64 = 1.0,
  has_touch_screen: Bool = false,
  kept: Text? = none,
}

// A narrow window is quicker to paint.
pub const narrow = Device { width: 390 }

// Returns before the page has had a frame.
pub fn load_page(device: Device) -> BrowserTab {
  tab = open_blank_tab()
  if device.has_touch_screen { tab.add_touch_screen() }
  if device.kept is some(kept) { tab.store(:local, "bests", kept) }
  tab.resize(device.width, device.height, pixel_ratio: device.pixel_ratio)
  tab.visit("/")
  tab
}

// Fewer frames make a test quicker, and the same time passes in the kitchen.
pub fn open_kitchen(device: Device = Device {}) -> BrowserTab {
  tab = load_page(device)
  tab.set_frame_rate(10)
  wait(200ms)
  tab
}

pub fn to_pixels(tab: BrowserTab, x: F64, y: F64) -> (F64, F64) {
  scale = tab.bounding_box(roll).width / 360.0
  ((x + 30.0) * scale, (y + 112.0) * scale)
}

pub fn point(tab: BrowserTab, x: F64, y: F64) {
  (across, down) = to_pixels(tab, x, y)
  tab.point_at(roll, across, down)
}

pub fn color(tab: BrowserTab, x: F64, y: F64) -> TestColor {
  (across, down) = to_pixels(tab, x, y)
  tab.color_at(roll, across, down)
}

pub fn do_nothing() {}

// Presses on the roll's axis, drags at an even pace, and keeps hold.
pub fn drag(
  tab: BrowserTab,
  x: F64,
  across: F64 = 0.0,
  down: F64 = 0.0,
  time: Duration = 100ms,
  moves: Int = 5,
  after_each_move: fn() = do_nothing,
) {
  point(tab, x, 0.0)
  tab.pointer_down()
  for move in 1..=moves {
    point(tab, x + across * F64(move) / F64(moves), down * F64(move) / F64(moves))
    wait(time / moves)
    after_each_move()
  }
}

// Drags down in one move, and keeps hold until the tie has caught up.
pub fn hold(tab: BrowserTab, x: F64, distance: F64) {
  drag(tab, x, down: distance, time: 1200ms, moves: 1)
}

// The same, and then lets go.
pub fn pull(tab: BrowserTab, x: F64, distance: F64) {
  hold(tab, x, distance)
  tab.pointer_up()
  wait(200ms)
}

// Where the solid paint ends between the axis and `beyond`, to within a tenth of a millimeter or a
// pixel.
fn drawn_edge(tab: BrowserTab, x: F64, beyond: F64) -> F64 {
  var inside = 0.0, outside = beyond
  while (outside - inside).abs() > 0.1 {
    halfway = (inside + outside) / 2.0
    if color(tab, x, halfway).a > 200 { inside = halfway } else { outside = halfway }
  }

  inside
}

pub fn drawn_radius(tab: BrowserTab, x: F64) -> F64 { -drawn_edge(tab, x, -56.0) }

// How far below the middle of the table the roll lies.
pub fn drawn_middle(tab: BrowserTab, x: F64) -> F64 {
  (drawn_edge(tab, x, -70.0) + drawn_edge(tab, x, 70.0)) / 2.0
}

pub fn is_leaf(seen: TestColor) -> Bool {
  seen.a == 255 and seen.g > seen.r + 25 and seen.g > seen.b + 25
}

pub fn is_straw(seen: TestColor) -> Bool {
  seen.a == 255 and seen.r > 170 and seen.r > seen.g > seen.b
}

// The number on each pin, from left to right.
pub fn tensions(tab: BrowserTab) -> List<Int> {
  tab.texts(css(".gauges b")).map(shown => shown.to_int() else panic("a pin has a number"))
}

// The owner's figures are to within a newton, since no two hands roll a roll quite alike.
pub fn expect_pins_at_rest(tab: BrowserTab, expected: [Int]) {
  wait(2s)
  shown = tensions(tab)
  expect shown.size == expected.size
  for i, newtons in expected { expect (shown[i] - newtons).abs() <= 1 }
}

// Whether a pin shows that its tie is in hand.
pub fn is_held(tab: BrowserTab) -> Bool {
  held = tab.count(css(".held"))
  expect held <= 1
  held == 1
}

pub fn is_skin(seen: TestColor) -> Bool { seen.a > 200 and seen.r > seen.g + 30 > seen.b + 40 }

pub fn is_bean(seen: TestColor) -> Bool {
  seen.a == 255 and seen.r > seen.g and seen.g > seen.b + 70
}

pub fn is_rice(seen: TestColor) -> Bool { seen.a == 255 and seen.g > 170 and seen.b > 130 }

pub fn simmer(tab: BrowserTab) {
  tab.click("Simmer it")
  wait(simmering_time)
}

pub fn slice(tab: BrowserTab) {
  tab.click("Slice it for me")
  wait(slicing_time)
}

pub fn hear_verdict(tab: BrowserTab) -> List<Text> {
  simmer(tab)
  slice(tab)
  tab.texts(css("h2, blockquote"))
}

// The lower half's axis is 47 mm down, and it's drawn at 92% of its size about the middle.
pub fn half_color(tab: BrowserTab, x: F64, y: F64) -> TestColor {
  color(tab, 150.0 + (x - 150.0) * 0.92, 47.0 + y * 0.92)
}

pub fn is_soggy(seen: TestColor) -> Bool { seen.a == 255 and seen.b > seen.r - 12 }

// Twenty full strokes.
pub fn roll_smooth(tab: BrowserTab) {
  tab.press("r")
  point(tab, 150.0, 0.0)
  tab.pointer_down()
  for stroke in 0..20 {
    point(tab, 150.0, if stroke % 2 == 0 { 40.0 } else { -40.0 })
    wait(300ms)
  }

  tab.pointer_up()
  tab.press("t")
  wait(1s)
}

pub fn move_marker(tab: BrowserTab, to: Int) {
  tab.focus(roll)
  from = tab.texts(css(".marker"))[0].cut(' ').0.to_int() else panic("the marker has a number")
  for _ in 0..(to - from).abs() / 5 {
    tab.press(if to < from { "left" } else { "right" })
  }
}

// Presses a key at a place, waits two seconds, and lets go.
pub fn work_at(tab: BrowserTab, at: Int, key: Str, presses: Int) {
  move_marker(tab, at)
  for _ in 0..presses { tab.press(key) }
  wait(2s)
  tab.press("enter")
}

// Takes each place in millimeters, and how many times to press Down there.
pub fn tie_by_keyboard(tab: BrowserTab, pulls: [(Int, Int)]) {
  for (at, presses) in pulls { work_at(tab, at, "down", presses) }
}

pub fn tie_usual_five(tab: BrowserTab, presses: Int = 6) {
  tie_by_keyboard(tab, [50, 100, 150, 200, 250].map(at => (at, presses)))
}

pub fn open_orders(tab: BrowserTab) { tab.click(css(".toolbar button", text: "Orders")) }

pub fn choose_order(tab: BrowserTab, title: Str) {
  open_orders(tab)
  tab.click(title)
}

pub fn strings(tab: BrowserTab) -> Text { tab.texts(css(".strings")).join("") }

pub fn marked_gaps(tab: BrowserTab) -> List<Text> { tab.texts(css(".gaps b")) }

pub type Interruption =
  | tool
  | simmer
  | order
  | new_roll
  | focus_moved
  | window_left
  | touch_canceled

// Each of these ends with the same roll on the table. A plain click would move the focus, which
// stops a gesture by itself. `tool_key` chooses the tool that's in use already.
pub fn interrupt(tab: BrowserTab, interruption: Interruption, tool_key: Str) {
  match interruption {
    :tool => tab.press(tool_key)
    :simmer => for label in ["Simmer it", "Take it out and retie"] {
      tab.fire_event(label, "click")
    }
    :order => {
      choose_order(tab, "A split leaf")
      tab.click("Undo")
    }
    :new_roll => {
      tab.fire_event("New roll", "click")
      tab.press("ctrl+z")
    }
    :focus_moved => tab.press("tab")
    :window_left => {
      tab.hide()
      tab.show()
    }
    :touch_canceled => tab.cancel_touch()
  }
}
