// Where the table is in the window.
import test_tabs { BrowserTab, css, wait }
import ./helpers {
  Device, choose_order, drag, expect_pins_at_rest, is_held, open_kitchen, point, roll, simmer,
  tensions,
}

with test_tabs

// Drags down from 150 mm on the first roll, moving 30 times a second, and reads the pins.
fn pins_after_drag(width: Int, height: Int, pixels: F64, moves: Int) -> List<Int> {
  tab = open_kitchen()
  tab.resize(width, height)
  tab.set_frame_rate(30)
  table = tab.bounding_box(roll)
  drag(
    tab,
    150.0,
    down: pixels * 360.0 / table.width,
    time: 1s * moves / 30,
    moves: moves,
    after_each_move: () => { expect tab.bounding_box(roll) == table },
  )
  tab.pointer_up()
  tab.set_frame_rate(10)
  expect_pins_at_rest(tab, [37, 43, 36])
  pins = tensions(tab)
  tab.close()
  pins
}

test "a slow drag leaves the table where it is, and the same pins as a quick one" {
  set_time_limit(480s)
  (width, height, pixels) = each((910, 768, 66.0), (912, 768, 66.0), (1280, 800, 111.0))
  expect pins_after_drag(width, height, pixels, 60) == pins_after_drag(width, height, pixels, 3)
}

// Windows with the card below the table and beside it, with the pins above the table and on it, and
// with a page that's taller than the window and shorter.
const windows = [(360, 640), (430, 932), (768, 1024), (900, 540), (900, 768), (1280, 1000)]

// Drags through some points of the scene and lets go, watching the table until the gesture is over.
fn expect_still_table(tab: BrowserTab, from: F64, path: [(F64, F64)]) {
  // A page that's scrolled to its end moves when it gets shorter.
  tab.scroll_by(roll, 0.0, tab.bounding_box(roll).y + 80.0)
  wait(100ms)
  point(tab, from, 0.0)
  table = tab.bounding_box(roll)
  tab.pointer_down()
  for (x, y) in path {
    point(tab, x, y)
    for _ in 0..6 {
      wait(100ms)
      expect tab.bounding_box(roll) == table
    }
  }

  tab.pointer_up()
  while is_held(tab) {
    expect tab.bounding_box(roll) == table
    wait(100ms)
  }
}

test "no gesture moves the table, whatever it does to the card and the pins" {
  set_time_limit(720s)
  (width, height) = each(windows)
  tab = open_kitchen()
  tab.resize(width, height)
  choose_order(tab, "A split leaf")
  wait(600ms)
  for at in [215.0, 135.0, 55.0] { expect_still_table(tab, at, [(at, 45.0)]) }
  tab.press("m")
  expect_still_table(tab, 135.0, [(100.0, 0.0)])
  tab.press("s")
  expect_still_table(tab, 150.0, [(150.0, 0.0)])
  tab.press("r")
  expect_still_table(tab, 150.0, [(150.0, 40.0), (150.0, -40.0)])
  expect tensions(tab).size == 3
  simmer(tab)
  expect_still_table(tab, 0.0, [(150.0, 0.0), (300.0, 0.0), (310.0, 0.0)])
  expect tab.is_visible("Retie this one")
}

fn open_by_touch(width: Int, height: Int, is_order: Bool) -> BrowserTab {
  tab = open_kitchen(device: Device { width, height, has_touch_screen: true })
  if is_order { choose_order(tab, "Tied in a hurry") }
  wait(600ms)
  tab
}

// Scrolls down just far enough to show the card's button.
fn scroll_to_button(tab: BrowserTab, height: Int) {
  button = tab.bounding_box(css(".panel button"))
  tab.scroll_by(css(".panel button"), 0.0, max(0.0, button.y + button.height - F64(height)))
  wait(100ms)
}

// How far down the window they begin and end.
fn pins_and_table(tab: BrowserTab) -> (F64, F64) {
  (pins, table) = (tab.bounding_box(css(".gauges")), tab.bounding_box(roll))
  (min(pins.y, table.y), table.y + table.height)
}

test "on a small phone the pot comes into view, and the player can then scroll away" {
  set_time_limit(240s)
  (width, height) = each((360, 640), (390, 664))
  tab = open_by_touch(width, height, each(true, false))
  scroll_to_button(tab, height)
  expect pins_and_table(tab).0 < 0.0
  tab.tap("Simmer it")
  wait(1s)
  (top, bottom) = pins_and_table(tab)
  expect 0.0 <= top and bottom <= F64(height)

  scroll_to_button(tab, height)
  scrolled = pins_and_table(tab)
  wait(2s)
  expect scrolled.0 < 0.0 and pins_and_table(tab) == scrolled
}

test "simmering shows as much of the pins and table as fits, and scrolls nothing if they're in view" {
  set_time_limit(720s)

  // The last of these is too short for the whole table.
  (width, height) = each(windows[..] + [(1280, 800), (568, 240)])
  tab = open_by_touch(width, height, true)
  for (farther, by_keyboard) in [(0.0, false), (20.0, true), (1000.0, false)] {
    tab.scroll_by(css("h1"), 0.0, -2000.0)
    scroll_to_button(tab, height)
    tab.scroll_by(css(".panel button"), 0.0, farther)
    wait(100ms)
    before = pins_and_table(tab)
    if by_keyboard { tab.press_in("Simmer it", "enter") } else { tab.tap("Simmer it") }
    wait(1s)
    (top, bottom) = pins_and_table(tab)
    shown = min(bottom, F64(height)) - max(top, 0.0)
    expect shown.is_near(min(bottom - top, F64(height)), 0.5)
    if 0.0 <= before.0 and before.1 <= F64(height) { expect (top, bottom) == before }
    tab.click("Take it out and retie")
    wait(600ms)
  }
}

test "a window that's narrowed while the roll simmers makes room for the pins above the table" {
  set_time_limit(120s)
  tab = open_kitchen()
  tab.resize(1280, 800)
  tab.click("Simmer it")
  wait(2s)
  tab.resize(390, 800)
  wait(500ms)
  (pins, table) = (tab.bounding_box(css(".gauges")), tab.bounding_box(roll))
  expect pins.y + pins.height <= table.y and table.y - pins.y == 88.0
}
