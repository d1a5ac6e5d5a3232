import test_tabs { BrowserTab, css, wait }
import ./helpers { open_kitchen, point, roll, tensions }

with test_tabs

// Presses at 150 mm, drags down at an even pace and keeps hold.
fn swipe(tab: BrowserTab, distance: F64, time: Duration = 100ms) {
  point(tab, 150.0, 0.0)
  tab.pointer_down()
  for step in 1..=5 {
    point(tab, 150.0, distance * F64(step) / 5.0)
    wait(time / 5)
  }
}

test "a pull of 45 mm is snug however quick it is, and is one step of Undo" {
  set_time_limit(120s)
  tab = open_kitchen()
  swipe(tab, 45.0, time: each(2s, 100ms))
  tab.pointer_up()
  for y in [100.0, -100.0] {
    point(tab, 110.0, y)
    wait(100ms)
  }

  wait(2s)
  expect tensions(tab) == [37, 43, 36] and tab.count(css(".held")) == 0
  tab.click("Undo")
  expect tensions(tab).size == 2 and tab.is_disabled("Undo")
}

test "too long a pull snaps its tie after it's let go" {
  tab = open_kitchen()
  swipe(tab, 110.0)
  tab.pointer_up()
  expect tab.count(css(".held")) == 1
  wait(1500ms)
  expect tab.is_visible("A tie snapped.") and tensions(tab).size == 2
}

test "a quick pull by keyboard is finished after Enter, or after the marker moves" {
  set_time_limit(120s)
  tab = open_kitchen()
  tab.focus(roll)
  for _ in 0..7 { tab.press("down") }
  for key in each("enter", "left", "right enter right").words() { tab.press(key) }
  wait(2s)
  expect tensions(tab)[1] == 39 and tab.count(css(".held")) == 0
}
