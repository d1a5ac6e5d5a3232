import test_tabs { BrowserTab, css, wait }
import ./helpers {
  Interruption, drag, interrupt, is_held, open_kitchen, point, pull, roll, tensions, to_pixels,
}

with test_tabs

test "a pull of 45 mm is snug however quick it is, and is one step of Undo" {
  set_time_limit(120s)
  tab = open_kitchen()
  drag(tab, 150.0, down: 45.0, time: each(2s, 100ms))
  tab.pointer_up()
  for y in [100.0, -100.0] {
    point(tab, 110.0, y)
    wait(100ms)
  }

  wait(2s)
  expect tensions(tab) == [37, 43, 36] and not is_held(tab)
  tab.click("Undo")
  expect tensions(tab).size == 2 and tab.is_disabled("Undo")
}

test "too long a pull snaps its tie after it's let go" {
  set_time_limit(120s)
  tab = open_kitchen()
  drag(tab, 150.0, down: 110.0)
  tab.pointer_up()
  expect is_held(tab)
  wait(1500ms)
  expect tab.is_visible("A tie snapped.") and tensions(tab).size == 2
}

test "a jerk snaps a tie at a length of drag that a slow pull survives" {
  set_time_limit(240s)
  (time, moves, distance, newtons) = each<(Duration, Int, F64, Int?)>(
    (100ms, 3, 85.0, 87),
    (100ms, 3, 90.0, none),
    (2s, 60, 90.0, 93),
    (2s, 60, 95.0, none),
  )
  tab = open_kitchen()
  tab.set_frame_rate(30)
  drag(tab, 150.0, down: distance, time: time, moves: moves)
  tab.pointer_up()
  tab.set_frame_rate(10)
  wait(2s)
  expect tab.is_visible("A tie snapped.") == (newtons is none)
  wait(1s)
  pins = tensions(tab)
  if newtons is some(expected) {
    expect pins.size == 3 and (pins[1] - expected).abs() <= 1
  } else {
    expect pins.size == 2
  }
}

test "a quick pull by keyboard is finished after Enter, or after the marker moves" {
  set_time_limit(120s)
  tab = open_kitchen()
  tab.focus(roll)
  for _ in 0..7 { tab.press("down") }
  for key in each("enter", "left", "right enter right").words() { tab.press(key) }
  wait(2s)
  expect tensions(tab)[1] == 39 and not is_held(tab)
}

test "a quick flick upward takes a tie off after it's let go, and isn't reported as a loss" {
  set_time_limit(120s)
  tab = open_kitchen()
  pull(tab, 150.0, 45.0)
  drag(tab, 150.0, down: -90.0, time: 0ms)
  tab.pointer_up()
  expect tensions(tab).size == 3
  wait(300ms)
  expect tensions(tab).size == 2 and not tab.has_text(css("main"), "A tie s")
}

test "a pull that Simmer it cuts short goes in loose, and is still loose after Retie" {
  set_time_limit(120s)
  tab = open_kitchen()
  drag(tab, 150.0, down: 45.0)
  tab.pointer_up()
  helpers.simmer(tab)
  helpers.slice(tab)
  expect tab.is_visible("Longest unsealed gap: 150 mm (limit 60)")
  tab.click("Retie this one")
  for _ in 0..2 {
    expect tab.texts(css(".gauges .sr-only"))[1] == "newtons, loose, at 150 mm"
    wait(1s)
  }
}

fn expect_stopped_loose(tab: BrowserTab) {
  expect not is_held(tab)
  wait(500ms)
  expect tab.texts(css(".gauges .sr-only"))[1] == "newtons, loose, at 150 mm"
}

test "an interruption stops a pull where it is, whether it's held or finishing" {
  set_time_limit(120s)
  tab = open_kitchen()
  drag(tab, 150.0, down: 45.0)
  if each(true, false) { tab.pointer_up() }
  expect is_held(tab)

  // The other two need a finger, since a mouse that's held down can't choose an order.
  interrupt(tab, each(Interruption.all.filter(kind => kind is not :order | :touch_canceled)), "t")
  expect_stopped_loose(tab)
}

test "a new press stops a pull that's finishing, even a press beside the roll" {
  set_time_limit(120s)
  tab = open_kitchen()
  drag(tab, 150.0, down: 45.0)
  tab.pointer_up()
  point(tab, 150.0, 90.0)
  tab.pointer_down()
  expect_stopped_loose(tab)
}

test "a canceled touch stops its pull, even after Enter has let go of it" {
  set_time_limit(120s)
  tab = open_kitchen()
  tab.focus(roll)
  (x, y) = to_pixels(tab, 150.2, 0.0)
  tab.finger_down(roll, x, y)
  tab.finger_move(roll, x, to_pixels(tab, 150.2, 45.0).1)
  if each(true, false) { tab.press("enter") }
  tab.cancel_touch()
  expect_stopped_loose(tab)
}

test "Undo takes back the whole of a pull that's still finishing" {
  set_time_limit(120s)
  tab = open_kitchen()
  pull(tab, 150.0, 20.0)
  wait(1s)
  before = tensions(tab)
  drag(tab, 150.0, down: 45.0)
  tab.pointer_up()
  tab.press("ctrl+z")
  wait(500ms)
  expect tensions(tab) == before
}

test "Down is a new press while a pull is finishing, unless it was never let up" {
  set_time_limit(120s)
  tab = open_kitchen()
  tab.focus(roll)
  for _ in 0..6 { tab.press("down") }
  tab.key_down("down")
  tab.press("enter")
  if each(true, false) {
    tab.key_repeat("down")
    wait(2s)
    expect tensions(tab)[1] == 39
  } else {
    tab.key_up("down")
    tab.press("down")
    wait(1s)
    expect tab.texts(css(".marker")) == ["150 mm, loose"]
  }
}
