// The Move tool, as the player meets it. The figures are the owner's.
import test_tabs { BrowserTab, css, wait }
import ./helpers {
  Device, Interruption, choose_order, color, drag, expect_pins_at_rest, hear_verdict, interrupt,
  is_held, is_skin, is_straw, marked_gaps, move_marker, narrow, open_kitchen, point, roll,
  roll_smooth, simmer, slice, strings, tensions, tie_by_keyboard, to_pixels, work_at,
}

with test_tabs

// Where each pin says that its tie is, from left to right.
fn places(tab: BrowserTab) -> List<Int> {
  tab.texts(css(".gauges .sr-only")).map(pin => {
    pin.words().list()[3].to_int() else panic("a pin has a place")
  })
}

fn expect_places(tab: BrowserTab, expected: [Int]) {
  shown = places(tab)
  expect shown.size == expected.size
  for i, at in expected { expect (shown[i] - at).abs() <= 1 }
}

fn take_hold(tab: BrowserTab, at: Int) {
  tab.press("m")
  move_marker(tab, at)
  tab.press("down")
}

fn move_tie(tab: BrowserTab, from: Int, to: Int) {
  take_hold(tab, from)
  move_marker(tab, to)
  tab.press("enter")
  wait(3s)
}

test "a moved tie's pin, gaps and checklist follow it, and each move is one step of Undo" {
  set_time_limit(240s)
  tab = open_kitchen(device: narrow)
  move_tie(tab, 75, 120)
  expect_pins_at_rest(tab, [23, 33])
  expect marked_gaps(tab) == ["225 mm", "75 mm"] and tab.is_visible("1 of 2 snug")
  move_tie(tab, 120, 75)
  expect_pins_at_rest(tab, [35, 34])
  tab.click("Undo")
  expect_places(tab, [120, 225])
  tab.click("Undo")
  expect_places(tab, [75, 225])
  expect tab.is_disabled("Undo")
}

test "a move closes a split leaf's last gap, and costs no string" {
  set_time_limit(720s)
  tab = open_kitchen(device: narrow)
  choose_order(tab, "A split leaf")
  roll_smooth(tab)
  tie_by_keyboard(tab, [40, 75, 110, 150, 195, 225, 260].map(at => (at, 6)))
  expect marked_gaps(tab) == ["45 mm"]
  move_tie(tab, 195, 185)
  expect marked_gaps(tab).is_empty() and strings(tab) == "Strings: 1 spare, 7 tied, 0 lost"
  tab.click("Tie")
  simmer(tab)
  tab.press("m")
  expect tab.is_disabled("Move") and tab.attribute("Move", "aria-pressed") == "false"
  slice(tab)
  expect tab.texts(css("h2")) == ["Bà gives it 4 of 4"]
}

test "the roll that was tied in a hurry can be put right by moving its ties" {
  set_time_limit(720s)
  tab = open_kitchen(device: narrow)
  choose_order(tab, "Tied in a hurry")
  roll_smooth(tab)
  take_hold(tab, 50)
  expect not is_held(tab) and not tab.is_visible("No string left.")
  for (from, to) in [(100, 50), (200, 250), (125, 100), (175, 200)] { move_tie(tab, from, to) }
  expect_pins_at_rest(tab, [63, 62, 49, 38, 39])
  tab.click("Tie")
  for at in [50, 100] { work_at(tab, at, "up", 3) }
  expect_pins_at_rest(tab, [43, 41, 46, 35, 36])
  expect hear_verdict(tab)[0] == "Bà gives it 4 of 4"
}

test "last year's string snaps on the way to a fat place, where fresh string holds" {
  set_time_limit(240s)
  tab = open_kitchen(device: narrow)
  choose_order(tab, "Last year's string")
  tie_by_keyboard(tab, [(100, 8)])
  expect_pins_at_rest(tab, [43])
  move_tie(tab, 100, 50)
  expect tab.is_visible("A tie snapped.") and strings(tab) == "Strings: 5 spare, 0 tied, 1 lost"
  tab.click("Undo")
  expect places(tab) == [100] and strings(tab) == "Strings: 5 spare, 1 tied, 0 lost"

  tab.click("New roll")
  tie_by_keyboard(tab, [(100, 8)])
  move_tie(tab, 100, 50)
  expect_pins_at_rest(tab, [74])
  expect places(tab) == [50]
}

test "a move can snap another tie, and one Undo brings both back" {
  set_time_limit(240s)
  tab = open_kitchen(device: narrow)
  choose_order(tab, "Last year's string")
  tie_by_keyboard(tab, [(150, 9), (140, 11)])
  expect_pins_at_rest(tab, [67, 17])
  expect places(tab) == [140, 145]
  move_tie(tab, 145, 175)
  expect tab.is_visible("A tie snapped.")
  expect_pins_at_rest(tab, [57])
  expect places(tab) == [175] and strings(tab) == "Strings: 4 spare, 1 tied, 1 lost"
  tab.click("Undo")
  expect_pins_at_rest(tab, [67, 17])
  expect places(tab) == [140, 145] and strings(tab) == "Strings: 4 spare, 2 tied, 0 lost"
}

test "Move holds nothing after Up, or Down away from a tie, and neither is a step of Undo" {
  set_time_limit(120s)
  tab = open_kitchen(device: narrow)
  tab.press("m")
  (at, key) = each((75, "up"), (85, "down"))
  move_marker(tab, at)
  tab.press(key)
  expect not is_held(tab) and tensions(tab).size == 2 and tab.is_disabled("Undo")
}

test "Up and Down do nothing to a tie that's being moved, and after Enter the marker goes alone" {
  set_time_limit(120s)
  tab = open_kitchen(device: narrow)
  tab.click("Move")
  take_hold(tab, 75)
  for key in "down down down up".words() { tab.press(key) }
  expect_pins_at_rest(tab, [35, 34])
  move_marker(tab, 100)
  expect is_held(tab)
  tab.press("enter")
  move_marker(tab, 60)
  wait(2s)
  expect_places(tab, [100, 225])
  expect not is_held(tab)
}

test "a tie comes straight back with the marker, however often Right was pressed at the end" {
  set_time_limit(120s)
  tab = open_kitchen(device: narrow)
  take_hold(tab, 225)
  for _ in 0..20 { tab.press("right") }
  move_marker(tab, 250)
  wait(1s)
  expect_places(tab, [75, 250])
}

test "a tie that's sent past another stops against it" {
  set_time_limit(120s)
  tab = open_kitchen(device: narrow)
  tie_by_keyboard(tab, [(150, 7)])
  move_tie(tab, 150, 260)
  [_, moved, other] = places(tab) else panic("there should be three ties")
  expect other - moved == 5 and not is_held(tab)
  expect other == 225
}

// The top of the roll is nearer the eye, so a tie is drawn a little farther from the middle there.
fn on_top(at: Int) -> F64 { 150.0 + F64(at - 150) * 1.045 }

fn open_with_move() -> BrowserTab {
  tab = open_kitchen()
  tab.click("Move")
  tab
}

test "Move is the fourth tool, and has its own advice" {
  tab = open_with_move()
  expect tab.texts(css(".segmented button")) == ["Tie", "Squeeze", "Roll", "Move"]
  expect tab.is_visible("Drag a tie along the roll. It keeps its loop, so mind the fat places.")
}

test "a dragged tie carries on to where the hand left it, however quick the drag was" {
  set_time_limit(120s)
  tab = open_with_move()
  time = each(100ms, 3s)
  drag(tab, on_top(75), across: 45.0, time: time)
  tab.pointer_up()
  point(tab, 20.0, 0.0)
  wait(500ms)
  if time == 100ms { expect 90 <= places(tab)[0] <= 105 }
  wait(1s)
  expect_places(tab, [120, 225])
  expect not is_held(tab)
}

test "choosing Squeeze stops a tie that's finishing" {
  set_time_limit(120s)
  tab = open_with_move()
  drag(tab, on_top(75), across: 45.0)
  tab.pointer_up()
  wait(500ms)
  tab.click("Squeeze")
  stopped = places(tab)
  wait(1s)
  expect places(tab) == stopped and 90 <= stopped[0] <= 105
}

test "dragging down does nothing with Move, and dragging sideways does nothing with Tie" {
  set_time_limit(120s)
  tab = open_with_move()
  before = places(tab)
  point(tab, on_top(80), 0.0)
  tab.pointer_down()
  point(tab, on_top(80), 40.0)
  wait(1s)
  expect is_held(tab)
  tab.pointer_up()
  expect_pins_at_rest(tab, [35, 34])
  expect places(tab) == before

  tab.click("Tie")
  drag(tab, on_top(75), across: 45.0)
  expect is_held(tab)
  tab.pointer_up()
  wait(2s)
  expect places(tab) == before
}

test "a tie that's dragged past the end stays at the end, and slides off once it's let go" {
  set_time_limit(120s)
  tab = open_with_move()
  drag(tab, on_top(225), across: 135.0)
  wait(3s)
  for _ in 0..2 {
    wait(1s)
    expect places(tab)[1] == 300 and not tab.is_visible("A tie slid off the end.")
  }

  tab.pointer_up()
  wait(500ms)
  expect tab.is_visible("A tie slid off the end.")
  expect_places(tab, [75])
}

test "a thumb goes along with a moved tie, in place of a pulled end" {
  set_time_limit(120s)
  tab = open_with_move()
  drag(tab, on_top(75), across: 75.0)
  point(tab, on_top(75) + 75.0, -60.0)
  wait(2s)
  expect is_skin(color(tab, 153.0, 35.0)) and not is_straw(color(tab, on_top(75) + 75.0, -60.0))
  tab.pointer_up()
  wait(300ms)
  expect not is_skin(color(tab, 153.0, 35.0)) and is_straw(color(tab, 150.6, -20.0))
}

test "a finger moves a tie on a phone, and a second finger doesn't disturb it" {
  set_time_limit(120s)
  tab = open_kitchen(device: Device { width: 320, height: 640, has_touch_screen: true })
  tab.tap("Move")
  (x, y) = to_pixels(tab, on_top(75), 0.0)
  tab.finger_down(roll, x, y)
  tab.finger_down(roll, to_pixels(tab, on_top(225), 0.0).0, y, finger: 2)
  tab.finger_up(finger: 2)
  tab.finger_move(roll, to_pixels(tab, on_top(75) + 45.0, 0.0).0, y)
  tab.finger_up()
  wait(2s)
  expect_places(tab, [120, 225])
}

fn expect_stopped_short(tab: BrowserTab) {
  stopped = places(tab)
  expect not is_held(tab) and 80 < stopped[0] < 110
  wait(500ms)
  expect places(tab) == stopped
}

test "what stops a pull stops a move where it is, whether it's held or finishing" {
  set_time_limit(240s)
  tab = open_kitchen(device: narrow)
  tab.click("Move")
  tab.focus(roll)
  (x, y) = to_pixels(tab, on_top(75), 0.0)
  tab.finger_down(roll, x, y)
  tab.finger_move(roll, to_pixels(tab, 180.0, 0.0).0, y)
  if each(true, false) { tab.press("enter") }
  wait(300ms)
  expect is_held(tab)
  interrupt(tab, each(Interruption.all), "m")
  expect_stopped_short(tab)
}

test "a new press stops a tie that's finishing, and Undo then takes back the whole move" {
  set_time_limit(120s)
  tab = open_with_move()
  before = places(tab)
  drag(tab, on_top(75), across: 105.0, time: 300ms)
  tab.pointer_up()
  if each(true, false) {
    tab.pointer_down()
    expect_stopped_short(tab)
  }

  tab.press("ctrl+z")
  wait(500ms)
  expect places(tab) == before and tab.is_disabled("Undo")
}
