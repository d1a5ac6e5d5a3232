// The Move tool, as the player meets it. The figures are the owner's.
import test_tabs { BrowserTab, css, wait }
import ./helpers {
  choose_order, expect_pins_at_rest, hear_verdict, marked_gaps, move_marker, open_on_phone, roll,
  roll_smooth, simmer, slice, strings, tensions, tie_by_keyboard, work_at,
}

with test_tabs

// Where each pin says that its tie is, from left to right.
fn places(tab: BrowserTab) -> List<Int> {
  tab.texts(css(".gauges .sr-only")).map(pin => {
    pin.words().list()[3].to_int() else panic("a pin has a place")
  })
}

fn expect_places(tab: BrowserTab, expected: [Int]) {
  shown = places(tab)
  expect shown.size == expected.size
  for i, at in expected { expect (shown[i] - at).abs() <= 1 }
}

fn is_held(tab: BrowserTab) -> Bool { tab.count(css(".held")) == 1 }

fn take_hold(tab: BrowserTab, at: Int) {
  tab.press("m")
  move_marker(tab, at)
  tab.press("down")
}

fn move_tie(tab: BrowserTab, from: Int, to: Int) {
  take_hold(tab, from)
  move_marker(tab, to)
  tab.press("enter")
  wait(3s)
}

test "a moved tie's pin, gaps and checklist follow it, and each move is one step of Undo" {
  set_time_limit(240s)
  tab = open_on_phone()
  move_tie(tab, 75, 120)
  expect_pins_at_rest(tab, [23, 33])
  expect marked_gaps(tab) == ["225 mm", "75 mm"] and tab.is_visible("1 of 2 snug")
  move_tie(tab, 120, 75)
  expect_pins_at_rest(tab, [35, 34])
  tab.click("Undo")
  expect_places(tab, [120, 225])
  tab.click("Undo")
  expect_places(tab, [75, 225])
  expect tab.is_disabled("Undo")
}

test "a move closes a split leaf's last gap, and costs no string" {
  set_time_limit(720s)
  tab = open_on_phone()
  choose_order(tab, "A split leaf")
  roll_smooth(tab)
  tie_by_keyboard(tab, [40, 75, 110, 150, 195, 225, 260].map(at => (at, 6)))
  expect marked_gaps(tab) == ["45 mm"]
  move_tie(tab, 195, 185)
  expect marked_gaps(tab).is_empty() and strings(tab) == "Strings: 1 spare, 7 tied, 0 lost"
  tab.click("Tie")
  simmer(tab)
  tab.press("m")
  expect tab.is_disabled("Move") and tab.attribute("Move", "aria-pressed") == "false"
  slice(tab)
  expect tab.texts(css("h2")) == ["Bà gives it 4 of 4"]
}

test "the roll that was tied in a hurry can be put right by moving its ties" {
  set_time_limit(720s)
  tab = open_on_phone()
  choose_order(tab, "Tied in a hurry")
  roll_smooth(tab)
  take_hold(tab, 50)
  expect not is_held(tab) and not tab.is_visible("No string left.")
  for (from, to) in [(100, 50), (200, 250), (125, 100), (175, 200)] { move_tie(tab, from, to) }
  expect_pins_at_rest(tab, [63, 62, 49, 38, 39])
  tab.click("Tie")
  for at in [50, 100] { work_at(tab, at, "up", 3) }
  expect_pins_at_rest(tab, [43, 41, 46, 35, 36])
  expect hear_verdict(tab)[0] == "Bà gives it 4 of 4"
}

test "last year's string snaps on the way to a fat place, where fresh string holds" {
  set_time_limit(240s)
  tab = open_on_phone()
  choose_order(tab, "Last year's string")
  tie_by_keyboard(tab, [(100, 8)])
  expect_pins_at_rest(tab, [43])
  move_tie(tab, 100, 50)
  expect tab.is_visible("A tie snapped.") and strings(tab) == "Strings: 5 spare, 0 tied, 1 lost"
  tab.click("Undo")
  expect places(tab) == [100] and strings(tab) == "Strings: 5 spare, 1 tied, 0 lost"

  tab.click("New roll")
  tie_by_keyboard(tab, [(100, 8)])
  move_tie(tab, 100, 50)
  expect_pins_at_rest(tab, [74])
  expect places(tab) == [50]
}

test "Move holds nothing after Up, or Down away from a tie, and neither is a step of Undo" {
  set_time_limit(120s)
  tab = open_on_phone()
  tab.press("m")
  (at, key) = each((75, "up"), (85, "down"))
  move_marker(tab, at)
  tab.press(key)
  expect not is_held(tab) and tensions(tab).size == 2 and tab.is_disabled("Undo")
}

test "Up and Down do nothing to a tie that's being moved, and after Enter the marker goes alone" {
  set_time_limit(120s)
  tab = open_on_phone()
  tab.click("Move")
  take_hold(tab, 75)
  for key in "down down down up".words() { tab.press(key) }
  expect_pins_at_rest(tab, [35, 34])
  move_marker(tab, 100)
  expect is_held(tab)
  tab.press("enter")
  move_marker(tab, 60)
  wait(2s)
  expect_places(tab, [100, 225])
  expect not is_held(tab)
}

test "a tie comes straight back with the marker, however often Right was pressed at the end" {
  set_time_limit(120s)
  tab = open_on_phone()
  take_hold(tab, 225)
  for _ in 0..20 { tab.press("right") }
  move_marker(tab, 250)
  wait(1s)
  expect_places(tab, [75, 250])
}

test "a tie that's sent past another stops against it" {
  set_time_limit(120s)
  tab = open_on_phone()
  tie_by_keyboard(tab, [(150, 7)])
  move_tie(tab, 150, 260)
  [_, moved, other] = places(tab) else panic("there should be three ties")
  expect other - moved == 5 and not is_held(tab)
  expect other == 225
}
