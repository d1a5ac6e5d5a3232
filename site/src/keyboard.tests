import test_tabs { BrowserTab, css, wait }
import ./helpers {
  color, drawn_middle, hold, is_bean, is_held, is_leaf, narrow, open_kitchen, point, roll, simmer,
  simmering_time, slice, tensions,
}

with test_tabs

fn press_times(tab: BrowserTab, key: Str, times: Int) {
  for _ in 0..times { tab.press(key) }
  wait(1s)
}

test "the arrows put a tie at the marker, pull it snug, and ease it off" {
  set_time_limit(120s)
  tab = open_kitchen()
  tab.focus(roll)
  press_times(tab, "left", 6)
  press_times(tab, "up", 1)
  expect tensions(tab).size == 2
  press_times(tab, "down", 7)
  expect tab.texts(css(".marker")) == ["120 mm, snug"]
  expect tab.texts(css(".held")) == ["{tensions(tab)[1]} newtons, snug, at 120 mm"]
  tab.press("enter")
  expect not is_held(tab)
  press_times(tab, "up", 12)
  tab.press("right")
  expect tensions(tab).size == 2
  tab.press("ctrl+z")
  expect tab.is_visible("3 of 3 snug")
}

test "a squeeze by keyboard ends when the focus leaves the roll" {
  tab = open_kitchen()
  before = tensions(tab)[0]
  tab.focus(roll)
  tab.press("s")
  press_times(tab, "down", 1)
  expect tensions(tab)[0] > before + 6
  press_times(tab, "tab", 1)
  expect tensions(tab)[0] < before + 3
}

test "the help lists the keys" {
  tab = open_kitchen()
  tab.click("Keys")
  expect tab.is_visible("Let go") and tab.count(css("dialog dl dt")) == 11
  expect tab.has_text(css("dialog"), "With Move, Down takes hold of the tie at the marker.")
  tab.press("escape")
  expect not tab.is_visible("Let go")
}

test "Up ends a squeeze, and so does choosing another tool" {
  tab = open_kitchen()
  before = tensions(tab)[0]
  tab.focus(roll)
  tab.press("s")
  press_times(tab, "down", 1)
  expect tensions(tab)[0] > before + 6
  press_times(tab, each("up", "t"), 1)
  expect tensions(tab)[0] < before + 3
}

test "P peeks inside, and R and the arrows roll the roll" {
  tab = open_kitchen()
  tab.focus(roll)
  tab.press("r")
  expect not is_leaf(color(tab, 110.0, 50.0))
  press_times(tab, "down", 6)
  expect is_leaf(color(tab, 110.0, 50.0))
  tab.press("p")
  expect tab.attribute("Peek inside", "aria-pressed") == "true"
}

test "the arrows roll the roll 17 mm each way, and six presses bring it back" {
  set_time_limit(120s)
  tab = open_kitchen()
  tab.click("Roll")
  tab.focus(roll)
  for (key, presses, below) in [
    ("down", 10, 17.0), ("up", 6, 0.0), ("up", 10, -17.0), ("down", 6, 0.0),
  ] {
    press_times(tab, key, presses)
    expect drawn_middle(tab, 110.0).is_near(below, 0.5)
  }
}

test "Peek inside and the marker outlast a new roll, the pot and the knife" {
  set_time_limit(240s)
  tab = open_kitchen()
  tab.click("Peek inside")
  helpers.move_marker(tab, 60)
  tab.click("New roll")
  wait(200ms)
  expect is_bean(color(tab, 150.0, 0.0)) and tab.texts(css(".marker")) == ["60 mm"]
  tab.click("Simmer it")
  wait(1s)
  expect tab.is_visible("Watch the pot") and is_bean(color(tab, 150.0, 0.0))
  wait(simmering_time - 1s)
  slice(tab)
  tab.click("Retie this one")
  wait(200ms)
  expect tab.attribute("Peek inside", "aria-pressed") == "true"
  expect is_bean(color(tab, 150.0, 0.0)) and tab.texts(css(".marker")) == ["60 mm"]
}

test "ties that are put 60 mm apart by the marker seal the roll" {
  set_time_limit(120s)
  tab = open_kitchen()
  tab.click("New roll")
  tab.focus(roll)
  press_times(tab, "left", 30)
  for _ in 0..4 {
    press_times(tab, "right", 12)
    press_times(tab, "down", 7)
  }

  expect tab.texts(css(".pending small"))[0] == "Longest unsealed gap: 60 mm (limit 60)"
  expect tab.texts(css(".gauges .sr-only"))
    == [60, 120, 180, 240].map(at => "newtons, snug, at {at} mm")
}

// The page never hears that the button was let go in the other window.
test "a mouse that was let go in another window doesn't snap a tie that the keys are pulling" {
  set_time_limit(120s)
  tab = open_kitchen()
  hold(tab, 110.0, 35.0)
  tab.hide()
  tab.show()
  press_times(tab, "down", 6)
  expect tensions(tab).size == 4
  point(tab, 110.0, 103.0)
  wait(1s)
  expect tensions(tab).size == 4
}

test "a pointer has no hold on a pull that the keys began, however its own gesture ended" {
  set_time_limit(120s)
  tab = open_kitchen()
  (y, key) = each((0.0, "enter"), (0.0, "t"), (0.0, "ctrl+z"), (80.0, "enter"))
  point(tab, 110.0, y)
  tab.pointer_down()
  tab.press(key)
  press_times(tab, "down", 6)
  expect tab.texts(css(".marker")) == ["150 mm, snug"]
  point(tab, 110.0, -60.0)
  tab.pointer_up()
  wait(500ms)
  expect tab.texts(css(".marker")) == ["150 mm, snug"]
}

// That's a laptop's screen, zoomed in to 250%.
test "the keys can be looked up in a narrow window" {
  tab = open_kitchen()
  tab.resize(512, 320)
  tab.press_in("Keys", "enter")
  expect tab.is_visible("Let go")
}

// The tool that's chosen, and Peek inside if that's on.
fn pressed_buttons(tab: BrowserTab) -> List<Text> { tab.texts(css(".toolbar [aria-pressed=true]")) }

test "S doesn't drop the knife in mid-cut, and P does nothing once the cake is sliced" {
  set_time_limit(120s)
  tab = open_kitchen()
  simmer(tab)
  hold(tab, 0.0, 0.0)
  point(tab, 100.0, 0.0)
  tab.press("s")
  point(tab, 300.0, 0.0)
  tab.pointer_up()
  wait(2s)
  expect tab.is_visible("Retie this one")
  tab.press("p")
  tab.click("Retie this one")
  expect pressed_buttons(tab) == ["Tie"]
}

// Each of the page's keys has the same label as its button.
fn try_every_key(tab: BrowserTab) {
  for command in page_commands {
    (before, is_disabled) = (tab.screen(), tab.is_disabled(command.label))
    tab.press(command.keys.replace("mod", "ctrl"))
    expect (tab.screen() == before) == is_disabled
  }
}

test "at every stage, a key does something just if its button is enabled" {
  set_time_limit(120s)
  tab = open_kitchen()
  hold(tab, 150.0, 30.0)
  tab.pointer_up()
  tab.click("Roll")
  try_every_key(tab)
  tab.click("Simmer it")
  try_every_key(tab)
  wait(simmering_time)
  try_every_key(tab)
  slice(tab)
  try_every_key(tab)
}
