import test_tabs { BrowserTab, css, wait }
import ./helpers {
  Device, choose_order, color, drawn_radius, hold, is_bean, is_held, is_leaf, is_rice, is_skin,
  is_straw, load_page, marked_gaps, open_kitchen, point, pull, roll, tensions, to_pixels, work_at,
}

with test_tabs

test "a green roll about 80 mm thick lies across the table" {
  tab = open_kitchen()
  expect is_leaf(color(tab, 150.0, 0.0))
  expect 38.0 < drawn_radius(tab, 150.0) < 43.0
}

// That's the width that a canvas has before it's given one.
test "the roll isn't stretched on a table that's 300 pixels wide" {
  tab = load_page(Device { width: 324 })
  wait(100ms)
  expect tab.bounding_box(roll).width == 300.0
  expect 38.0 < drawn_radius(tab, 150.0) < 43.0
}

fn canvas_size(tab: BrowserTab, side: Str) -> F64 {
  tab.attribute(roll, side)?.to_float() else panic("the canvas should have been given a size")
}

test "the canvas has the table's shape and the screen's pixels, whatever window it opens in" {
  set_time_limit(120s)
  pixel_ratio = each(1.0, 2.0)
  tab = load_page(Device { width: each(174, 323, 324, 1280), pixel_ratio })
  wait(50ms)
  (shown, across) = (tab.bounding_box(roll), canvas_size(tab, "width"))
  expect across.is_near(shown.width * pixel_ratio, pixel_ratio)
  expect canvas_size(tab, "height").is_near(across * shown.height / shown.width, 1.0)
}

test "a pull draws a tie in a groove, and the roll bulges elsewhere" {
  tab = open_kitchen()
  (middle, far_off) = (drawn_radius(tab, 150.0), drawn_radius(tab, 40.0))
  pull(tab, 150.0, 72.0)
  wait(1s)
  expect is_straw(color(tab, 150.6, -20.0))
  expect drawn_radius(tab, 150.0) < middle - 5.0
  expect drawn_radius(tab, 40.0) > far_off + 0.2
}

test "dragging a tie up takes it off, and its groove fills in" {
  set_time_limit(120s)
  tab = open_kitchen()
  before = drawn_radius(tab, 150.0)
  pull(tab, 150.0, 50.0)
  pull(tab, 150.0, -100.0)
  wait(1s)
  expect is_leaf(color(tab, 150.6, -20.0))
  expect drawn_radius(tab, 150.0).is_near(before, 0.5)
}

test "a tie that's pulled too far snaps, and moving on doesn't pull another" {
  tab = open_kitchen()
  hold(tab, 150.0, 103.0)
  expect tab.is_visible("A tie snapped.")
  point(tab, 150.0, 40.0)
  wait(1s)
  expect is_leaf(color(tab, 150.6, -20.0))
}

test "a tie on the end slides off" {
  tab = open_kitchen()
  pull(tab, 3.0, 10.0)
  expect tab.is_visible("A tie slid off the end.")
}

test "a second finger doesn't disturb a pull, and an interrupted touch ends it" {
  tab = open_kitchen()
  (x, y) = to_pixels(tab, 150.0, 0.0)
  (other_x, far_down) = to_pixels(tab, 110.0, 50.0)
  tab.finger_down(roll, x, y)
  tab.finger_down(roll, other_x, y, finger: 2)
  tab.finger_up(finger: 2)
  tab.finger_move(roll, x, far_down)
  wait(1s)
  expect is_leaf(color(tab, 110.6, -20.0)) and is_straw(color(tab, 150.0, 50.0))
  tab.cancel_touch()
  wait(200ms)
  expect is_straw(color(tab, 150.6, -20.0)) and not is_straw(color(tab, 150.0, 50.0))
}

// A finger that's still down hasn't given the canvas the focus, so only the window hears of this.
test "a pull ends when the window loses the focus" {
  tab = open_kitchen()
  (x, y) = to_pixels(tab, 150.0, 0.0)
  tab.finger_down(roll, x, y)
  wait(200ms)
  expect is_held(tab) and not tab.is_focused(roll)
  tab.hide()
  tab.show()
  wait(200ms)
  expect not is_held(tab) and tensions(tab).size == 3
}

test "a squeeze thins the roll under the fingers and loads the ties, until it's let go" {
  tab = open_kitchen()
  before = tensions(tab)
  tab.click("Squeeze")
  hold(tab, 150.0, 0.0)
  squeezed = tensions(tab)
  expect squeezed.size == 2 and squeezed[0] > before[0] + 4 and squeezed[1] > before[1] + 4
  expect is_skin(color(tab, 153.0, 45.0))
  expect tab.texts(css(".tally dd"))[1..] == ["900,000", "300,000"]
  tab.pointer_up()
  wait(1s)
  expect tensions(tab)[0] < squeezed[0] - 3 and not is_skin(color(tab, 153.0, 45.0))
}

test "rolling moves the roll, and evens it out" {
  set_time_limit(120s)
  tab = open_kitchen()
  before = drawn_radius(tab, 268.0) - drawn_radius(tab, 32.0)
  tab.click("Roll")
  hold(tab, 150.0, 40.0)
  expect is_leaf(color(tab, 110.0, 50.0)) and color(tab, 110.0, -30.0).a < 200
  for y in [-40.0, 40.0, -40.0, 40.0] {
    point(tab, 150.0, y)
    wait(200ms)
  }

  tab.pointer_up()
  wait(1s)
  expect before > 3.0 and drawn_radius(tab, 268.0) - drawn_radius(tab, 32.0) < before / 2.0
}

test "a peek shows the bean center, which is pinched beside a tight tie" {
  set_time_limit(120s)
  tab = open_kitchen()
  tab.click("Peek inside")
  wait(200ms)
  expect is_bean(color(tab, 146.0, -17.0)) and is_rice(color(tab, 146.0, -28.0))
  expect is_rice(color(tab, 5.0, 0.0))
  pull(tab, 150.0, 75.0)
  wait(1s)
  expect is_rice(color(tab, 146.0, -18.0)) and is_bean(color(tab, 146.0, -9.0))
  tab.click("Peek inside")
  wait(200ms)
  expect is_leaf(color(tab, 146.0, -18.0))
}

test "gaps that are too long are marked until a firm tie splits them, and not in the pot" {
  set_time_limit(120s)
  tab = open_kitchen()
  expect marked_gaps(tab) == ["75 mm", "150 mm", "75 mm"]
  work_at(tab, 150, "down", 2)
  expect tensions(tab).size == 3 and marked_gaps(tab) == ["75 mm", "150 mm", "75 mm"]
  work_at(tab, 150, "down", 4)
  expect marked_gaps(tab) == ["75 mm", "75 mm", "75 mm", "75 mm"]
  work_at(tab, 135, "down", 7)
  expect tab.texts(css(".gaps .sr-only"))
    == ["0 to 75", "150 to 225", "225 to 300"].map(span => ", from {span} mm")
  tab.click("Simmer it")
  expect marked_gaps(tab).is_empty()
}

test "a gap's mark spans it just below the roll, on a phone too, and moves as the roll is rolled" {
  set_time_limit(120s)
  tab = open_kitchen()
  tab.resize(each(320, 1280), 800)
  (table, middle) = (tab.bounding_box(roll), css(".gaps li:nth-child(2)"))
  (left, top) = to_pixels(tab, 75.0, 46.0)
  mark = tab.bounding_box(middle)
  expect mark.x.is_near(table.x + left, 2.0) and mark.y.is_near(table.y + top, 2.0)
  expect mark.width.is_near(table.width * 150.0 / 360.0, 3.0)
  tab.click("Roll")
  hold(tab, 150.0, 30.0)
  expect tab.bounding_box(middle).y.is_near(table.y + to_pixels(tab, 0.0, 61.0).1, 2.0)
}

// Each coil is looked for along a line through its middle.
fn drawn_spares(tab: BrowserTab) -> Int {
  List.filled_by(9, spare => 62.0 - 16.0 * F64(spare)).count(y => {
    [2.5, 3.5, 4.5].any(out => color(tab, 319.0 + out, y).a == 255)
  })
}

test "an order's spare strings lie on the table, and free play has none" {
  set_time_limit(120s)
  tab = open_kitchen()
  expect drawn_spares(tab) == 0
  choose_order(tab, "A split leaf")
  wait(200ms)
  expect drawn_spares(tab) == 8
  pull(tab, 150.0, 40.0)
  expect drawn_spares(tab) == 7
  pull(tab, 150.0, -90.0)
  expect drawn_spares(tab) == 8
}

test "the gaps' marks keep clear of the marker's place and of the hint, which fits the table" {
  set_time_limit(120s)
  tab = open_kitchen()
  tab.resize(each(360, 1280), 800)
  (table, mark) = (tab.bounding_box(roll), tab.bounding_box(css(".gaps li:nth-child(2) b")))
  (place, hint) = (tab.bounding_box(css(".marker span")), tab.bounding_box(css(".hint")))
  expect place.y + place.height < mark.y and mark.y + mark.height < hint.y
  expect hint.y + hint.height <= table.y + table.height
}

test "the hint shows with Tie until something is begun, which a right click or an order isn't" {
  set_time_limit(120s)
  hint = "Press on the roll and pull down"
  tab = open_kitchen()
  tab.right_click(roll)
  wait(200ms)
  expect tensions(tab).size == 2 and tab.is_disabled("Undo") and tab.is_visible(hint)
  for tool in ["Squeeze", "Roll", "Move"] {
    tab.click(tool)
    expect not tab.is_visible(hint)
    tab.click("Tie")
    expect tab.is_visible(hint)
  }

  choose_order(tab, "A split leaf")
  expect tab.is_visible(hint) and tab.has_text(css(".advice"), "Drag down to loop a tie")
  expect tab.has_text(
    css(".panel"),
    "Space the ties along it, and pull each until its pin is snug.",
  )
  tab.click("Simmer it")
  expect tab.texts(css(".advice")).join("") == ""
  wait(1s)
  tab.click("Take it out and retie")
  expect tab.is_visible("Tie the roll") and not tab.is_visible(hint)
}
