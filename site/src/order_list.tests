import test_tabs { BrowserTab, css, wait }
import ./helpers {
  Device, choose_order, expect_pins_at_rest, half_color, hear_verdict, is_soggy, load_page,
  marked_gaps, move_marker, narrow, open_kitchen, open_orders, pull, roll_smooth, simmer,
  simmering_time, slice, strings, tensions, tie_by_keyboard, tie_usual_five, work_at,
}

with test_tabs

expect [2, 5, 9, 10].map(in_words) == ["two", "five", "nine", "10"]
expect listed([1, 2]) == "1 and 2" and listed([1, 2, 3]) == "1, 2 and 3"

test "the list says what's different about each order" {
  tab = open_kitchen()
  open_orders(tab)
  expect tab.texts(css(".orders :is(button, p)")) == [
    "Last year's string",
    "A tie snaps past 75 newtons, on the table or in the pot. Snug is 25 to 35. 6 strings.",
    "A split leaf",
    "Water gets in where the roll goes more than 40 mm without a firm tie. 8 strings.",
    "A brittle leaf",
    "It can't be rolled, so Roll is disabled. 6 strings.",
    "Tied in a hurry",
    "All five come already tied and snug, at 100, 125, 150, 175 and 200 mm. 5 strings.",
    "For the altar",
    "Last year's string and a split leaf together. 8 strings.",
    "Locked until the other four each have 4 of 4.",
  ]
}

test "last year's string snaps in the pot where fresh string holds" {
  set_time_limit(720s)
  tab = open_kitchen(device: narrow)
  choose_order(tab, "Last year's string")
  expect tab.texts(css(".limit")) == ["snaps past 75 newtons"]
  roll_smooth(tab)
  tie_usual_five(tab, presses: 7)
  expect_pins_at_rest(tab, [45, 43, 44, 39, 37])
  expect tab.is_visible("0 of 5 snug")
  tab.click("Simmer it")
  expect tab.has_text(css(".panel"), "Any that passes 75 newtons will snap.")
  wait(simmering_time)
  expect strings(tab) == "Strings: 1 spare, 3 tied, 2 lost"
  slice(tab)
  expect tab.texts(css("h2")) == ["Bà gives it 2 of 4"]
  expect strings(tab) == "Strings: 1 spare, 3 tied, 2 lost"
  expect tab.texts(css(".panel button")) == ["Retie this one", "Orders"]
  tab.click("Retie this one")
  expect strings(tab) == "Strings: 1 spare, 5 tied, 0 lost"

  tab.click("New roll")
  expect tab.texts(css(".limit")) == ["snaps past 100 newtons"]
  roll_smooth(tab)
  tie_usual_five(tab, presses: 7)
  expect_pins_at_rest(tab, [45, 43, 44, 39, 37])
  expect tab.is_visible("5 of 5 snug")
  expect hear_verdict(tab)[0] == "Bà gives it 4 of 4"
  expect tab.texts(css(".panel button")) == ["Retie this one", "Wrap another"]
}

fn percent_of_gauges(tab: BrowserTab, part: Str) -> F64 {
  100.0 * tab.bounding_box(css(part)).height / tab.bounding_box(css(".gauges")).height
}

test "with last year's string, the bands and the pins are drawn against 75 newtons" {
  tab = open_kitchen()
  choose_order(tab, "Last year's string")
  pull(tab, 150.0, 40.0)
  for (part, newtons) in [(".loose", 25), (".snug", 10), (".tight", 40), ("li", tensions(tab)[0])] {
    expect percent_of_gauges(tab, ".gauges {part}").is_near(F64(newtons) / 0.75 + 0.5, 1.0)
  }
}

test "a split leaf lets water into gaps of 50 mm, and needs seven ties" {
  set_time_limit(720s)
  tab = open_kitchen(device: narrow)
  choose_order(tab, "A split leaf")
  roll_smooth(tab)
  tie_usual_five(tab)
  expect tab.is_visible("Longest unsealed gap: 50 mm (limit 40)")
  expect marked_gaps(tab) == List.filled(6, "50 mm")
  expect hear_verdict(tab)[0] == "Bà gives it 3 of 4"
  for x in 25..300 by 50 { expect is_soggy(half_color(tab, F64(x), 34.0)) }

  tab.click(css(".panel button", text: "Orders"))
  tab.click("A split leaf")
  roll_smooth(tab)
  tie_by_keyboard(tab, [40, 75, 110, 150, 190, 225, 260].map(at => (at, 6)))
  expect strings(tab) == "Strings: 1 spare, 7 tied, 0 lost" and marked_gaps(tab).is_empty()
  expect hear_verdict(tab)[0] == "Bà gives it 4 of 4"
  for x in 25..300 by 50 { expect not is_soggy(half_color(tab, F64(x), 34.0)) }
}

test "an order can be chosen at every stage, in one step of Undo, and the card names it" {
  set_time_limit(240s)
  tab = open_kitchen(device: narrow)
  choose_order(tab, "A split leaf")
  pull(tab, 150.0, 40.0)
  tab.click("Squeeze")
  stages_on = each(0..4)
  if stages_on == 1 { tab.click("Simmer it") }
  if stages_on >= 2 { simmer(tab) }
  if stages_on == 3 { slice(tab) }
  expect tab.texts(css(".order > *")) == [
    "A split leaf",
    "Water gets in where the roll goes more than 40 mm without a firm tie.",
    "Strings: 7 spare, 1 tied, 0 lost",
  ]

  choose_order(tab, "A split leaf")
  expect strings(tab) == "Strings: 8 spare, 0 tied, 0 lost" and tab.count(css("dialog")) == 0
  expect tab.attribute("Tie", "aria-pressed") == "true"
  tab.click("Undo")
  expect strings(tab) == "Strings: 7 spare, 1 tied, 0 lost" and tab.is_visible("Tie the roll")
}

test "every order has the first New roll's lumps, and New roll goes on from where it was" {
  tab = open_kitchen()
  for difference in [4, 3, 1] {
    choose_order(tab, "A split leaf")
    expect tab.is_visible("Bulges differ by 4 mm (aim for 3)")
    tab.click("New roll")
    expect tab.is_visible("Bulges differ by {difference} mm (aim for 3)") and strings(tab) == ""
  }
}

fn tool_in_use(tab: BrowserTab) -> List<Text> { tab.texts(css(".segmented [aria-pressed=true]")) }

test "a brittle leaf can't be rolled, and needs squeezing" {
  set_time_limit(720s)
  tab = open_kitchen(device: narrow)
  choose_order(tab, "A brittle leaf")
  tab.press("r")
  expect tab.is_disabled("Roll") and tool_in_use(tab) == ["Tie"]
  expect tab.texts(css(".pending b"))[2] == "Squeeze out the lumps (no)"
  tie_usual_five(tab)
  expect hear_verdict(tab)
    == ["Bà gives it 2 of 4", "“It's lumpy. Squeeze the fat places before it goes in the pot.”"]
  expect tab.is_visible("Pinched to 53% (needs 55%)")
  expect tab.is_visible("Bulges differ by 7 mm (limit 5)")

  choose_order(tab, "A brittle leaf")
  tab.click("Squeeze")
  for at in [35, 60, 180, 240, 260] { work_at(tab, at, "down", 1) }
  tab.click("Tie")
  tie_usual_five(tab)
  expect hear_verdict(tab)[0] == "Bà gives it 4 of 4"
  expect tab.is_visible("Bulges differ by 4 mm (limit 5)")
}

test "Undo brings back a brittle leaf with its strings, and puts Roll down" {
  set_time_limit(120s)
  tab = open_kitchen(device: narrow)
  choose_order(tab, "A brittle leaf")
  tie_by_keyboard(tab, [(150, 6)])
  tab.click("New roll")
  expect tab.is_visible("Bulges differ by 4 mm (aim for 3)") and tab.count(css(".order")) == 0
  tool = each("Roll", "Squeeze")
  tab.click(tool)
  tab.click("Undo")
  expect tab.texts(css(".order b")) == ["A brittle leaf"] and tensions(tab).size == 1
  expect strings(tab) == "Strings: 5 spare, 1 tied, 0 lost" and tab.is_disabled("Roll")
  expect tool_in_use(tab) == [if tool == "Roll" { "Tie" } else { "Squeeze" }]
  for _ in 0..2 { tab.click("Undo") }
  expect tab.has_text(css(".panel"), "has tied the first two") and tab.count(css(".order")) == 0
  expect tensions(tab).size == 2 and not tab.is_disabled("Roll") and tab.is_disabled("Undo")
}

test "the roll that was tied in a hurry has no string to spare, until its ties come off" {
  set_time_limit(720s)
  tab = open_kitchen(device: narrow)
  choose_order(tab, "Tied in a hurry")
  expect strings(tab) == "Strings: 0 spare, 5 tied, 0 lost" and tab.is_visible("5 of 5 snug")
  expect marked_gaps(tab) == ["100 mm", "100 mm"]
  work_at(tab, 50, "down", 6)
  expect tensions(tab).size == 5 and tab.texts(css(".toast")) == ["No string left. ×"]
  work_at(tab, 150, "up", 20)
  expect strings(tab) == "Strings: 1 spare, 4 tied, 0 lost"
  move_marker(tab, 50)
  for _ in 0..20 { tab.press("down") }
  wait(2s)
  expect strings(tab) == "Strings: 0 spare, 4 tied, 1 lost"
  tab.click("Undo")
  expect strings(tab) == "Strings: 1 spare, 4 tied, 0 lost"
  for at in [100, 125, 175, 200] { work_at(tab, at, "up", 20) }
  expect strings(tab) == "Strings: 5 spare, 0 tied, 0 lost"
  roll_smooth(tab)
  tie_usual_five(tab)
  expect hear_verdict(tab)[0] == "Bà gives it 4 of 4"
}

test "only a press that would add a tie is told that there's no string, and it's no step of Undo" {
  set_time_limit(120s)
  tab = open_kitchen(device: narrow)
  choose_order(tab, "Tied in a hurry")
  pull(tab, -20.0, 20.0)
  pull(tab, 150.0, 10.0)
  tab.click("Squeeze")
  pull(tab, 50.0, 0.0)
  tab.click("Tie")
  expect not tab.is_visible("No string left.")
  pull(tab, 50.0, 30.0)
  expect tab.is_visible("No string left.") and tensions(tab).size == 5
  for _ in 0..3 { tab.click("Undo") }
  expect tab.is_disabled("Undo")
}

test "an order can be chosen by keyboard, and the focus comes back to the page" {
  set_time_limit(240s)
  tab = open_kitchen(device: narrow)
  choose_order(tab, "Tied in a hurry")
  _ = hear_verdict(tab)
  opener = each(".toolbar", ".panel")
  tab.press_in(css("{opener} button", text: "Orders"), "enter")
  expect tab.is_focused("Last year's string")
  tab.press("tab")
  tab.press("enter")
  expect tab.texts(css(".order b")) == ["A split leaf"]
  expect tab.count(css("{opener}:focus-within")) == 1
}

test "an order can be chosen by touch, and the list fits a phone either way up" {
  set_time_limit(120s)
  (width, height) = each((320, 640), (844, 390))
  tab = load_page(Device { width, height, has_touch_screen: true })
  tab.tap("Orders")
  list = tab.bounding_box(css("dialog"))
  expect list.x >= 0.0 and list.x + list.width <= F64(width) and list.height <= F64(height)
  expect not tab.overflows_horizontally(css("dialog"))
  tab.tap("Tied in a hurry")
  expect strings(tab) == "Strings: 0 spare, 5 tied, 0 lost"
}

// The roll is under that order's button, and gets the second half of the click.
test "a double click on an order spends none of its string, but a later press there does" {
  tab = open_kitchen()
  tab.resize(1280, 720)
  open_orders(tab)
  tab.double_click("A brittle leaf")
  wait(600ms)
  expect strings(tab) == "Strings: 6 spare, 0 tied, 0 lost"
  tab.pointer_down()
  expect strings(tab) == "Strings: 5 spare, 1 tied, 0 lost"
}
