import test_tabs { BrowserTab, TestColor, css, wait }
import ./helpers {
  color, drawn_radius, hold, is_bean, is_leaf, is_rice, open_kitchen, point, pull, simmer, slice,
  tensions,
}
import ./rules/verdict { Stretch }

with test_tabs

// The lower half's axis is 47 mm down, and it's drawn at 92% of its size about the middle.
fn half_color(tab: BrowserTab, x: F64, y: F64) -> TestColor {
  color(tab, 150.0 + (x - 150.0) * 0.92, 47.0 + y * 0.92)
}

fn is_soggy(seen: TestColor) -> Bool { seen.a == 255 and seen.b > seen.r - 12 }

test "a roll that's rolled smooth and tied snugly gets full marks" {
  set_time_limit(120s)
  tab = open_kitchen()
  tab.click("Roll")
  hold(tab, 150.0, 40.0)
  for stroke in 0..8 {
    point(tab, 150.0, if stroke % 2 == 0 { -40.0 } else { 40.0 })
    wait(200ms)
  }

  tab.pointer_up()
  wait(500ms)
  tab.click("Tie")
  for x in [33.0, 124.0, 176.0, 267.0] { pull(tab, x, 36.0) }
  expect tab.is_visible("6 of 6 snug") and tab.count(css(".pending .met")) == 3
  simmer(tab)
  slice(tab)
  expect tab.texts(css("h2")) == ["Bà gives it 4 of 4"]
  expect tab.texts(css("blockquote")) == ["“This one goes on the altar. Happy new year!”"]
  expect tab.texts(css(".panel small"))[..2]
    == ["Longest unsealed gap: 51 mm (limit 60)", "6 of 6 came through the pot"]
  expect not is_soggy(half_color(tab, 150.0, 37.0))
}

test "a roll with two ties is soggy between them, and its center is pinched at them" {
  set_time_limit(120s)
  tab = open_kitchen()
  raw_tensions = tensions(tab)
  simmer(tab)
  hold(tab, 0.0, 0.0)
  point(tab, 200.0, 10.0)
  wait(1s)
  expect is_rice(color(tab, 120.0, 0.0)) and not is_rice(color(tab, 250.0, 0.0))
  point(tab, 295.0, 10.0)
  tab.pointer_up()
  wait(2s)
  expect tab.texts(css(".panel b"))
    == ["Water kept out (no)", "Ties held (yes)", "Bean center whole (no)", "Even bulges (no)"]
  expect tab.is_visible("Longest unsealed gap: 150 mm (limit 60)")
  expect is_soggy(half_color(tab, 150.0, 37.0))
  expect is_bean(half_color(tab, 150.0, 19.0)) and not is_bean(half_color(tab, 225.0, 19.0))

  tab.double_click("Retie this one")
  wait(200ms)
  expect tensions(tab) == raw_tensions and is_leaf(color(tab, 150.0, 0.0))
}

test "a roll with no ties can be cooked, and the next roll starts bare" {
  set_time_limit(120s)
  tab = open_kitchen()
  for x in [72.0, 228.0] { pull(tab, x, -90.0) }
  simmer(tab)
  slice(tab)
  expect tab.is_visible("0 of 0 came through the pot")
  expect tab.is_visible("“See the gray rice? Water got in. Put snug ties closer together.”")
  tab.double_click("Wrap another")
  expect tab.is_visible("Tie the roll")
  expect tab.texts(css(".tally dd")) == ["0%", "900,000", "300,000"]
  expect tab.is_visible("0 of 0 snug")
  pull(tab, 150.0, 40.0)
  expect tab.is_visible("1 of 1 snug")
}

test "a tie that snaps in the pot is counted, and Undo after the knife and Retie gives a raw roll" {
  set_time_limit(120s)
  tab = open_kitchen()
  pull(tab, 150.0, 80.0)
  simmer(tab)
  pull(tab, 295.0, 0.0)
  wait(1s)
  expect tab.is_visible("2 of 3 came through the pot")
  expect tab.is_visible("“You lost a tie in the pot. Rice needs room to swell, child.”")
  tab.click("Retie this one")
  tab.click("Undo")
  expect tensions(tab).size == 2 and tab.texts(css(".tally dd"))[0] == "0%"
}

fn remark_on(ties_out: Int, gap: Int, unevenness: Int, center: Int) -> Text {
  stretches = [Stretch { from: 0, to: gap }]
  remark(Verdict { stretches, ties_in: 5, ties_out, center, unevenness })
}

test "grandmother brings up a lost tie first, then water, then lumps, then a pinch" {
  expect remark_on(4, 61, 4, 54).starts_with("You lost a tie")
  expect remark_on(5, 61, 4, 54).starts_with("See the gray rice?")
  expect remark_on(5, 60, 4, 54).starts_with("It's lumpy.")
  expect remark_on(5, 60, 3, 54).starts_with("You've pinched the bean.")
  expect remark_on(5, 60, 3, 55).starts_with("This one goes on the altar.")
}

// How far the bean reaches from the axis of the lower half.
fn drawn_center(tab: BrowserTab, x: F64) -> F64 {
  var inside = 0.0, outside = 36.0
  while outside - inside > 0.2 {
    halfway = (inside + outside) / 2.0
    seen = half_color(tab, x, halfway)
    if seen.r > seen.g + 10 { inside = halfway } else { outside = halfway }
  }

  inside
}

test "the verdict's figures agree with what's drawn" {
  set_time_limit(120s)
  tab = open_kitchen()
  simmer(tab)

  // This roll's thinnest bulge is in its first quarter, and its fattest in its last.
  unevenness = 2.0 * (drawn_radius(tab, 270.0) - drawn_radius(tab, 52.0))
  slice(tab)
  center = 100.0 * drawn_center(tab, 225.0) / drawn_center(tab, 262.0)
  expect tab.is_visible("Bulges differ by 5 mm (limit 3)") and unevenness.is_near(5.5, 1.3)
  expect tab.is_visible("Pinched to 54% (needs 55%)") and center.is_near(54.5, 3.0)
}
