import test_tabs { BrowserTab, css, wait }
import ./helpers {
  color, drawn_radius, half_color, hear_verdict, hold, is_bean, is_leaf, is_rice, is_soggy, narrow,
  open_kitchen, point, pull, roll_smooth, simmer, slice, tensions, tie_by_keyboard, work_at,
}
import ./rules/gaps { Gap }
import ./rules/orders { Order }

with test_tabs

const snapped = "“You lost a tie in the pot. Rice needs room to swell, child.”"
const slid_off = "“A tie slid off in the pot. Pull it tighter, or tie it farther from the end.”"

test "a roll that's rolled smooth and tied snugly gets full marks" {
  set_time_limit(480s)
  tab = open_kitchen()
  tab.click("Roll")
  hold(tab, 150.0, 40.0)
  for stroke in 0..8 {
    point(tab, 150.0, if stroke % 2 == 0 { -40.0 } else { 40.0 })
    wait(200ms)
  }

  tab.pointer_up()
  wait(500ms)
  tab.click("Tie")
  for x in [33.0, 124.0, 176.0, 267.0] { pull(tab, x, 36.0) }
  expect tab.is_visible("6 of 6 snug") and tab.count(css(".pending .met")) == 3
  simmer(tab)
  slice(tab)
  expect tab.texts(css("h2")) == ["Bà gives it 4 of 4"]
  expect tab.texts(css("blockquote")) == ["“This one goes on the altar. Happy new year!”"]
  expect tab.texts(css(".panel small"))[..2]
    == ["Longest unsealed gap: 51 mm (limit 60)", "6 of 6 came through the pot"]
  expect not is_soggy(half_color(tab, 150.0, 37.0))
}

test "a roll with two ties is soggy between them, and its center is pinched at them" {
  set_time_limit(120s)
  tab = open_kitchen()
  raw_tensions = tensions(tab)
  simmer(tab)
  hold(tab, 0.0, 0.0)
  point(tab, 200.0, 10.0)
  wait(1s)
  expect is_rice(color(tab, 120.0, 0.0)) and not is_rice(color(tab, 250.0, 0.0))
  point(tab, 295.0, 10.0)
  tab.pointer_up()
  wait(2s)
  expect tab.texts(css(".panel b"))
    == ["Water kept out (no)", "Ties held (yes)", "Bean center whole (no)", "Even bulges (yes)"]
  expect tab.is_visible("Longest unsealed gap: 150 mm (limit 60)")
  expect is_soggy(half_color(tab, 150.0, 37.0))
  expect is_bean(half_color(tab, 150.0, 19.0)) and not is_bean(half_color(tab, 225.0, 19.0))

  tab.double_click("Retie this one")
  wait(200ms)
  expect tensions(tab) == raw_tensions and is_leaf(color(tab, 150.0, 0.0))
}

test "a roll with no ties can be cooked, and the next roll starts bare" {
  set_time_limit(120s)
  tab = open_kitchen()
  for x in [72.0, 228.0] { pull(tab, x, -90.0) }
  simmer(tab)
  slice(tab)
  expect tab.is_visible("0 of 0 came through the pot")
  expect tab.is_visible("“See the gray rice? Water got in. Put snug ties closer together.”")
  tab.double_click("Wrap another")
  expect tab.is_visible("Tie the roll")
  expect tab.texts(css(".tally dd")) == ["0%", "900,000", "300,000"]
  expect tab.is_visible("0 of 0 snug")
  pull(tab, 150.0, 40.0)
  expect tab.is_visible("1 of 1 snug")
}

test "a tie that snaps in the pot is counted, and Undo after the knife and Retie gives a raw roll" {
  set_time_limit(120s)
  tab = open_kitchen()
  pull(tab, 150.0, 80.0)
  simmer(tab)
  pull(tab, 295.0, 0.0)
  wait(1s)
  expect tab.is_visible("2 of 3 came through the pot")
  expect tab.is_visible(snapped)
  tab.click("Retie this one")
  tab.click("Undo")
  expect tensions(tab).size == 2 and tab.texts(css(".tally dd"))[0] == "0%"
}

// Each figure just earns its mark, unless it's given.
fn remark_on(
  ties_lost: Int = 0,
  gap: Int = 60,
  unevenness: Int = 5,
  center: Int = 55,
  was_smooth: Bool = false,
  order: Order? = none,
  has_snapped_in_pot: Bool = false,
) -> Text {
  remark(Verdict {
    order,
    gaps: Gaps { all: [Gap { from: 0, to: gap }], limit: 60 },
    ties_in: 5,
    ties_out: 5 - ties_lost,
    has_snapped_in_pot,
    center,
    unevenness,
    was_smooth,
  })
}

test "grandmother brings up a lost tie first, then water, then lumps, then a pinch" {
  expect remark_on(ties_lost: 1, gap: 61, unevenness: 6, center: 54, has_snapped_in_pot: true)
    .starts_with("You lost a tie")
  expect remark_on(ties_lost: 1, gap: 61, unevenness: 6, center: 54).starts_with("A tie slid off")
  expect remark_on(gap: 61, unevenness: 6, center: 54).starts_with("See the gray rice?")
  expect remark_on(unevenness: 6, center: 54).starts_with("It's lumpy.")
  expect remark_on(center: 54) == "You've pinched the bean. Roll it smooth, and pull more gently."
  expect remark_on().starts_with("This one goes on the altar.")
}

test "she keeps that order for a smooth roll" {
  expect remark_on(
    ties_lost: 1,
    gap: 61,
    unevenness: 6,
    center: 54,
    was_smooth: true,
    has_snapped_in_pot: true,
  ).starts_with("You lost a tie")
  expect remark_on(gap: 61, unevenness: 6, center: 54, was_smooth: true)
    .starts_with("See the gray rice?")
  expect remark_on(unevenness: 6, center: 54, was_smooth: true).starts_with("The ties are uneven.")
  expect remark_on(center: 54, was_smooth: true).starts_with("You've pinched the bean. Pull")
  expect remark_on(was_smooth: true).starts_with("This one goes on the altar.")
}

test "on a brittle leaf, she says to squeeze where she'd have said to roll" {
  expect remark_on(unevenness: 6, center: 54, order: :brittle_leaf)
    == "It's lumpy. Squeeze the fat places before it goes in the pot."
  expect remark_on(center: 54, order: :brittle_leaf)
    == "You've pinched the bean. Squeeze the fat places, and pull more gently."
}

// The first New roll, after twenty full strokes.
fn open_smooth_roll() -> BrowserTab {
  tab = open_kitchen(device: narrow)
  tab.click("New roll")
  roll_smooth(tab)
  tab
}

fn third_check(tab: BrowserTab) -> List<Text> {
  tab.texts(css(".pending li:last-child :is(b, small)"))
}

test "uneven bulges on a smooth roll are blamed on its ties" {
  set_time_limit(720s)
  tab = open_smooth_roll()
  tie_by_keyboard(tab, [55, 115, 175, 200, 225, 250, 275].map(at => (at, 6)))
  expect third_check(tab) == ["Even out the ties (yes)", "Bulges differ by 3 mm (aim for 3)"]
  expect hear_verdict(tab)
    == ["Bà gives it 3 of 4", "“The ties are uneven. Space them alike, and pull them alike.”"]
  expect tab.is_visible("Bulges differ by 8 mm (limit 5)")
}

test "a cake with a deep waist misses Even bulges, and the checklist warns of it" {
  set_time_limit(720s)
  tab = open_smooth_roll()
  tie_by_keyboard(tab, [60, 120, 135, 150, 165, 180, 240].map(at => (at, 6)))
  expect third_check(tab) == ["Even out the ties (no)", "Bulges differ by 8 mm (aim for 3)"]
  expect hear_verdict(tab)
    == ["Bà gives it 3 of 4", "“The ties are uneven. Space them alike, and pull them alike.”"]
  expect tab.is_visible("Bulges differ by 14 mm (limit 5)")
}

test "a short waist or a crowded middle misses Even bulges too, and the usual five earn it" {
  set_time_limit(720s)
  (places, difference, score) = each([
    ([50, 100, 135, 150, 165, 200, 250][..], 13, 3),  // It's a hair short of 14.
    ([60, 90, 120, 150, 180, 210, 240][..], 7, 3),
    ([50, 100, 150, 200, 250][..], 1, 4),
  ])
  tab = open_smooth_roll()
  tie_by_keyboard(tab, places.map(at => (at, 6)))
  expect hear_verdict(tab)[0] == "Bà gives it {score} of 4"
  expect tab.is_visible("Bulges differ by {difference} mm (limit 5)")
}

test "a pinch in a smooth roll is blamed on its ties" {
  set_time_limit(720s)
  tab = open_smooth_roll()
  tie_by_keyboard(tab, [(50, 6), (100, 6), (145, 8), (155, 8), (200, 6), (250, 6)])
  expect hear_verdict(tab) == [
    "Bà gives it 3 of 4",
    "“You've pinched the bean. Pull more gently, and keep the ties apart.”",
  ]
  expect tab.is_visible("Pinched to 52% (needs 55%)")

  // The middle two ties count as one groove.
  expect tab.is_visible("Bulges differ by 2 mm (limit 5)")
}

test "uneven bulges on a roll that wasn't rolled are blamed on its lumps" {
  set_time_limit(720s)
  tab = open_kitchen()
  tie_by_keyboard(tab, [35, 125, 175, 265].map(at => (at, 6)))
  expect third_check(tab) == ["Roll out the lumps (no)", "Bulges differ by 5 mm (aim for 3)"]
  expect hear_verdict(tab)
    == ["Bà gives it 2 of 4", "“It's lumpy. Roll it back and forth before it goes in the pot.”"]
}

test "a loose tie that slides off in the pot is to be pulled tighter, and then it holds" {
  set_time_limit(720s)
  tab = open_smooth_roll()
  if each(false, true) {
    work_at(tab, 150, "down", 20)
    expect tab.is_visible("A tie snapped.")
  }

  tie_by_keyboard(tab, [(70, 6), (125, 6), (185, 6), (245, 6), (20, 3)])
  expect tensions(tab)[0] == 12
  expect hear_verdict(tab) == ["Bà gives it 2 of 4", slid_off]
  expect tab.is_visible("4 of 5 came through the pot")
  tab.click("Retie this one")
  work_at(tab, 20, "down", 2)
  expect hear_verdict(tab)[0] == "Bà gives it 4 of 4"
}

test "a snap in the pot comes before a slide, and is forgotten after Retie" {
  set_time_limit(720s)
  tab = open_smooth_roll()
  tie_by_keyboard(tab, [(70, 6), (125, 6), (185, 12), (245, 6), (20, 3)])
  expect tensions(tab)[3] == 71
  expect hear_verdict(tab)[1] == snapped and tab.is_visible("3 of 5 came through the pot")
  tab.click("Retie this one")
  work_at(tab, 185, "up", 6)
  expect tensions(tab)[3] == 33
  expect hear_verdict(tab)[1] == slid_off and tab.is_visible("4 of 5 came through the pot")
}

test "a smooth roll needs rolling again after a squeeze, unless that's undone" {
  set_time_limit(120s)
  tab = open_smooth_roll()
  expect third_check(tab)[0] == "Even out the ties (yes)"
  tab.press("s")
  tab.press("down")
  wait(2s)
  tab.press("enter")
  expect third_check(tab)[0].starts_with("Roll out the lumps")
  tab.click("Undo")
  expect third_check(tab)[0] == "Even out the ties (yes)"
}

// How far the bean reaches from the axis of the lower half.
fn drawn_center(tab: BrowserTab, x: F64) -> F64 {
  var inside = 0.0, outside = 36.0
  while outside - inside > 0.2 {
    halfway = (inside + outside) / 2.0
    seen = half_color(tab, x, halfway)
    if seen.r > seen.g + 10 { inside = halfway } else { outside = halfway }
  }

  inside
}

test "the verdict's figures agree with what's drawn" {
  set_time_limit(120s)
  tab = open_kitchen()
  simmer(tab)

  // This roll's thinnest bulge is in its first quarter, and its fattest in its last.
  unevenness = 2.0 * (drawn_radius(tab, 270.0) - drawn_radius(tab, 52.0))
  slice(tab)
  center = 100.0 * drawn_center(tab, 225.0) / drawn_center(tab, 262.0)
  expect tab.is_visible("Bulges differ by 5 mm (limit 5)") and unevenness.is_near(5.5, 1.3)
  expect tab.is_visible("Pinched to 54% (needs 55%)") and center.is_near(54.5, 3.0)
}
