import test_tabs { BrowserTab, css, wait }
import ./helpers {
  Device, choose_order, expect_pins_at_rest, hear_verdict, narrow, open_kitchen, open_orders,
  roll_smooth, simmer, simmering_time, slice, slicing_time, tensions, tie_by_keyboard,
  tie_usual_five,
}

with test_tabs

// For each order in the list, with a dash for no marks.
fn listed_marks(tab: BrowserTab) -> Text {
  open_orders(tab)
  listed = tab.texts(css(".best")).join(", ").replace("No marks yet", "-")
  tab.press("escape")
  listed
}

fn open_with_kept(kept: Str) -> BrowserTab { open_kitchen(device: Device { ..narrow, kept }) }

test "marks count once the cake is sliced, and the best outlast a worse cake and a reload" {
  set_time_limit(720s)
  tab = open_kitchen(device: narrow)
  choose_order(tab, "Last year's string")
  roll_smooth(tab)
  tie_usual_five(tab)
  simmer(tab)
  expect listed_marks(tab) == "-, -, -, -, -"
  slice(tab)
  expect listed_marks(tab) == "4 of 4, -, -, -, -"

  choose_order(tab, "Last year's string")
  roll_smooth(tab)
  tie_usual_five(tab, presses: 7)
  expect hear_verdict(tab)[0] == "Bà gives it 2 of 4"
  expect listed_marks(tab) == "4 of 4, -, -, -, -"
  tab.reload()
  expect tab.has_text(css(".panel"), "has tied the first two")
  expect listed_marks(tab) == "4 of 4, -, -, -, -"
}

test "0 of 4 is listed as a best, and outlasts a reload" {
  set_time_limit(240s)
  tab = open_kitchen(device: narrow)
  choose_order(tab, "Tied in a hurry")
  tie_by_keyboard(tab, [(150, 5)])
  wait(2s)
  expect (tensions(tab)[2] - 72).abs() <= 1
  expect hear_verdict(tab)[0] == "Bà gives it 0 of 4"
  expect tab.is_visible("4 of 5 came through the pot")
  expect listed_marks(tab) == "-, -, -, 0 of 4, -"
  tab.reload()
  expect listed_marks(tab) == "-, -, -, 0 of 4, -"
}

const all_but_hurried = `["old_string",4],["split_leaf",4],["brittle_leaf",4]`

fn kept_with_hurried(score: Int) -> Text {
  "\{\"scores\":[{all_but_hurried},[\"hurried\",{score}]]}"
}

test "For the altar is locked until the other four each have 4 of 4" {
  score = each(3, 4)
  tab = open_with_kept(kept_with_hurried(score))
  expect listed_marks(tab) == "4 of 4, 4 of 4, 4 of 4, {score} of 4, -"
  open_orders(tab)
  expect tab.is_disabled("For the altar") == (score == 3)
  expect tab.is_visible("Locked until the other four each have 4 of 4.") == (score == 3)
}

test "For the altar needs close ties, and gentle ones" {
  set_time_limit(720s)
  tab = open_with_kept(kept_with_hurried(4))
  choose_order(tab, "For the altar")
  roll_smooth(tab)
  presses = each(5, 6)
  tie_by_keyboard(tab, [40, 75, 110, 150, 190, 225].map(at => (at, presses)) + [(260, 6)])
  if presses == 5 {
    expect_pins_at_rest(tab, [33, 33, 31, 31, 28, 28, 31])
    expect tab.count(css(".pending .met")) == 3
    expect hear_verdict(tab)[0] == "Bà gives it 4 of 4"
    expect listed_marks(tab) == "4 of 4, 4 of 4, 4 of 4, 4 of 4, 4 of 4"
  } else {
    expect hear_verdict(tab)[1].starts_with("“You lost a tie in the pot.")
    expect tab.texts(css(".panel li b"))[..2] == ["Water kept out (no)", "Ties held (no)"]
  }
}

test "if what was kept is nonsense, there are no marks" {
  set_time_limit(120s)
  tab = open_with_kept(each("}nonsense", "null", `{"scores":[["soup",4]]}`, kept_with_hurried(5)))
  expect listed_marks(tab) == "-, -, -, -, -"
  open_orders(tab)
  expect tab.is_disabled("For the altar")
}

// Its ties hold, and that's all.
fn slice_hurried_roll(tab: BrowserTab) {
  choose_order(tab, "Tied in a hurry")
  expect hear_verdict(tab)[0] == "Bà gives it 1 of 4"
}

test "new marks are kept in place of nonsense, and free play keeps none" {
  set_time_limit(240s)
  tab = open_with_kept("}nonsense")
  expect hear_verdict(tab)[0] == "Bà gives it 2 of 4"
  expect tab.stored(:local, "bests") == "}nonsense"
  slice_hurried_roll(tab)
  tab.reload()
  expect listed_marks(tab) == "-, -, -, 1 of 4, -"
}

test "if nothing can be kept, marks last until the page closes" {
  set_time_limit(240s)
  tab = open_kitchen(device: narrow)
  tab.set_storage_full(true)
  slice_hurried_roll(tab)
  expect tab.has_text(css("body"), "couldn't be saved on this device")
  tab.click("New roll")
  expect listed_marks(tab) == "-, -, -, 1 of 4, -"
  tab.reload()
  expect listed_marks(tab) == "-, -, -, -, -"
}

test "two tabs that slice at the same moment keep both of their marks" {
  set_time_limit(240s)
  tabs = [open_kitchen(device: narrow), open_kitchen(device: narrow)]
  choose_order(tabs[0], "Tied in a hurry")
  choose_order(tabs[1], "A split leaf")
  for tab in tabs { tab.click("Simmer it") }
  wait(simmering_time)
  for tab in tabs { tab.click("Slice it for me") }
  wait(slicing_time)
  for tab in tabs { expect listed_marks(tab) == "-, 2 of 4, -, 1 of 4, -" }
  tabs[0].reload()
  expect listed_marks(tabs[0]) == "-, 2 of 4, -, 1 of 4, -"
}

test "no best goes down when what's kept is spoiled behind the page's back" {
  tab = open_with_kept(kept_with_hurried(3))
  for kept in ["}nonsense", kept_with_hurried(1)] {
    tab.store(:local, "bests", kept)
    wait(200ms)
    expect listed_marks(tab) == "4 of 4, 4 of 4, 4 of 4, 3 of 4, -"
  }
}
