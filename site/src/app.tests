import test_tabs { BrowserTab, css, wait }
import ./helpers {
  drawn_radius, expect_pins_at_rest, narrow, open_kitchen, pull, roll, simmering_time, tensions,
  to_pixels,
}

with test_tabs

test "the first screen has two snug ties, and a hint that goes at the first pull" {
  tab = open_kitchen()
  expect tab.texts(css(".tally dd")) == ["0%", "900,000", "300,000"]
  expect tab.is_visible("2 of 2 snug")
  expect tab.is_visible("Press on the roll and pull down")
  pull(tab, 150.0, 10.0)
  expect tab.texts(css(".tally dd")) == ["0%", "900,000", "300,000"]
  expect tab.is_visible("2 of 3 snug")
  expect not tab.is_visible("Press on the roll and pull down")
}

test "a tight tie raises the pins on both sides of it" {
  set_time_limit(120s)
  tab = open_kitchen()
  before = tensions(tab)
  pull(tab, 150.0, 75.0)
  wait(1s)
  after = tensions(tab)
  expect after[0] > before[0] and after[2] > before[1]
  expect tab.texts(css("li[data-fit=tight]")) == ["{after[1]} newtons, tight, at 150 mm"]
}

test "a pin stands over its tie, and is as tall as its tension" {
  tab = open_kitchen()
  pin = tab.bounding_box(css(".gauges li:first-child"))
  (across, _) = to_pixels(tab, 75.0, 0.0)
  expect (pin.x + 1.0).is_near(tab.bounding_box(roll).x + across, 2.0)
  percent = 100.0 * pin.height / tab.bounding_box(css(".gauges")).height
  expect percent.is_near(F64(tensions(tab)[0]) + 0.5, 0.6)
}

test "simmering swells the roll, loads the ties and snaps a tight one" {
  set_time_limit(120s)
  tab = open_kitchen()
  pull(tab, 150.0, 80.0)
  (before, radius) = (tensions(tab), drawn_radius(tab, 110.0))
  tab.click("Simmer it")
  expect tab.is_disabled("Squeeze")
  wait(5s)
  expect tab.is_visible("Hour 4 of 8") and tab.is_visible("A tie snapped.")
  wait(simmering_time - 5s)
  after = tensions(tab)
  expect before.size == 3 and after.size == 2 and after[0] > before[0] + 15
  expect drawn_radius(tab, 110.0) > radius + 3.0
  expect tab.texts(css(".tally dd")) == ["21%", "900,000", "300,000"]
}

test "the checklist counts a gap as sealed only by ties that aren't loose" {
  set_time_limit(120s)
  tab = open_kitchen()
  expect tab.texts(css(".pending b"))
    == ["Tie it all along (no)", "Make every tie snug (yes)", "Roll out the lumps (no)"]
  pull(tab, 150.0, 10.0)
  expect tab.is_visible("Longest unsealed gap: 150 mm (limit 60)")
  expect tab.texts(css(".pending .met")).is_empty()
  pull(tab, 150.0, 35.0)
  expect tab.is_visible("Longest unsealed gap: 75 mm (limit 60)")
}

test "Undo takes back one gesture at a time, and brings back a snapped tie or a discarded roll" {
  set_time_limit(120s)
  tab = open_kitchen()
  pull(tab, 150.0, 40.0)
  wait(1s)
  three_ties = tensions(tab)
  pull(tab, 150.0, 100.0)
  expect tensions(tab).size == 2
  tab.click("New roll")
  expect tensions(tab).is_empty()
  tab.click("Undo")
  expect tensions(tab).size == 2
  tab.click("Undo")
  expect tensions(tab) == three_ties
  tab.click("Undo")
  expect tensions(tab).size == 2 and tab.is_disabled("Undo")
}

test "a press beside the roll leaves nothing to undo, and nor can the pot be undone" {
  set_time_limit(120s)
  tab = open_kitchen()
  pull(tab, -20.0, 40.0)
  expect tab.is_disabled("Undo")
  pull(tab, 150.0, 40.0)
  expect not tab.is_disabled("Undo")
  tab.click("Simmer it")
  expect tab.is_disabled("Undo")
}

test "the page fits a phone either way up, and a pull lands under the finger there" {
  tab = open_kitchen()
  (width, height) = each((360, 740), (844, 390))
  tab.resize(width, height)
  wait(200ms)
  expect not tab.overflows_horizontally(css("html"))
  expect tab.bounding_box(roll).height < F64(height) * 0.7
  pull(tab, 150.0, 40.0)
  expect tab.texts(css(".gauges .sr-only"))[1] is "newtons, snug, at 149 mm"
    | "newtons, snug, at 150 mm"
}

test "no window is too small to have every control" {
  tab = open_kitchen()
  controls = tab.bounding_boxes(css("button")).size
  for (width, height) in [(320, 640), (512, 320), (768, 1024)] {
    tab.resize(width, height)
    expect tab.bounding_boxes(css("button")).size == controls
    expect not tab.overflows_horizontally(css("html"))
  }
}

test "the toolbar keeps to one row in a laptop's window" {
  tab = open_kitchen()
  for height in [625, 650, 680, 690] {
    tab.resize(1366, height)
    expect tab.bounding_box(css(".toolbar")).height < 50.0
  }
}

test "the sound can be turned off, and a tie still snaps" {
  tab = open_kitchen()
  expect tab.attribute("Sound", "aria-pressed") == "true"
  tab.click("Sound")
  expect tab.attribute("Sound", "aria-pressed") == "false"
  pull(tab, 150.0, 103.0)
  expect tab.is_visible("A tie snapped.")
}

test "the page survives being used at random" {
  set_time_limit(480s)
  tab = open_kitchen()
  tab.run_random_steps(30)
  tab.visit("/")
  expect tab.texts(css(".tally dd")) == ["0%", "900,000", "300,000"]
}

test "a roll that's taken out of the pot is as it was before it went in" {
  tab = open_kitchen()
  before = tensions(tab)
  tab.click("Simmer it")
  wait(2s)
  expect tab.texts(css(".tally dd"))[0] == "6%"
  tab.click("Take it out and retie")
  wait(200ms)
  expect tensions(tab) == before and tab.texts(css(".tally dd"))[0] == "0%"
}

test "a new roll that's begun from the pot can be undone, and the old one comes back raw" {
  set_time_limit(120s)
  tab = open_kitchen()
  before = tensions(tab)
  tab.click("Squeeze")
  tab.click("Simmer it")
  wait(2s)
  tab.click("New roll")
  expect tensions(tab).is_empty() and tab.attribute("Tie", "aria-pressed") == "true"
  tab.click("Undo")
  wait(200ms)
  expect tensions(tab) == before and tab.texts(css(".tally dd"))[0] == "0%"
}

test "the key for Undo doesn't take a roll out of the pot" {
  tab = open_kitchen()
  pull(tab, 150.0, 40.0)
  tab.click("Simmer it")
  tab.focus(roll)
  tab.press("ctrl+z")
  expect tab.is_visible("Watch the pot") and tensions(tab).size == 3
}

test "the checklist doesn't count a tight tie as snug, or pass a roll that has no ties" {
  tab = open_kitchen()
  pull(tab, 150.0, 75.0)
  expect tab.is_visible("2 of 3 snug")
  expect tab.texts(css(".pending b"))[1] == "Make every tie snug (no)"
  tab.click("New roll")
  expect tab.texts(css(".pending b"))[1] == "Make every tie snug (no)"
}

test "a tab that was hidden doesn't catch up on the time that it missed" {
  tab = open_kitchen()
  tab.click("Simmer it")
  wait(1s)
  tab.hide()
  wait(1m)
  tab.show()
  wait(200ms)
  expect tab.is_visible("Hour 1 of 8")
}

test "each new roll has its own lumps, and the checklist asks for less than the verdict allows" {
  tab = open_kitchen()
  for (difference, answer) in [(4, "no"), (3, "yes"), (1, "yes")] {
    tab.click("New roll")
    expect tab.is_visible("Bulges differ by {difference} mm (aim for 3)")
    expect tab.texts(css(".pending b"))[2] == "Roll out the lumps ({answer})"
  }
}

test "the first roll is still grandmother's when Undo brings it back" {
  tab = open_kitchen()
  tab.click("New roll")
  expect tab.has_text(css(".panel"), "This one is all yours.")
  tab.click("Undo")
  expect tab.has_text(css(".panel"), "has tied the first two. Add four or five more")
}

test "Undo goes back 100 steps, and no more" {
  set_time_limit(480s)
  tab = open_kitchen(device: narrow)
  new_rolls = each(100, 101)
  for _ in 0..new_rolls { tab.click("New roll") }
  for _ in 0..100 {
    expect not tab.is_disabled("Undo")
    tab.click("Undo")
  }

  expect tab.is_disabled("Undo")
  if new_rolls == 100 {
    expect_pins_at_rest(tab, [35, 34])
    expect tab.has_text(css(".panel"), "has tied the first two.")
  } else {
    expect tensions(tab).is_empty() and tab.is_visible("Bulges differ by 4 mm (aim for 3)")
    expect tab.has_text(css(".panel"), "This one is all yours.")
  }
}

type Change = tie | squeeze | roll | new_roll | new_roll_from_the_pot

fn make_change(tab: BrowserTab, change: Change) {
  match change {
    :tie => pull(tab, 150.0, 30.0)
    :squeeze | :roll => {
      tab.press(if change == :squeeze { "s" } else { "r" })
      pull(tab, 110.0, 30.0)
      tab.press("t")
    }
    :new_roll => tab.click("New roll")
    :new_roll_from_the_pot => {
      tab.click("Simmer it")
      wait(500ms)
      tab.click("New roll")
    }
  }

  wait(2s)  // The pins have come to rest by then.
}

// All that the page says about the roll.
fn description(tab: BrowserTab) -> List<Text> { tab.texts(css(".gauges li, .panel")) }

test "Undo brings back all that the page said of the roll, whatever was done to it" {
  set_time_limit(480s)
  tab = open_kitchen()
  var earlier = List<List<Text>>()
  for change in Change.all[..] + [Change.tie] {
    earlier.push(description(tab))
    make_change(tab, change)
    expect description(tab) != earlier.last()
  }

  while earlier.pop() is some(before) {
    tab.click("Undo")
    expect description(tab) == before
  }

  expect tab.is_disabled("Undo")
}

test "the card says what a pull does to the other ties, near and far" {
  tab = open_kitchen()
  before = tensions(tab)
  pull(tab, 82.0, 45.0)
  wait(1s)
  after = tensions(tab)
  expect after[0] < before[0] and after[2] > before[1]
  expect tab.has_text(
    css(".panel p"),
    "Each one you tighten loads those farther off, and eases a close neighbor.",
  )
}
