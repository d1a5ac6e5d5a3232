// The example in README.md, step by step. If one changes, so should the other.
import test_tabs { css, wait }
import ./helpers { marked_gaps, open_kitchen, roll, roll_smooth, simmer, slice, tensions, work_at }

with test_tabs

test "the README's first cake comes out as it says" {
  set_time_limit(480s)
  tab = open_kitchen()
  tab.click("New roll")
  roll_smooth(tab)
  expect tab.texts(css(".pending b"))[2] == "Even out the ties (yes)"
  expect tab.is_focused(roll) and tab.texts(css(".marker")) == ["150 mm"]
  for at in 50..=250 by 50 { work_at(tab, at, "down", 6) }
  wait(2s)
  expect tensions(tab) == [37, 36, 36, 33, 31] and tab.is_visible("5 of 5 snug")
  expect marked_gaps(tab).is_empty() and tab.count(css(".pending .met")) == 3
  simmer(tab)
  expect tensions(tab) == [71, 70, 72, 67, 65]
  slice(tab)
  expect tab.texts(css(".panel :is(h2, blockquote, b, small)")) == [
    "Bà gives it 4 of 4",
    "“This one goes on the altar. Happy new year!”",
    "Water kept out (yes)",
    "Longest unsealed gap: 50 mm (limit 60)",
    "Ties held (yes)",
    "5 of 5 came through the pot",
    "Bean center whole (yes)",
    "Pinched to 64% (needs 55%)",
    "Even bulges (yes)",
    "Bulges differ by 1 mm (limit 5)",
  ]
}
