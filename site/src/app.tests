import test_tabs { css, open_tab }

with test_tabs

test "a green roll lies across the table" {
  tab = open_tab("/")
  box = tab.bounding_box(css("#roll"))
  leaf = tab.color_at(css("#roll"), box.width / 2.0, box.height / 2.0)
  expect leaf.a == 255 and leaf.g > leaf.r + 30 and leaf.g > leaf.b + 30
  expect tab.color_at(css("#roll"), box.width / 2.0, 10.0).a == 0
}
