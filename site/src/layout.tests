// Where the table is in the window.
import test_tabs { BrowserTab, wait }
import ./helpers { open_kitchen, roll, tensions, to_pixels }

with test_tabs

test "a slow drag leaves the table where it is, and the same pins as a quick one" {
  set_time_limit(480s)
  (width, height, pixels) = each((910, 768, 66.0), (912, 768, 66.0), (1280, 800, 111.0))
  (moves, time) = each((60, 2s), (3, 100ms))
  tab = open_kitchen()
  tab.resize(width, height)
  tab.set_frame_rate(30)
  table = tab.bounding_box(roll)
  (x, y) = to_pixels(tab, 150.0, 0.0)
  tab.point_at(roll, x, y)
  tab.pointer_down()
  for move in 1..=moves {
    tab.point_at(roll, x, y + pixels * F64(move) / F64(moves))
    wait(time / moves)
    expect tab.bounding_box(roll) == table
  }

  tab.pointer_up()
  tab.set_frame_rate(10)
  wait(2s)
  expect tensions(tab) == [37, 43, 36]
}
