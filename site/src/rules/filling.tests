fn flow_at(seam: Int, flow: Flow) -> List<Flow> {
  List.filled_by(seam_count, other => if other == seam { flow } else { Flow {} })
}

test "rice and bean can cross a seam in opposite directions" {
  var filling = Filling()
  filling.shift(flow_at(4, Flow { rice: 250, bean: -40 }))
  expect filling.rice[3..7] == [9000, 8750, 9250, 9000]
  expect filling.bean[3..7] == [3000, 3040, 2960, 3000]
  expect filling.portions_in(5) == 12_210
}

test "a section gives no more than it has" {
  var filling = Filling()
  filling.shift(flow_at(0, Flow { rice: Int.max_value(), bean: Int.min_value() }))
  expect filling.rice[..2] == [0, 18_000]
  expect filling.bean[..2] == [6000, 0]
}
