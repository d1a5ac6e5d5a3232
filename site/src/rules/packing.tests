test "one lump or dent of over half a millimeter keeps a roll from being smooth, wherever it is" {
  var packing = Packing.even()
  (size, is_smooth) = each((0.5, true), (0.501, false))
  packing.lumps[each(0, 50, 99)] = size * each(1.0, -1.0)
  expect packing.is_smooth() == is_smooth
}
