fn lengths_of(cells: [i16]) -> (Int, Int) {
  var steps = List.filled(cells.size / 2, [i16(0); 2 * lanes])
  for d, x in cells { steps[d / 2][2 * 63 + d % 2] = x }
  (checked_lengths(steps)[63], checked_length(cells, cells.size))
}

test "the longest offset that fits is let through" {
  expect lengths_of([32_767, 32_767, 362, 5]) == (2_147_483_647, 2_147_483_647)
}
