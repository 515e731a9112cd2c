test "entries of one length are even, whatever the matrix's shape" {
  (height, width) = each((40, 2), (2, 40), (5, 5), (3, 0), (0, 0))
  rows = List.filled(height, List.filled(width, Integer.from_int(1).shl(2000)))
  expect not Lengths(:large(rows)).are_uneven()
}
