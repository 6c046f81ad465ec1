import ../plain

test "each matrix is transposed, by short sides, single items or blocks" {
  (rows, columns) = each((2, 9), (9, 4), (5, 70), (70, 5), (15, 17), (16, 16), (19, 21))
  size = rows * columns
  var items = plain.numbered(3, size), buffer = List.filled(size, -1)
  expected = plain.reordered(items, [3, rows, columns], [0, 2, 1])
  transpose_each(edit items, rows, columns, 0, edit buffer)
  expect items == expected
}
