import ./src/plain

test "rows become columns" {
  var items = [1, 2, 3, 4, 5, 6], scratch = List.filled(each(0, 3), 0)
  _ = in_place(edit items, 2, 3, edit scratch)
  expect items == [1, 4, 2, 5, 3, 6]
}

test "a slice of the wrong size is refused, and left alone" {
  // The last product would wrap around to 6.
  (rows, columns) = each((2, 2), (3, 3), (0, 6), (1 << 56, 1 << 56), (271, 68_069_166_323_651_482))
  var items = [1, 2, 3, 4, 5, 6], scratch = [0; 6]
  expect in_place(edit items, rows, columns, edit scratch) fails WrongSize { size: 6, .. }
  expect items == [1, 2, 3, 4, 5, 6]
}

test "transposing twice restores the original" {
  rows = each(0..8)
  columns = each(0..8)
  var items = plain.numbered(rows, columns), scratch = [-1; 8]
  _ = in_place(edit items, rows, columns, edit scratch[..each(0, 8)])
  _ = in_place(edit items, columns, rows, edit scratch[..each(0, 8)])
  expect items == plain.numbered(rows, columns)
}

test "any shape with any scratch gives the plain answer" (rows: u8, columns: u8, spare: u16) {
  var items = plain.numbered(rows, columns), scratch = List.filled(spare, -1)
  expected = plain.transposed(items, rows, columns)
  _ = in_place(edit items, rows, columns, edit scratch)
  expect items == expected
}

test "the plan that was followed is reported" {
  (rows, columns, spare, report) = each(
    (0, 5, 9, "nothing to move, with no scratch"),
    (7, 1, 9, "nothing to move, with no scratch"),
    (9, 9, 9, "tiled swaps, with no scratch"),
    (5, 7, 0, "cycle following, with no scratch"),
    (5, 7, 6, "cycle following, with no scratch"),
    (3, 20, 19, "cycle following, with 18 items of scratch"),
    (5, 7, 7, "row and column shuffles, with 7 items of scratch"),
    (7, 5, 99, "row and column shuffles, with 35 items of scratch"),
  )

  var items = plain.numbered(rows, columns), scratch = List.filled(spare, -1)
  expect "{in_place(edit items, rows, columns, edit scratch)}" == report
}
