import ./src/plain

test "rows become columns" {
  var items = [1, 2, 3, 4, 5, 6]
  _ = in_place(edit items, 2, 3)
  expect items == [1, 4, 2, 5, 3, 6]
}

test "a slice of the wrong size is refused, and left alone" {
  // The last product would wrap around to 6.
  (rows, columns) = each((2, 2), (3, 3), (0, 6), (1 << 56, 1 << 56), (271, 68_069_166_323_651_482))
  var items = [1, 2, 3, 4, 5, 6]
  expect in_place(edit items, rows, columns) fails WrongSize { size: 6, .. }
  expect items == [1, 2, 3, 4, 5, 6]
}

test "transposing twice restores the original" {
  rows = each(0..8)
  columns = each(0..8)
  var items = plain.numbered(rows, columns)
  _ = in_place(edit items, rows, columns)
  _ = in_place(edit items, columns, rows)
  expect items == plain.numbered(rows, columns)
}

test "the plan that was followed is reported" {
  (rows, columns, report) = each(
    (0, 5, "nothing to move"),
    (7, 1, "nothing to move"),
    (9, 9, "tiled swaps"),
    (5, 7, "cycle following"),
  )

  var items = plain.numbered(rows, columns)
  expect "{in_place(edit items, rows, columns)}" == report
}
