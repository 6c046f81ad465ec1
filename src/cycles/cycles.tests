import ../plain

test "sides with a common factor need no scratch to move in runs" {
  (short, long) = each((4, 4000), (12, 20), (45, 63), (128, 256), (150, 225))
  expect useful_scratch(short, long, 4 * short) == 0
  for (rows, columns) in [(short, long), (long, short)] {
    var items = plain.numbered(rows, columns), scratch = List<Int>()
    expected = plain.transposed(items, rows, columns)
    transpose(edit items, rows, columns, edit scratch)
    expect items == expected
  }
}

test "a small matrix of any shape gets a buffer that holds it, and leaves the scratch alone" {
  for rows in 1..=stack_items {
    for columns in 1..=stack_items / rows {
      var items = plain.numbered(rows, columns), scratch = [-1; 3]
      expected = plain.transposed(items, rows, columns)
      transpose(edit items, rows, columns, edit scratch)
      expect items == expected and scratch == [-1; 3]
    }
  }
}
