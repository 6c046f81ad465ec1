import ../plain

// Tries both the wide matrix and the tall one, with just enough scratch and with plenty.
fn expect_plain_answers(short: Size, long: Size) {
  for (rows, columns) in [(short, long), (long, short)] {
    original = plain.numbered(rows, columns)
    expected = plain.transposed(original, rows, columns)
    for spare in [long, rows * columns] {
      var items = copy original, scratch = List.filled(spare, -1)
      transpose(edit items, rows, columns, edit scratch)
      expect items == expected
    }
  }
}

test "shuffles transpose every small shape" {
  for short in 1..=24 {
    for long in short..=40 { expect_plain_answers(short, long) }
  }
}

test "shuffles transpose shapes of many strips" {
  (short, long) = each(
    (131, 137),  // primes
    (3, 4099),
    (128, 256),  // one side divides the other
    (150, 225),  // many narrow groups
    (66, 4098),  // a few wide groups
    (300, 302),
  )

  expect_plain_answers(short, long)
}
