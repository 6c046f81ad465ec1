import ../plain

// Tries both the wide matrix and the tall one.
fn expect_plain_answers(short: Size, long: Size, spare: Size) {
  for (rows, columns) in [(short, long), (long, short)] {
    var items = plain.numbered(rows, columns), buffer = List.filled(spare, -1)
    var marks = [u64(0); 2]
    expected = plain.transposed(items, rows, columns)
    transpose(edit items, rows, columns, edit buffer, edit marks)
    expect items == expected
  }
}

test "bands transpose every small shape, with buffers of every size" {
  for short in 1..=10 {
    for long in short..=24 {
      for run in 0..=long + 1 { expect_plain_answers(short, long, run * short) }
    }
  }
}

test "bands transpose larger shapes" {
  (short, long) = each((2, 5000), (3, 10_007), (17, 1024), (67, 1009), (67, 2003), (263, 600))
  expect_plain_answers(short, long, each(40, 200, 1000))
}
