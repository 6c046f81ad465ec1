import ./permutation
import ./plain

fn agrees_with_plain(rows: Size, columns: Size) -> Bool {
  var items = plain.numbered(rows, columns)
  expected = plain.transposed(items, rows, columns)
  var marks = [u64(0); permutation.mark_words]
  transpose(edit items, rows, columns, 1, edit marks)
  items == expected
}

test "cycles transpose every small shape" {
  for rows in 2..=24 {
    for columns in 2..=24 { expect agrees_with_plain(rows, columns) }
  }
}

test "cycles transpose shapes with more positions than marks" {
  (rows, columns) = each((256, 512), (251, 257), (3, 30_011), (30_011, 3))
  expect agrees_with_plain(rows, columns)
}

test "the items of a run stay together" {
  var items = [1, 1, 2, 2, 3, 3, 4, 4, 5, 5, 6, 6], marks = [u64(0)]
  transpose(edit items, 2, 3, 2, edit marks)
  expect items == [1, 1, 4, 4, 2, 2, 5, 5, 3, 3, 6, 6]
}
