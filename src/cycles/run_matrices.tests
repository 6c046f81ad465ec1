import ../common/permutation
import ../plain

fn agrees_with_plain(rows: Size, columns: Size) -> Bool {
  var items = plain.numbered(rows, columns)
  expected = plain.transposed(items, rows, columns)
  var marks = [u64(0); permutation.mark_words]
  transpose(edit items, rows, columns, 1, 0, :apply, edit marks)
  is_right = items == expected
  transpose(edit items, rows, columns, 1, 0, :undo, edit marks)
  is_right and items == plain.numbered(rows, columns)
}

test "cycles transpose every small shape" {
  for rows in 2..=24 {
    for columns in 2..=24 { expect agrees_with_plain(rows, columns) }
  }
}

test "cycles transpose shapes with more positions than marks" {
  (rows, columns) = each((256, 512), (251, 257), (3, 30_011), (30_011, 3))
  expect agrees_with_plain(rows, columns)
}

test "the items of a run stay together" {
  var items = [1, 1, 2, 2, 3, 3, 4, 4, 5, 5, 6, 6], marks = [u64(0)]
  transpose(edit items, 2, 3, 2, 0, :apply, edit marks)
  expect items == [1, 1, 4, 4, 2, 2, 5, 5, 3, 3, 6, 6]
}

test "the gaps stay put" {
  var items = [1, 2, -1, 3, 4, -2, 5, 6, -3], marks = [u64(0)]
  transpose(edit items, 2, 3, 1, 1, :apply, edit marks)
  expect items == [1, 4, -1, 2, 5, -2, 3, 6, -3]
}
