import ../plain
import ./cycles

test "squares of any side transpose every small shape" {
  for rows in 2..=13 {
    for columns in 2..=13 {
      for side in 1..=min(rows, columns) {
        var items = plain.numbered(rows, columns), buffer = [-1; 3], marks = [u64(0)]
        expected = plain.transposed(items, rows, columns)
        transpose_in_squares(edit items, rows, columns, side, edit buffer, edit marks)
        expect items == expected
      }
    }
  }
}

test "the side that's chosen leaves little over" {
  expect choose_side(12_000, 8000) == 4000
  expect choose_side(4096, 16_384) == 4096
  expect choose_side(9973, 10_007) == 9973
  expect choose_side(10_007, 6007) == 2001
  expect choose_side(500_009, 101) == 101
}

test "larger shapes are cut, with and without margins" {
  (rows, columns) = each((200, 300), (301, 200), (200, 307), (311, 211))
  var items = plain.numbered(rows, columns), scratch = List.filled(each(0, 600), -1)
  expected = plain.transposed(items, rows, columns)
  expect choose_side(rows, columns) < min(rows, columns)
  cycles.transpose(edit items, rows, columns, edit scratch)
  expect items == expected
}
