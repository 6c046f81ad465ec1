import ./plain

fn expect_plain_answer(side: Size) {
  var items = plain.numbered(side, side)
  expected = plain.transposed(items, side, side)
  transpose(edit items, side, side)
  expect items == expected
}

test "tiles transpose every square of up to a few tiles across" {
  for side in 0..=4 * tile_columns + block + 1 { expect_plain_answer(side) }
}

test "tiles transpose squares of up to two tiles down and a bit" {
  // These end at each column of a block.
  expect_plain_answer(tile_rows + each(-1, 0, 1, 10, 35, 44, 69, tile_rows + block + 6))
}

test "a square inside a wider matrix leaves the rest alone" {
  (side, stride) = each((3, 5), (8, 9), (75, 100))
  var items = plain.numbered(side, stride)
  transpose(edit items, side, stride)
  for at, item in items {
    (r, c) = (at / stride, at % stride)
    expect item == if c < side { c * stride + r } else { at }
  }
}
