import ./plain

test "tiles transpose every square of up to two tiles and a bit" {
  // Past the first tile, every third side still ends at each column of a block.
  for side in 0..=2 * tile_rows + block + 1 {
    if side > tile_rows + block and side % 3 != 0 { continue }
    var items = plain.numbered(side, side)
    expected = plain.transposed(items, side, side)
    transpose(edit items, side, side)
    expect items == expected
  }
}

test "a square inside a wider matrix leaves the rest alone" {
  (side, stride) = each((3, 5), (8, 9), (75, 100))
  var items = plain.numbered(side, stride)
  transpose(edit items, side, stride)
  for at, item in items {
    (r, c) = (at / stride, at % stride)
    expect item == if c < side { c * stride + r } else { at }
  }
}
