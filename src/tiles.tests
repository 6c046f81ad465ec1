import ./plain

test "tiles transpose every square of up to two tiles and a bit" {
  for side in 0..=2 * tile + block + 1 {
    var items = plain.numbered(side, side)
    expected = plain.transposed(items, side, side)
    transpose(edit items, side)
    expect items == expected
  }
}
