import ./plain

fn agrees_with_plain(rows: Size, columns: Size) -> Bool {
  var items = plain.numbered(rows, columns)
  expected = plain.transposed(items, rows, columns)
  transpose(edit items, rows, columns)
  items == expected
}

test "cycles transpose every small shape" {
  for rows in 2..=24 {
    for columns in 2..=24 { expect agrees_with_plain(rows, columns) }
  }
}

test "cycles transpose shapes with more positions than marks" {
  (rows, columns) = each((256, 512), (251, 257), (3, 30_011), (30_011, 3))
  expect agrees_with_plain(rows, columns)
}
