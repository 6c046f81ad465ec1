import ../plain

fn expect_shuffled_and_back(rows: Size, columns: Size) {
  period = columns / rows.gcd(columns)
  original = plain.numbered(1, columns)
  for r in [0, rows / 2, rows - 1] {
    var shuffled = List.filled(columns, -1), restored = List.filled(columns, -1)
    Shuffle(rows, columns).copy_row(r, :apply, original, edit shuffled, 0)
    for c in 0..columns { expect shuffled[(c * rows + r + c / period) % columns] == c }

    Shuffle(rows, columns).copy_row(r, :undo, shuffled, edit restored, 0)
    expect restored == original
  }
}

test "rows are shuffled as promised, and back" {
  rows = each(1..=9)
  for columns in rows..=rows * 34 + max_short_row { expect_shuffled_and_back(rows, columns) }
}

test "rows of any shape are shuffled as promised" (rows: u8, more: u16) {
  expect_shuffled_and_back(Int(rows) + 1, Int(rows) + 1 + more / 8)
}

test "rows that outgrow the cache are shuffled as promised" {
  (rows, more) = each((3, 1), (101, 5), (1009, 7), (max_cached_row * 3 / 4, max_cached_row / 8))
  columns = max_cached_row + more
  period = columns / rows.gcd(columns)
  original = plain.numbered(1, columns)
  var shuffled = List.filled(columns, -1), restored = List.filled(columns, -1)
  Shuffle(rows, columns).copy_row(rows - 1, :apply, original, edit shuffled, 0)
  expect original.all(c => shuffled[(c * rows + rows - 1 + c / period) % columns] == c)
  Shuffle(rows, columns).copy_row(rows - 1, :undo, shuffled, edit restored, 0)
  expect restored == original
}

test "the two patches cover a row exactly" (rows: u16, more: u16) {
  columns = Int(rows) + 1 + more
  expect cover(Int(rows) + 1, columns).sum(patch => (patch.end - patch.first) * patch.lanes)
    == columns
}
