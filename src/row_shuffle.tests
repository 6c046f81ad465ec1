import ./plain

fn expect_shuffled_and_back(rows: Size, columns: Size) {
  period = columns / rows.gcd(columns)
  original = plain.numbered(1, columns)
  for r in [0, rows / 2, rows - 1] {
    var shuffled = List.filled(columns, -1), restored = List.filled(columns, -1)
    Shuffle(rows, columns, :apply).copy_row(r, original, edit shuffled, 0)
    for c in 0..columns { expect shuffled[(c * rows + r + c / period) % columns] == c }

    Shuffle(rows, columns, :undo).copy_row(r, shuffled, edit restored, 0)
    expect restored == original
  }
}

test "rows are shuffled as promised, and back" {
  rows = each(1..=9)
  for columns in rows..=rows * 34 { expect_shuffled_and_back(rows, columns) }
}

test "rows of any shape are shuffled as promised" (rows: u8, more: u16) {
  expect_shuffled_and_back(Int(rows) + 1, Int(rows) + 1 + more / 8)
}
