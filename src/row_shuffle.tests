import ./plain

test "rows are shuffled as promised, and back" {
  // From about `steps_per_turn` columns for each row, the laps take turns.
  for rows in 1..=9 {
    for columns in rows..=rows * (2 * steps_per_turn + 2) {
      var items = plain.numbered(rows, columns), scratch = List.filled(columns, -1)
      period = columns / rows.gcd(columns)
      shuffle(edit items, rows, columns, :apply, edit scratch)
      for item in 0..items.size {
        (r, c) = (item / columns, item % columns)
        expect items[r * columns + ((r + c / period) % rows + c * rows) % columns] == item
      }

      shuffle(edit items, rows, columns, :undo, edit scratch)
      expect items == plain.numbered(rows, columns)
    }
  }
}
