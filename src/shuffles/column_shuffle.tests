import ../plain
import ./sequences { Sequence }

test "columns are reflected as promised, and back" {
  (rows, columns) = each((1, 5), (3, 2000), (7, 7), (15, 301), (16, 16), (64, 130), (131, 300))

  // The rows are stored in order, or backward.
  places = Sequence(1, 0, each(1, rows - 1), 0, rows)
  var items = plain.numbered(rows, columns)
  reflect(edit items, rows, columns, places)
  for r in 0..rows {
    for x in 0..columns {
      s = (x + 1 - r).floor_mod(rows)
      expect items[places.at(r + rows - 1) * columns + x] == places.at(s + rows - 1) * columns + x
    }
  }

  reflect(edit items, rows, columns, places)
  expect items == plain.numbered(rows, columns)
}
