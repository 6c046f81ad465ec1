import random
import ./plain

test "columns are shuffled as promised, and back" {
  (rows, columns) = each((1, 5), (3, 200), (7, 7), (64, 130), (65, 64), (150, 67))
  period = each(1, 2, 7, 63, 64, 100)
  var scratch = List.filled(each(1, 4, 50, 200, full_speed_scratch), -1)
  var order = List.filled_by(rows, r => r), rng = random.new(rows)
  rng.shuffle(edit order)

  var items = plain.numbered(rows, columns)
  shuffle(edit items, rows, columns, r => order[r], period, :apply, edit scratch)
  for at, item in items {
    (r, c) = (at / columns, at % columns)
    expect item == (order[r] + c / period) % rows * columns + c
  }

  shuffle(edit items, rows, columns, r => order[r], period, :undo, edit scratch)
  expect items == plain.numbered(rows, columns)
}
