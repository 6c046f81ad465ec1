// Shuffles the items within each row of a wide matrix, so that each is in its final column.
import ./permutation { Direction }

// In row r, moves the item in column c to column `((r + c / period) % rows + c * rows) % columns`,
// or undoes that. The period is `columns / gcd(rows, columns)`.
pub fn shuffle<T: Plain>(
  edit items: [T],
  rows: Size,
  columns: Size,
  direction: Direction,
  edit scratch: [T],
) {
  require items.size == rows * columns, 0 < rows <= columns, scratch.size >= columns

  edit saved = scratch[..columns]
  groups = rows.gcd(columns)
  for r in 0..rows {
    edit row = items.chunk(r, columns)
    saved.copy_from(row)

    // Each call is inlined, so its inner loop doesn't test the direction.
    match direction {
      :apply => each_move(r, rows, columns, groups, (from, to) => row[to] = saved[from])
      :undo => each_move(r, rows, columns, groups, (from, to) => row[from] = saved[to])
    }
  }
}

// Within a group of `period` columns, each item lands `rows` further on than the one before, so
// there's no need to divide.
inline fn each_move(r: Size, rows: Size, columns: Size, groups: Size, move: fn(Int, Int)) {
  period = columns / groups
  for group in 0..groups {
    var to = wrapped(r + group, rows)
    for from in group * period..(group + 1) * period {
      move(from, to)
      to = wrapped(to + rows, columns)
    }
  }
}

// The remainder of a number that's less than twice the limit.
inline fn wrapped(number: Int, limit: Size) -> Int {
  if number >= limit { number - limit } else { number }
}
