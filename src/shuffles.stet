// Transposes a rectangle by shuffling within its columns, then its rows, then its columns again.
//
// The method is from Catanzaro, Keller and Garland, "A Decomposition for In-place Matrix
// Transposition" (2014). Read the slice as the same wide grid throughout. An item from row r and
// column c has to reach position `c * rows + r`, which is some other row and column of that grid.
// 1. If the sides have a common factor, several items of a row are bound for the same column.
//    Rotating groups of columns puts those in different rows.
// 2. Each row can now be shuffled so that every item is in its final column.
// 3. Each column is shuffled so that every item is in its final row.
import ./column_shuffle
import ./permutation { Direction }
import ./row_shuffle

// More scratch than this makes the shuffles no faster.
pub fn useful_scratch(rows: Size, columns: Size) -> Size {
  longer = max(rows, columns)
  if longer >= column_shuffle.full_speed_scratch { return longer }
  max(longer, min(rows * columns, column_shuffle.full_speed_scratch))
}

pub fn transpose<T: Plain>(edit items: [T], rows: Size, columns: Size, edit scratch: [T]) {
  proved require scratch.size >= max(rows, columns)
  require items.size == rows * columns, rows > 0, columns > 0

  // A tall matrix is the transpose of a wide one, so it takes that one's steps backward. Either
  // way, the long side lies along the rows, where it's read in order.
  short = min(rows, columns)
  long = max(rows, columns)
  if rows <= columns {
    rotate_groups(edit items, short, long, :apply, edit scratch)
    row_shuffle.shuffle(edit items, short, long, :apply, edit scratch)
    settle_columns(edit items, short, long, :apply, edit scratch)
  } else {
    settle_columns(edit items, short, long, :undo, edit scratch)
    row_shuffle.shuffle(edit items, short, long, :undo, edit scratch)
    rotate_groups(edit items, short, long, :undo, edit scratch)
  }
}

// Step 1. Rotates the first group of columns up by no rows, the second by one, and so on.
fn rotate_groups<T: Plain>(
  edit items: [T],
  rows: Size,
  columns: Size,
  direction: Direction,
  edit scratch: [T],
) {
  groups = rows.gcd(columns)
  if groups == 1 { return }
  period = columns / groups
  column_shuffle.shuffle(edit items, rows, columns, r => r, period, direction, edit scratch)
}

// Step 3. The item that belongs in row r and column c began in row `(r * columns + c) % rows`, and
// step 1 lifted it by `r / group_rows`.
fn settle_columns<T: Plain>(
  edit items: [T],
  rows: Size,
  columns: Size,
  direction: Direction,
  edit scratch: [T],
) {
  group_rows = rows / rows.gcd(columns)
  column_shuffle.shuffle(
    edit items,
    rows,
    columns,
    r => r * columns - r / group_rows,
    1,
    direction,
    edit scratch,
  )
}
