// Why copying blocks and then single items transposes a small matrix.
part of buffered

proof fn single_matrix(rows: Int, columns: Int) {
  require rows > 0, columns > 0

  claim every p in 0..rows * columns {
    grid.origin_in_each(p, rows, columns) == origin_of(p, rows, columns)
  }
}

proof fn block_in_matrix(row: Int, column: Int, rows: Int, columns: Int) {
  require 0 <= row <= rows - block, 0 <= column <= columns - block

  claim every k in 0..block { 0 <= (row + k) * columns + column <= rows * columns - block }
}

// The answer's item at `p` is in place if `done` says so of its row and column in the original.
spec fn is_filled<T: Exact>(
  to: [T],
  from: [T],
  rows: Int,
  columns: Int,
  done: fn(Int, Int) -> Bool,
) -> Bool {
  every p in 0..to.size {
    if done(column_of(p, rows), row_of(p, rows)) { moved(to, p, from, origin_of(p, rows, columns)) }
  }
}

proof fn in_both(r: Int, c: Int, rows: Int, columns: Int) {
  require 0 <= r < rows, 0 <= c < columns

  claim 0 <= r * columns + c < rows * columns, 0 <= c * rows + r < rows * columns
  claim cell(c, r, rows) == c * rows + r, origin_of(c * rows + r, rows, columns) == r * columns + c
}
