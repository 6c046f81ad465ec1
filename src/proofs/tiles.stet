// Why swapping blocks transposes a square, and copying them transposes a small matrix.
part of tiles

proof fn in_square(r: Int, c: Int, size: Int, side: Int, stride: Int) {
  require 0 <= r < side, 0 <= c < side, side <= stride, size >= (side - 1) * stride + side

  claim cell(r, c, stride) == r * stride + c, 0 <= r * stride + c < size
  claim row_of(r * stride + c, stride) == r, column_of(r * stride + c, stride) == c
}

pub proof fn whole_square<T: Exact>(after: [T], before: [T], side: Int) {
  require side > 0,
    after.size == side * side,
    has_traded(after, before, side, (_, far) => far < side)

  claim is_transposed(after, before, side, side)
}

// The rows of a block start at these positions, which are inside the square and far enough apart.
proof fn block_in_square(row: Int, column: Int, size: Int, side: Int, stride: Int) {
  require 0 <= row <= side - block, 0 <= column <= side - block
  require side <= stride, size >= (side - 1) * stride + side

  claim every k in 0..block { 0 <= (row + k) * stride + column <= size - block }
}

proof fn block_in_matrix(row: Int, column: Int, rows: Int, columns: Int) {
  require 0 <= row <= rows - block, 0 <= column <= columns - block

  claim every k in 0..block { 0 <= (row + k) * columns + column <= rows * columns - block }
}

// A position is in row k of a block only if its row and column say so.
proof fn in_block(p: Int, row: Int, column: Int, stride: Int) {
  spec r = row_of(p, stride)
  spec c = column_of(p, stride)

  require p >= 0, row >= 0, 0 <= column <= stride - block

  claim blocks.holds(k => (row + k) * stride + column, p)
    == (row <= r < row + block and column <= c < column + block)
}

// The block at `row` and `column` of the answer is the mirror image of one in the original.
proof fn block_copied<T: Exact>(
  after: [T],
  held: [T],
  before: [T],
  rows: Int,
  columns: Int,
  row: Int,
  column: Int,
  p: Int,
) {
  spec r = row_of(p, rows)
  spec c = column_of(p, rows)

  require 0 <= row <= columns - block, 0 <= column <= rows - block, p >= 0
  require blocks.is_read(held, before, k => (column + k) * columns + row)
  require blocks.is_written(after, k => (row + k) * rows + column, held)

  claim if row <= r < row + block and column <= c < column + block {
    moved(after, p, before, cell(c, r, columns))
  }

  if row <= r < row + block and column <= c < column + block {
    blocks.crossed(
      after,
      k => (row + k) * rows + column,
      held,
      before,
      k => (column + k) * columns + row,
      c - column,
      r - row,
    )
  }
}

// The answer's item at `p` is in place if `done` says so of its row and column in the original.
spec fn is_filled<T: Exact>(
  to: [T],
  from: [T],
  rows: Int,
  columns: Int,
  done: fn(Int, Int) -> Bool,
) -> Bool {
  every p in 0..to.size {
    if done(column_of(p, rows), row_of(p, rows)) { moved(to, p, from, origin_of(p, rows, columns)) }
  }
}

proof fn in_both(r: Int, c: Int, rows: Int, columns: Int) {
  require 0 <= r < rows, 0 <= c < columns

  claim 0 <= r * columns + c < rows * columns, 0 <= c * rows + r < rows * columns
  claim cell(c, r, rows) == c * rows + r, origin_of(c * rows + r, rows, columns) == r * columns + c
}
