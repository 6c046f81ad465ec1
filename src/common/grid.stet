// Positions in a matrix that's stored row by row, and what it means to transpose one.
//
// The functions are opaque, so that most proofs need only the few facts about them that are here.

pub spec fn cell(r: Int, c: Int, width: Int) -> Int {
  opaque
  r * width + c
}

pub spec fn row_of(p: Int, width: Int) -> Int {
  opaque
  if width > 0 { p / width } else { 0 }
}

pub spec fn column_of(p: Int, width: Int) -> Int {
  opaque
  if width > 0 { p % width } else { 0 }
}

// Where the item at `p` of a matrix's transpose comes from.
pub spec fn origin_of(p: Int, rows: Int, columns: Int) -> Int {
  cell(column_of(p, rows), row_of(p, rows), columns)
}

// The item at `from` in `before` is at `to` in `after`.
pub spec fn moved<T: Exact>(after: [T], to: Int, before: [T], from: Int) -> Bool {
  0 <= to < after.size and 0 <= from < before.size and identical(after[to], before[from])
}

pub spec fn is_transposed<T: Exact>(after: [T], before: [T], rows: Int, columns: Int) -> Bool {
  after.size == before.size
    and every p in 0..after.size { moved(after, p, before, origin_of(p, rows, columns)) }
}

// Where the item at `p` comes from, if matrices of one shape lie end to end, and each is
// transposed.
pub spec fn origin_in_each(p: Int, rows: Int, columns: Int) -> Int {
  opaque
  in_own = column_of(p, rows * columns)
  p - in_own + origin_of(in_own, rows, columns)
}

// Each such matrix before `end` is transposed, and the rest are as they were.
pub spec fn each_is_transposed<T: Exact>(
  after: [T],
  before: [T],
  rows: Int,
  columns: Int,
  end: Int,
) -> Bool {
  after.size == before.size and every p in 0..after.size {
    moved(after, p, before, if p < end { origin_in_each(p, rows, columns) } else { p })
  }
}

proof fn cell_has_row_and_column(r: Int, c: Int, width: Int) {
  require r >= 0, 0 <= c < width

  about cell(r, c, width)

  claim cell(r, c, width) >= 0
  claim row_of(cell(r, c, width), width) == r, column_of(cell(r, c, width), width) == c
}

proof fn position_is_a_cell(p: Int, width: Int) {
  require p >= 0, width > 0

  about column_of(p, width)

  claim row_of(p, width) >= 0, 0 <= column_of(p, width) < width
  claim p == cell(row_of(p, width), column_of(p, width), width)
}

pub proof fn cell_is(r: Int, c: Int, width: Int) {
  require r >= 0, 0 <= c < width

  claim cell(r, c, width) == r * width + c, cell(r, c, width) >= 0
  claim row_of(r * width + c, width) == r, column_of(r * width + c, width) == c
}

pub proof fn position_is(p: Int, width: Int) {
  spec r = row_of(p, width)
  spec c = column_of(p, width)

  require p >= 0, width > 0

  claim r == p / width, c == p % width
  claim r >= 0, 0 <= c < width, p == r * width + c, p == cell(r, c, width)
}

pub proof fn cell_in(r: Int, c: Int, rows: Int, columns: Int) {
  require 0 <= r < rows, 0 <= c < columns

  claim cell(r, c, columns) == r * columns + c, 0 <= r * columns + c < rows * columns
  claim row_of(r * columns + c, columns) == r, column_of(r * columns + c, columns) == c
}

pub proof fn position_in(p: Int, rows: Int, columns: Int) {
  spec r = row_of(p, columns)
  spec c = column_of(p, columns)

  require 0 <= p < rows * columns, columns >= 0

  claim r == p / columns, c == p % columns
  claim 0 <= r < rows, 0 <= c < columns, p == r * columns + c, p == cell(r, c, columns)
}

pub proof fn undoes<T: Exact>(after: [T], before: [T], rows: Int, columns: Int) {
  require rows >= 0, columns >= 0, after.size == rows * columns
  require is_transposed(after, before, rows, columns)

  claim is_transposed(before, after, columns, rows)
}

pub proof fn product_grows(a: Int, b: Int, factor: Int) {
  require a <= b, factor >= 0

  claim a * factor <= b * factor
}

pub proof fn origin_from(p: Int, rows: Int, columns: Int, start: Int) {
  require rows > 0,
    columns > 0,
    0 <= start <= p < start + rows * columns,
    start % (rows * columns) == 0

  claim origin_in_each(p, rows, columns) == start + origin_of(p - start, rows, columns)
  claim 0 <= origin_of(p - start, rows, columns) < rows * columns

  cell_is(start / (rows * columns), p - start, rows * columns)
}

pub proof fn one_more_transposed<T: Exact>(
  after: [T],
  earlier: [T],
  before: [T],
  rows: Int,
  columns: Int,
  start: Int,
) {
  spec end = start + rows * columns

  require rows > 0, columns > 0, start >= 0, start % (rows * columns) == 0, end <= after.size
  require each_is_transposed(earlier, before, rows, columns, start), after.size == earlier.size
  require is_transposed(after[start..end], earlier[start..end], rows, columns)
  require every p in 0..after.size { start <= p < end or identical(after[p], earlier[p]) }

  claim each_is_transposed(after, before, rows, columns, end)
}

pub proof fn cell_moved<T: Exact>(
  after: [T],
  before: [T],
  rows: Int,
  columns: Int,
  r: Int,
  c: Int,
) {
  require is_transposed(after, before, rows, columns), after.size == rows * columns
  require 0 <= r < rows, 0 <= c < columns

  claim moved(after, c * rows + r, before, r * columns + c)
}

// Where row r and column c of matrix k comes from.
pub proof fn origin_in_one(k: Int, r: Int, c: Int, rows: Int, columns: Int) {
  spec start = k * (rows * columns)

  require k >= 0, 0 <= r < rows, 0 <= c < columns

  claim origin_in_each(start + c * rows + r, rows, columns) == start + r * columns + c
  claim 0 <= c * rows + r < rows * columns

  cell_in(c, r, columns, rows)
  cell_is(k, c * rows + r, rows * columns)
}

// An item stays among the first `count` matrices, and transposing them again takes it back.
pub proof fn origin_stays(p: Int, rows: Int, columns: Int, count: Int) {
  spec size = rows * columns
  spec origin = origin_in_each(p, rows, columns)

  require rows > 0, columns > 0, p >= 0

  claim origin >= 0, origin_in_each(origin, columns, rows) == p
  claim if p < count * size { origin < count * size }

  position_is(p, size)
  cell_is(p / size, origin_of(p % size, rows, columns), size)
  if p < count * size { position_in(p, count, size) }
}

pub proof fn undoes_each<T: Exact>(after: [T], before: [T], rows: Int, columns: Int, count: Int) {
  require rows > 0, columns > 0, after.size == count * (rows * columns)
  require each_is_transposed(after, before, rows, columns, after.size)

  claim each_is_transposed(before, after, columns, rows, after.size)

  prove every p in 0..after.size { moved(before, p, after, origin_in_each(p, columns, rows)) } by {
    origin_stays(p, columns, rows, count)
  }
}
