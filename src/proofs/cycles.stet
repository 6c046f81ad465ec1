// Why multiplying positions transposes a matrix of runs.
part of cycles

proof fn is_product(p: Int, rows: Int, columns: Int) {
  spec last = rows * columns - 1
  spec origin = origin_of(p, rows, columns)

  require rows >= 0, 0 <= p < last

  claim origin == p * columns % last, origin_of(origin, columns, rows) == p

  grid.origin_in(p, rows, columns)
  grid.position_in(p, columns, rows)
  grid.cell_in(p % rows, p / rows, rows, columns)
  last_stays(columns, rows)
  prove p * columns == p / rows * last + origin
  grid.cell_is(p / rows, origin, last)
  grid.position_is(p * columns, last)
}

proof fn last_stays(rows: Int, columns: Int) {
  require rows > 0, columns > 0

  claim origin_of(rows * columns - 1, rows, columns) == rows * columns - 1

  grid.cell_in(columns - 1, rows - 1, columns, rows)
  grid.cell_in(rows - 1, columns - 1, rows, columns)
}

proof fn runs_fit(rows: Int, columns: Int, run: Int, gap: Int) {
  spec last = rows * columns - 1

  require rows > 0, columns > 0, run > 0, gap >= 0

  claim 0 <= last < (rows * run + gap) * columns
  claim last * run + max(last - 1, 0) / rows * gap <= (rows * run + gap) * columns

  grid.position_in(max(last - 1, 0), columns, rows)
  grid.product_grows(max(last - 1, 0) / rows, columns, gap)
  grid.product_grows(1, run, rows * columns)
}

// The last run needn't move, and nor need any of a single row or column.
proof fn ends_stay(layout: Layout, rows: Int, columns: Int, size: Int) {
  require rows > 0, columns > 0

  claim every p in 0..size {
    run = layout.run_of(p)
    if 0 <= run < rows * columns and (run == rows * columns - 1 or min(rows, columns) == 1) {
      layout.start_of(origin_of(run, rows, columns)) + layout.offset_of(p) == p
    }
  } by {
    run = layout.run_of(p)
    runs.located(layout, p)
    last_stays(rows, columns)
    if 0 <= run < rows * columns {
      grid.position_in(run, columns, rows)
      grid.cell_in(run % rows, run / rows, rows, columns)
    }
  }
}

// Item i of the run at row r and column c.
pub proof fn run_moved<T: Exact>(
  later: [T],
  earlier: [T],
  rows: Size,
  columns: Size,
  run: Size,
  gap: Size,
  r: Int,
  c: Int,
  i: Int,
) {
  spec to = c * (rows * run + gap) + r * run + i
  spec from = r * columns + c

  require is_transposed(later, earlier, rows, columns, run, gap)
  require later.size == (rows * run + gap) * columns, 0 <= r < rows, 0 <= c < columns, 0 <= i < run

  claim moved(later, to, earlier, from * run + from / rows * gap + i)

  layout = Layout { size: run, per_row: rows, gap }
  grid.cell_in(r, c, rows, columns)
  grid.cell_in(c, r, columns, rows)
  grid.position_is(c * rows + r, rows)
  grid.cell_in(r, i, rows, run)
  grid.cell_in(c, r * run + i, columns, rows * run + gap)
  runs.in_run(layout, c * rows + r)
  prove to == layout.start_of(c * rows + r) + i
  prove layout.run_of(to) == c * rows + r, layout.offset_of(to) == i
  prove moved(later, to, earlier, layout.start_of(from) + i)
}

// Item i of the gap after row c of the answer.
pub proof fn gap_stays<T: Exact>(
  later: [T],
  earlier: [T],
  rows: Size,
  columns: Size,
  run: Size,
  gap: Size,
  c: Int,
  i: Int,
) {
  spec p = c * (rows * run + gap) + rows * run + i

  require is_transposed(later, earlier, rows, columns, run, gap)
  require later.size == (rows * run + gap) * columns, 0 <= c < columns, 0 <= i < gap

  claim moved(later, p, earlier, p)

  grid.cell_in(c, rows * run + i, columns, rows * run + gap)
  prove Layout { size: run, per_row: rows, gap }.run_of(p) == -1
}
