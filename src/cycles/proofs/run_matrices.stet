// Why multiplying positions transposes a matrix of runs.
part of run_matrices

proof fn is_product(p: Int, rows: Int, columns: Int) {
  spec last = rows * columns - 1
  spec origin = origin_of(p, rows, columns)

  require rows >= 0, 0 <= p < last

  claim origin == p * columns % last, origin_of(origin, columns, rows) == p
}

// The last run needn't move, and nor need any of a single row or column.
proof fn ends_stay(layout: Layout, rows: Int, columns: Int, size: Int) {
  require rows > 0, columns > 0

  claim every p in 0..size {
    run = layout.run_of(p)
    if 0 <= run < rows * columns and (run == rows * columns - 1 or min(rows, columns) == 1) {
      layout.start_of(origin_of(run, rows, columns)) + layout.offset_of(p) == p
    }
  } by {
    runs.located(layout, p)
  }
}

// Item i of the run at row r and column c.
pub proof fn run_moved<T: Exact>(
  later: [T],
  earlier: [T],
  rows: Size,
  columns: Size,
  run: Size,
  gap: Size,
  r: Int,
  c: Int,
  i: Int,
) {
  spec to = c * (rows * run + gap) + r * run + i
  spec from = r * columns + c

  require is_transposed(later, earlier, rows, columns, run, gap)
  require later.size == (rows * run + gap) * columns, 0 <= r < rows, 0 <= c < columns, 0 <= i < run

  claim moved(later, to, earlier, from * run + from / rows * gap + i)

  layout = Layout { size: run, per_row: rows, gap }
  grid.cell_in(r, c, rows, columns)
  grid.cell_in(c, r, columns, rows)
  grid.position_is(c * rows + r, rows)
  grid.cell_in(r, i, rows, run)
  grid.cell_in(c, r * run + i, columns, rows * run + gap)
  prove layout.run_of(to) == c * rows + r, layout.offset_of(to) == i
  prove moved(later, to, earlier, layout.start_of(from) + i)
}
