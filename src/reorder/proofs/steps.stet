// Why transposing a batch's matrices in turn takes each item from its origin.
part of steps

// Item i of the run at row r and column c of matrix k ends at row c and column r of that matrix.
pub proof fn run_moves(batch: Batch, k: Int, r: Int, c: Int, i: Int) {
  spec rows = batch.rows
  spec columns = batch.columns

  require k >= 0, 0 <= r < rows, 0 <= c < columns, 0 <= i < batch.run

  claim batch.origin(((k * columns + c) * rows + r) * batch.run + i)
    == ((k * rows + r) * columns + c) * batch.run + i

  grid.origin_in_one(k, r, c, rows, columns)
  grid.cell_is((k * columns + c) * rows + r, i, batch.run)
}

pub proof fn inverse_undoes(batch: Batch, p: Int) {
  require batch.rows > 0, batch.columns > 0, batch.run > 0, p >= 0

  claim batch.origin(p) >= 0, batch.inverse().origin(batch.origin(p)) == p

  grid.origin_stays(row_of(p, batch.run), batch.rows, batch.columns, 0)
}

// A single matrix of runs is transposed.
spec fn has_moved_runs<T: Exact>(
  after: [T],
  before: [T],
  rows: Int,
  columns: Int,
  run: Int,
) -> Bool {
  after.size == before.size and every p in 0..after.size {
    moved(after, p, before, origin_of(p / max(run, 1), rows, columns) * run + p % max(run, 1))
  }
}

proof fn runs_moved<T: Exact>(after: [T], before: [T], rows: Size, columns: Size, run: Size) {
  require run_matrices.is_transposed(after, before, rows, columns, run, 0)
  require after.size == rows * columns * run

  claim has_moved_runs(after, before, rows, columns, run)

  prove every p in 0..after.size {
    moved(after, p, before, origin_of(p / run, rows, columns) * run + p % run)
  } by {
    (r, c) = (p / run % rows, p / run / rows)
    run_matrices.run_moved(after, before, rows, columns, run, 0, r, c, p % run)
  }
}

// The matrices before `end` are transposed, and the rest are as they were.
spec fn has_reached<T: Exact>(after: [T], before: [T], batch: Batch, end: Int) -> Bool {
  after.size == before.size and every p in 0..after.size {
    moved(after, p, before, if p < end { batch.origin(p) } else { p })
  }
}

proof fn origin_in_matrix(batch: Batch, k: Int, p: Int) {
  spec size = batch.rows * batch.columns * batch.run

  require batch.rows > 0, batch.columns > 0, batch.run > 0, k >= 0, 0 <= p < size

  claim batch.origin(k * size + p)
    == k * size + origin_of(p / batch.run, batch.rows, batch.columns) * batch.run + p % batch.run

  Batch { rows, columns, run, .. } = batch
  (r, c) = (p / run % rows, p / run / rows)
  run_moves(batch, k, r, c, p % run)
}

proof fn one_more_matrix<T: Exact>(after: [T], earlier: [T], before: [T], batch: Batch, k: Int) {
  spec size = batch.rows * batch.columns * batch.run
  spec start = k * size
  spec end = start + size

  require batch.rows > 0, batch.columns > 0, batch.run > 0, k >= 0, 0 <= start <= end <= after.size
  require has_reached(earlier, before, batch, start), after.size == earlier.size
  require has_moved_runs(
    after[start..end],
    earlier[start..end],
    batch.rows,
    batch.columns,
    batch.run,
  )
  require every p in 0..after.size { start <= p < end or identical(after[p], earlier[p]) }

  claim has_reached(after, before, batch, end)

  prove every p in start..end { moved(after, p, before, batch.origin(p)) } by {
    origin_in_matrix(batch, k, p - start)
  }
}
