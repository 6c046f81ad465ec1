// Why transposing bands, spreading their margins and moving their runs transposes a tall matrix.
// A wide one goes through the same states backward.
part of bands

proof fn band_is_transposed<T: Exact>(
  later: [T],
  middle: [T],
  earlier: [T],
  short: Size,
  piece_rows: Size,
  pieces: Size,
) {
  spec run = pieces * piece_rows

  require short > 0, piece_rows > 0, pieces > 0, later.size == run * short
  require grid.each_is_transposed(middle, earlier, piece_rows, short, later.size)
  require run_matrices.is_transposed(later, middle, pieces, short, piece_rows, 0)

  claim is_transposed(later, earlier, run, short)

  prove every p in 0..later.size { moved(later, p, earlier, origin_of(p, run, short)) } by {
    (r, c) = (column_of(p, run), row_of(p, run))
    (piece, i) = (row_of(r, piece_rows), column_of(r, piece_rows))
    run_matrices.run_moved(later, middle, pieces, short, piece_rows, 0, piece, c, i)
    grid.origin_in_one(piece, i, c, piece_rows, short)
  }
}

// Where the item is that belongs at `q` before the runs are moved, if the margins are gathered up
// to `at`, and the bands before `untouched` aren't transposed.
spec fn staged(row: Row, run: Int, short: Int, at: Int, untouched: Int, q: Int) -> Int {
  opaque
  if row.is_in_body(q) and row.bodies_before(q) < untouched {
    origin_in_each(row.bodies_before(q), run, short)
  } else {
    row.place(0, at, q)
  }
}

// Two stages of one matrix, each between two bands.
spec fn are_stages<T: Exact>(
  later: [T],
  earlier: [T],
  row: Row,
  run: Int,
  short: Int,
  from: Int,
  to: Int,
) -> Bool {
  later.size == earlier.size and every q in 0..later.size {
    moved(
      later,
      staged(row, run, short, from, from, q),
      earlier,
      staged(row, run, short, to, to, q),
    )
  }
}

proof fn same_stage<T: Exact>(items: [T], row: Row, run: Int, short: Int, k: Int) {
  spec at = k * (run * short)

  require run > 0, short > 0, k >= 0, at + row.margins_before(at) <= items.size

  claim are_stages(items, items, row, run, short, at, at)

  prove every q in 0..items.size { 0 <= staged(row, run, short, at, at, q) < items.size } by {
    if row.is_in_body(q) { grid.origin_stays(row.bodies_before(q), run, short, k) }
  }
}

proof fn next_stage<T: Exact>(
  later: [T],
  middle: [T],
  earlier: [T],
  row: Row,
  run: Int,
  short: Int,
  k: Int,
) {
  spec from = k * (run * short)
  spec to = from + run * short

  require run > 0, short > 0, k >= 0, to + row.margins_before(to) <= later.size, to <= later.size
  require middle.size == earlier.size, row.is_gathered(middle, later, 0, from, to)
  require is_transposed(middle[from..to], earlier[from..to], run, short)
  require every p in 0..middle.size { from <= p < to or identical(middle[p], earlier[p]) }

  claim are_stages(later, earlier, row, run, short, from, to)

  prove every q in 0..later.size {
    moved(
      later,
      staged(row, run, short, from, from, q),
      earlier,
      staged(row, run, short, to, to, q),
    )
  } by {
    bodies = row.bodies_before(q)
    margins.compared(row, q, to)
    if row.is_in_body(q) and bodies < from {
      grid.origin_stays(bodies, run, short, k)
      p = origin_in_each(bodies, run, short)
      margins.in_body(row, p)
    } else if row.is_in_body(q) and bodies < to {
      grid.origin_from(bodies, run, short, from)
    }
  }
}

// The bands before `k` and their margins fit in the matrix.
proof fn bands_fit(row: Row, run: Int, short: Int, bands: Int, k: Int) {
  spec at = k * (run * short)

  require run > 0, short > 0, 0 <= k <= bands, row.body == bands * run

  claim 0 <= at <= at + row.margins_before(at) <= short * (row.body + row.margin)
  claim row.margins_before(at) == at / row.body * row.margin
}

proof fn matrix_is_transposed<T: Exact>(
  answer: [T],
  spread: [T],
  gathered: [T],
  original: [T],
  row: Row,
  run: Size,
  short: Size,
  bands: Size,
) {
  spec long = row.body + row.margin
  spec total = bands * (run * short)

  require run > 0, short > 0, row.body == bands * run, answer.size == long * short
  require original.size == answer.size, gathered.size == answer.size, 0 <= total <= answer.size
  require run_matrices.is_transposed(answer, spread, bands, short, run, row.margin)
  require are_stages(spread, gathered, row, run, short, 0, total)
  require every p in 0..total { identical(gathered[p], original[p]) }
  require is_transposed(gathered[total..], original[total..], row.margin, short)

  claim is_transposed(answer, original, long, short)

  prove every p in 0..answer.size { moved(answer, p, original, origin_of(p, long, short)) } by {
    (r, c) = (column_of(p, long), row_of(p, long))
    grid.position_in(p, short, long)
    if r < row.body {
      (k, i) = (row_of(r, run), column_of(r, run))
      grid.position_in(r, bands, run)
      run_matrices.run_moved(answer, spread, bands, short, run, row.margin, k, c, i)
      bodies = k * (run * short) + c * run + i
      q = bodies + row.margins_before(bodies)
      margins_of_run(row, run, bands, k * short + c, i)
      margins.in_body(row, bodies)
      grid.origin_in_one(k, i, c, run, short)
      grid.cell_in(k, c * run + i, bands, run * short)
      grid.cell_in(r, c, row.body, short)
      prove moved(answer, p, spread, q)
      prove staged(row, run, short, 0, 0, q) == q
      prove staged(row, run, short, total, total, q) == r * short + c
      prove moved(spread, q, gathered, r * short + c)
    } else {
      i = r - row.body
      margins.at_cell(row, c, r)
      grid.product_grows(c + 1, short, row.body)
      grid.cell_moved(gathered[total..], original[total..], row.margin, short, i, c)
      prove staged(row, run, short, 0, 0, p) == p
    }
  }
}

// A run's items all lie in one row of the answer.
proof fn margins_of_run(row: Row, run: Int, bands: Int, number: Int, i: Int) {
  require row.body == bands * run, number >= 0, 0 <= i < run

  claim row.margins_before(number * run + i) == number / bands * row.margin
}
