// Cuts a matrix into bands, so that cycles move runs of neighboring items and not single ones.
//
// A single item costs a whole cache miss, but the items of a run share one. For a tall matrix:
// 1. Each band of `run` rows is transposed by itself, which turns each of its columns into a run.
// 2. The runs are moved along cycles, as the items of a smaller matrix.
// 3. Any rows that didn't fill a band are spliced in.
// A wide matrix takes the same steps backward.
//
// Step 1 copies each band through the scratch. But if `run` divides both sides, a band is a line of
// squares, and needs no scratch at all.
import ./cycles
import ./permutation
import ./tiles

// Longer runs gain nothing, and their bands outgrow the cache.
const max_run = 256

// Smaller squares cost more to set up than their runs save.
const min_square = 4

// The longest run that needs no scratch.
fn free_run(rows: Size, columns: Size) -> Size {
  common = rows.gcd(columns)
  if common >= min_square { common } else { 1 }
}

// How much of the spare scratch to use. It has to hold a band.
pub fn useful_scratch(rows: Size, columns: Size, spare: Size) -> Size {
  require rows > 0, columns > 0

  short = min(rows, columns)
  run = min(spare / short, max_run)
  if run > free_run(rows, columns) { run * short } else { 0 }
}

pub fn transpose<T: Plain>(edit items: [T], rows: Size, columns: Size, edit scratch: [T]) {
  require items.size == rows * columns, rows > 0, columns > 0

  short = min(rows, columns)
  long = max(rows, columns)
  run = max(scratch.size / short, free_run(rows, columns))
  bands = long / run
  banded = bands * run * short
  var marks = [u64(0); permutation.mark_words]
  if rows >= columns {
    transpose_bands(edit items[..banded], run, short, edit scratch, edit marks)
    cycles.transpose(edit items[..banded], bands, short, run, edit marks)
    splice_leftovers(edit items, short, long, bands * run, edit scratch)
  } else {
    extract_leftovers(edit items, short, long, bands * run, edit scratch)
    cycles.transpose(edit items[..banded], short, bands, run, edit marks)
    transpose_bands(edit items[..banded], short, run, edit scratch, edit marks)
  }
}

// Transposes each of the matrices of this shape that lie one after another in `items`.
fn transpose_bands<T: Plain>(
  edit items: [T],
  rows: Size,
  columns: Size,
  edit scratch: [T],
  edit marks: [u64],
) {
  if min(rows, columns) == 1 { return }

  size = rows * columns
  for number in 0..items.size / size {
    edit band = items.chunk(number, size)
    if size <= scratch.size {
      scratch[..size].copy_from(band)
      tiles.copy_transposed(scratch[..size], rows, columns, edit band)
    } else {
      transpose_squares(edit band, rows, columns, edit marks)
    }
  }
}

// Transposes a line of squares. Each is transposed where it is, and its rows move as runs.
fn transpose_squares<T: Plain>(edit band: [T], rows: Size, columns: Size, edit marks: [u64]) {
  require rows > 0, columns > 0, rows % columns == 0 or columns % rows == 0

  side = min(rows, columns)
  squares = max(rows, columns) / side
  if rows <= columns {
    for k in 0..squares { tiles.transpose(edit band[k * side..], side, columns) }
    cycles.transpose(edit band, side, squares, side, edit marks)
  } else {
    for k in 0..squares { tiles.transpose(edit band[k * side * side..], side, side) }
    cycles.transpose(edit band, squares, side, side, edit marks)
  }
}

// `items` begins with `rows` rows that have only their first `done` columns. The other columns
// follow, still to be transposed. Spreads the rows out, and finishes each of them.
fn splice_leftovers<T: Plain>(
  edit items: [T],
  rows: Size,
  columns: Size,
  done: Size,
  edit scratch: [T],
) {
  if done == columns { return }

  edit leftovers = scratch[..rows * (columns - done)]
  leftovers.copy_from(items[rows * done..])
  for r in reverse 0..rows {
    items.copy_items(r * done, r * columns, done)
    for k, edit item in items.chunk(r, columns)[done..] { item = leftovers[k * rows + r] }
  }
}

// Undoes `splice_leftovers`.
fn extract_leftovers<T: Plain>(
  edit items: [T],
  rows: Size,
  columns: Size,
  done: Size,
  edit scratch: [T],
) {
  if done == columns { return }

  edit leftovers = scratch[..rows * (columns - done)]
  for r in 0..rows {
    for k, item in items.chunk(r, columns)[done..] { leftovers[k * rows + r] = item }
    items.copy_items(r * columns, r * done, done)
  }

  items[rows * done..].copy_from(leftovers)
}
