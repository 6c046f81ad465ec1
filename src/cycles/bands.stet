// Cuts a matrix into bands that span its short side, so that cycles move long runs.
//
// For a tall matrix:
// 1. Each band of `run` rows is transposed by itself, which turns each of its columns into a run.
// 2. Any rows that didn't fill a band are transposed too, and spread out to where the answer's rows
//    end. That's done a band at a time, while the band is still in the cache.
// 3. The runs are moved along cycles, as the items of a smaller matrix.
// A wide matrix takes the same phases backward.
//
// A band is made of pieces, each of which is a square, or else fits in the buffer. Once those are
// transposed, their short runs are moved along cycles within the band.

part proofs/bands

import ../common/blocks { block }
import ../common/fetch { Offset }
import ../common/grid { column_of, is_transposed, moved, origin_in_each, origin_of, row_of }
import ../common/modular
import ../common/permutation { Direction }
import ../tiles
import ./buffered
import ./cuts
import ./halving { halvings }
import ./margins { Row }
import ./run_matrices

// Longer runs gain nothing.
const max_run = 2048

// A band of this size stays in the cache, along with the next one.
const max_band = 64 * 1024

// A band is `pieces` times `piece_rows` rows of a tall matrix, or as many columns of a wide one.
data Band { short: Size, piece_rows: Size, pieces: Size }
  where short > 0, piece_rows > 0, pieces > 0, pieces * piece_rows <= 1 << 56

fn Band.run(self) -> Size { @pieces * @piece_rows }

// Each piece is a square, or else fits in the buffer.
fn Band.suits(self, buffer: Size) -> Bool {
  @piece_rows == @short or @piece_rows <= buffer / @short
}

// Chooses among the larger bands that fit, for the one that leaves the fewest rows over.
fn choose_band(short: Size, long: Size, buffer: Size) -> Band {
  require 0 < short <= long
  claim result.short == short, result.run() <= long, result.suits(buffer)
  claim never panics

  buffered_rows = buffer / short / block * block
  piece_rows = max(short, min(buffered_rows, long))
  most = max(min(long, min(max_run, max_band / short)) / piece_rows, 1)
  var pieces: Size = most
  prove most * piece_rows <= long
  for fewer in reverse most / 2 + 1..most {
    invariant 0 < pieces <= most

    proof {
      grid.product_grows(fewer, most, piece_rows)
      grid.product_grows(pieces, most, piece_rows)
    }

    if long % (fewer * piece_rows) < long % (pieces * piece_rows) { pieces = fewer }
  }

  proof grid.product_grows(pieces, most, piece_rows)
  Band { short, piece_rows, pieces }
}

pub fn transpose<T: Plain>(
  edit items: [T],
  rows: Size,
  columns: Size,
  edit buffer: [T],
  edit marks: [u64],
) {
  require items.size == rows * columns, rows > 0, columns > 0
  decreases 3 * halvings(items.size)
  claim is_transposed(items, old items, rows, columns)
  claim never panics except ["deep recursion"]
  claim terminates

  short = min(rows, columns)
  long = max(rows, columns)
  band = choose_band(short, long, buffer.size)
  run = band.run()
  bands = long / run
  row = Row { body: bands * run, margin: long % run }
  proof {
    cuts.leaves_little(long, run, short)
    bands_fit(row, run, short, bands, bands)
  }

  // This is what keeps the recursion in margins.stet shallow.
  prove row.margin <= row.body

  size = run * short
  total = bands * size
  if rows >= columns {
    // allow(deep-input): `decreases` is the limit.
    cuts.transpose_leftover(edit items[total..], row.margin, short, edit buffer, edit marks)
    spec gathered = items
    spread_bands(edit items, band, bands, row, edit buffer, edit marks)
    spec spread = items
    run_matrices.transpose(edit items, bands, short, run, row.margin, :apply, edit marks)
    proof matrix_is_transposed(items, spread, gathered, old items, row, run, short, bands)
  } else {
    run_matrices.transpose(edit items, bands, short, run, row.margin, :undo, edit marks)
    spec spread = items
    gather_bands(edit items, band, bands, row, edit buffer, edit marks)
    spec gathered = items
    cuts.transpose_leftover(edit items[total..], short, row.margin, edit buffer, edit marks)
    proof {
      grid.undoes(items[total..], gathered[total..], short, row.margin)
      matrix_is_transposed(old items, spread, gathered, items, row, run, short, bands)
    }
  }
}

// Phases 1 and 2, for a tall matrix.
inline fn spread_bands<T: Plain>(
  edit items: [T],
  band: Band,
  bands: Size,
  row: Row,
  edit buffer: [T],
  edit marks: [u64],
) {
  spec run = band.run()

  require row.body == bands * band.run(), items.size == band.short * (row.body + row.margin)
  require band.suits(buffer.size)
  claim are_stages(items, old items, row, run, band.short, 0, bands * (run * band.short))

  proof same_stage(items, row, run, band.short, bands)

  size = band.run() * band.short
  for k in reverse 0..bands {
    invariant are_stages(items, old items, row, run, band.short, k * size, bands * size)

    proof bands_fit(row, run, band.short, bands, k)

    spec earlier = items
    transpose_band(edit items, k * size, band, :apply, edit buffer, edit marks)
    spec middle = items
    margins.spread(edit items, row, k * size, k * size + size, edit buffer)
    proof next_stage(items, middle, earlier, row, run, band.short, k)
  }
}

// Undoes `spread_bands`, for a wide matrix.
inline fn gather_bands<T: Plain>(
  edit items: [T],
  band: Band,
  bands: Size,
  row: Row,
  edit buffer: [T],
  edit marks: [u64],
) {
  spec run = band.run()

  require row.body == bands * band.run(), items.size == band.short * (row.body + row.margin)
  require band.suits(buffer.size)
  claim are_stages(old items, items, row, run, band.short, 0, bands * (run * band.short))

  proof same_stage(items, row, run, band.short, 0)

  size = band.run() * band.short
  for k in 0..bands {
    spec later = items
    margins.gather(edit items, row, k * size, k * size + size, edit buffer)
    spec middle = items
    transpose_band(edit items, k * size, band, :undo, edit buffer, edit marks)
    proof next_stage(later, middle, items, row, run, band.short, k)
  }
}

// Transposes a band of a tall matrix, or undoes that, and fetches the band whose turn is next.
fn transpose_band<T: Plain>(
  edit items: [T],
  start: Size,
  band: Band,
  direction: Direction,
  edit buffer: [T],
  edit marks: [u64],
) {
  spec end = start + band.run() * band.short

  require start + band.run() * band.short <= items.size, band.suits(buffer.size)
  claim match direction {
    :apply => is_transposed(items[start..end], (old items)[start..end], band.run(), band.short)
    :undo => is_transposed((old items)[start..end], items[start..end], band.run(), band.short)
  }

  claim every p in 0..items.size { start <= p < end or identical(items[p], (old items)[p]) }
  claim never panics
  claim terminates

  Band { short, piece_rows, pieces } = band
  size = band.run() * short

  edit own = items[start..][..size]
  spec before = own
  match direction {
    :apply => {
      transpose_pieces(edit own, piece_rows, short, -size, edit buffer)
      spec middle = own
      run_matrices.transpose(edit own, pieces, short, piece_rows, 0, :apply, edit marks)
      proof band_is_transposed(own, middle, before, short, piece_rows, pieces)
    }
    :undo => {
      run_matrices.transpose(edit own, pieces, short, piece_rows, 0, :undo, edit marks)
      spec middle = own
      transpose_pieces(edit own, short, piece_rows, size, edit buffer)
      proof {
        grid.undoes_each(own, middle, short, piece_rows, pieces)
        band_is_transposed(before, middle, own, short, piece_rows, pieces)
      }
    }
  }
}

fn transpose_pieces<T: Plain>(
  edit band: [T],
  rows: Size,
  columns: Size,
  ahead: Offset,
  edit buffer: [T],
) {
  require rows > 0, columns > 0, rows * columns <= band.size, band.size % (rows * columns) == 0
  require rows == columns or rows * columns <= buffer.size
  claim grid.each_is_transposed(band, old band, rows, columns, band.size)
  claim never panics

  if rows != columns {
    return buffered.transpose_each(edit band, rows, columns, ahead, edit buffer)
  }

  // A square that's too large to share the cache with the next one fetches its own tiles.
  size = rows * columns
  for start in 0..band.size by size {
    invariant start % size == 0, grid.each_is_transposed(band, old band, rows, columns, start)

    spec earlier = band
    tiles.transpose(
      edit band[start..][..size],
      rows,
      rows,
      if size <= max_band { ahead } else { none },
    )
    proof {
      tiles.whole_square(band[start..start + size], earlier[start..start + size], rows)
      grid.one_more_transposed(band, earlier, old band, rows, columns, start)
    }
  }
}
