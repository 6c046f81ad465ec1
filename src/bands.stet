// Cuts a matrix into bands that span its short side, so that cycles move long runs.
//
// For a tall matrix:
// 1. Each band of `run` rows is transposed by itself, which turns each of its columns into a run.
// 2. Any rows that didn't fill a band are transposed too, and spread out to where the answer's rows
//    end. That's done a band at a time, while the band is still in the cache.
// 3. The runs are moved along cycles, as the items of a smaller matrix.
// A wide matrix takes the same steps backward.
//
// A band is made of pieces, each of which is a square, or else fits in the buffer. Once those are
// transposed, their short runs are moved along cycles within the band.
import ./blocks { block }
import ./cuts
import ./cycles
import ./margins
import ./permutation { Direction }
import ./tiles

// Longer runs gain nothing.
const max_run = 2048

// A band of this size stays in the cache, along with the next one.
const max_band = 64 * 1024

// A band is `pieces` times `piece_rows` rows of a tall matrix, or as many columns of a wide one.
data Band { short: Size, piece_rows: Size, pieces: Size }

fn Band.run(self) -> Size { @pieces * @piece_rows }

// Chooses among the larger bands that fit, for the one that leaves the fewest rows over.
fn choose_band(short: Size, long: Size, buffer: Size) -> Band {
  buffered_rows = buffer / short / block * block
  piece_rows = max(short, min(buffered_rows, long))
  most = max(min(long, min(max_run, max_band / short)) / piece_rows, 1)
  var pieces: Size = most
  for fewer in reverse most / 2 + 1..most {
    if long % (fewer * piece_rows) < long % (pieces * piece_rows) { pieces = fewer }
  }

  Band { short, piece_rows, pieces }
}

pub fn transpose<T: Plain>(
  edit items: [T],
  rows: Size,
  columns: Size,
  edit buffer: [T],
  edit marks: [u64],
) {
  short = min(rows, columns)
  long = max(rows, columns)
  band = choose_band(short, long, buffer.size)
  run = band.run()
  bands = long / run
  size = run * short
  row = margins.Row { body: bands * run, margin: long % run }
  if rows >= columns {
    // allow(may-not-terminate): what a cut leaves over is less than half of the matrix.
    cuts.transpose_with(edit items[bands * size..], row.margin, short, edit buffer, edit marks)
    for k in reverse 0..bands {
      transpose_band(edit items, k * size, band, :apply, edit buffer, edit marks)
      margins.spread(edit items, row, k * size, (k + 1) * size, edit buffer)
    }

    cycles.transpose(edit items, bands, short, run, row.margin, :apply, edit marks)
  } else {
    cycles.transpose(edit items, bands, short, run, row.margin, :undo, edit marks)
    for k in 0..bands {
      margins.gather(edit items, row, k * size, (k + 1) * size, edit buffer)
      transpose_band(edit items, k * size, band, :undo, edit buffer, edit marks)
    }

    cuts.transpose_with(edit items[bands * size..], short, row.margin, edit buffer, edit marks)
  }
}

// Transposes a band of a tall matrix, or undoes that, and fetches the band whose turn is next.
fn transpose_band<T: Plain>(
  edit items: [T],
  start: Size,
  band: Band,
  direction: Direction,
  edit buffer: [T],
  edit marks: [u64],
) {
  Band { short, piece_rows, pieces } = band
  size = band.run() * short
  edit own = items[start..][..size]
  match direction {
    :apply => {
      transpose_pieces(edit own, piece_rows, short, -size, edit buffer)
      cycles.transpose(edit own, pieces, short, piece_rows, 0, :apply, edit marks)
    }
    :undo => {
      cycles.transpose(edit own, pieces, short, piece_rows, 0, :undo, edit marks)
      transpose_pieces(edit own, short, piece_rows, size, edit buffer)
    }
  }
}

fn transpose_pieces<T: Plain>(
  edit band: [T],
  rows: Size,
  columns: Size,
  ahead: Int,
  edit buffer: [T],
) {
  if rows != columns {
    return tiles.transpose_each(edit band, rows, columns, ahead, edit buffer)
  }

  // A square that's too large to share the cache with the next one fetches its own tiles.
  size = rows * columns
  for k in 0..band.size / size {
    tiles.transpose(
      edit band.chunk(k, size),
      rows,
      rows,
      if size <= max_band { ahead } else { none },
    )
  }
}
