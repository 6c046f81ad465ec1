// Cuts a matrix into bands, so that cycles move runs of neighboring items and not single ones.
//
// A single item costs a whole cache miss, but the items of a run share one. For a tall matrix:
// 1. Each band of `run` rows is transposed by itself, which turns each of its columns into a run.
// 2. Any rows that didn't fill a band are transposed too, and spread out to where the answer's rows
//    end. That's done a band at a time, while the band is still in the cache.
// 3. The runs are moved along cycles, as the items of a smaller matrix.
// A wide matrix takes the same steps backward.
//
// A band is made of pieces, each of which is a square, or else fits in the buffer. Once those are
// transposed, their short runs are moved along cycles within the band.
import ./cycles
import ./margins
import ./permutation { Direction }
import ./tiles

// Longer runs gain nothing.
const max_run = 2048

// A band of this size stays in the cache, along with the next one.
const max_band = 64 * 1024

// The buffer that's used when the scratch is smaller.
const stack_items = 512

// How much of the spare scratch to ask for: room for a piece of up to 256 rows, unless the sides
// have a common factor that's larger.
pub fn useful_scratch(rows: Size, columns: Size, spare: Size) -> Size {
  require rows > 0, columns > 0

  short = min(rows, columns)
  piece_rows = min(spare / short, 256)
  common = rows.gcd(columns)
  if piece_rows > (if common >= 4 { common } else { 1 }) { piece_rows * short } else { 0 }
}

pub fn transpose<T: Plain>(edit items: [T], rows: Size, columns: Size, edit scratch: [T]) {
  require items.size == rows * columns, rows > 0, columns > 0

  var stack = [items[0]; stack_items], marks = [u64(0); permutation.mark_words]
  edit buffer = if scratch.size > stack_items { scratch } else { stack[..] }
  transpose_with(edit items, rows, columns, edit buffer, edit marks)
}

// A band is `pieces` times `piece_rows` rows of a tall matrix, or as many columns of a wide one.
data Band { short: Size, piece_rows: Size, pieces: Size }

fn Band.run(self) -> Size { @pieces * @piece_rows }

// Chooses among the larger bands that fit, for the one that leaves the fewest rows over.
fn choose_band(short: Size, long: Size, buffer: Size) -> Band {
  buffered_rows = buffer / short / tiles.block * tiles.block
  piece_rows = max(short, buffered_rows)
  most = max(min(long, min(max_run, max_band / short)) / piece_rows, 1)
  var pieces: Size = most
  for fewer in reverse most / 2 + 1..most {
    if long % (fewer * piece_rows) < long % (pieces * piece_rows) { pieces = fewer }
  }

  Band { short, piece_rows, pieces }
}

fn transpose_with<T: Plain>(
  edit items: [T],
  rows: Size,
  columns: Size,
  edit buffer: [T],
  edit marks: [u64],
) {
  short = min(rows, columns)
  long = max(rows, columns)
  if short <= 1 { return }
  if items.size <= buffer.size {
    return tiles.transpose_each(edit items, rows, columns, 0, edit buffer)
  }

  band = choose_band(short, long, buffer.size)
  run = band.run()
  bands = long / run
  size = run * short
  row = margins.Row { body: bands * run, margin: long % run }
  if rows >= columns {
    transpose_with(edit items[bands * size..], row.margin, short, edit buffer, edit marks)
    for k in reverse 0..bands {
      transpose_band(edit items, k * size, band, :apply, edit buffer, edit marks)
      margins.spread(edit items, row, k * size, (k + 1) * size, edit buffer)
    }

    cycles.transpose(edit items, bands, short, run, row.margin, :apply, edit marks)
  } else {
    cycles.transpose(edit items, bands, short, run, row.margin, :undo, edit marks)
    for k in 0..bands {
      margins.gather(edit items, row, k * size, (k + 1) * size, edit buffer)
      transpose_band(edit items, k * size, band, :undo, edit buffer, edit marks)
    }

    transpose_with(edit items[bands * size..], short, row.margin, edit buffer, edit marks)
  }
}

// Transposes a band of a tall matrix, or undoes that, and fetches the band whose turn is next.
fn transpose_band<T: Plain>(
  edit items: [T],
  start: Size,
  band: Band,
  direction: Direction,
  edit buffer: [T],
  edit marks: [u64],
) {
  Band { short, piece_rows, pieces } = band
  size = band.run() * short
  edit own = items[start..][..size]
  match direction {
    :apply => {
      transpose_pieces(edit own, piece_rows, short, -size, edit buffer)
      cycles.transpose(edit own, pieces, short, piece_rows, 0, :apply, edit marks)
    }
    :undo => {
      cycles.transpose(edit own, pieces, short, piece_rows, 0, :undo, edit marks)
      transpose_pieces(edit own, short, piece_rows, size, edit buffer)
    }
  }
}

fn transpose_pieces<T: Plain>(
  edit band: [T],
  rows: Size,
  columns: Size,
  ahead: Int,
  edit buffer: [T],
) {
  if rows != columns {
    return tiles.transpose_each(edit band, rows, columns, ahead, edit buffer)
  }

  // A square that's too large to share the cache with the next one fetches its own tiles.
  size = rows * columns
  for k in 0..band.size / size {
    tiles.transpose(
      edit band.chunk(k, size),
      rows,
      rows,
      if size <= max_band { ahead } else { none },
    )
  }
}
