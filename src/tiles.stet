// Transposes a square by swapping each tile above the diagonal with its mirror image below it.
import cpu/simd512
import ./fetch

// A block is read whole into registers before it's written. So each cache line is visited once,
// even where the rows are a power of two apart and compete for the same few places in the cache.
const block = 8

// A tile is tall, so that the rows of its mirror image are long enough to be fetched quickly.
const tile_rows = 128
const tile_columns = 64

type Block<T: Plain> = [[T; block]; block]

// The square's rows start `stride` items apart, so it may be part of a wider matrix.
pub simd fn transpose<T: Plain>(edit items: [T], side: Size, stride: Size) {
  require side <= stride, items.size >= (side - 1) * stride + side

  simd512.enable()
  whole = side / block * block
  if whole > 0 { transpose_tiles(edit items, whole, stride) }

  // The last few columns don't fill a block.
  for row in 0..side {
    for column in max(whole, row + 1)..side {
      items.swap(row * stride + column, column * stride + row)
    }
  }
}

inline fn transpose_tiles<T: Plain>(edit items: [T], side: Size, stride: Size) {
  var upper = [[items[0]; block]; block], lower = [[items[0]; block]; block]
  for top in 0..side by tile_rows {
    bottom = min(top + tile_rows, side)
    for left in top..side by tile_columns {
      right = min(left + tile_columns, side)
      (next_top, next_left) = if right < side { (top, right) } else { (bottom, bottom) }
      for row in top..bottom by block {
        // Fetch a part of the next tile and of its mirror, each in the order of its rows.
        done = (row - top) / block * tile_columns
        above = (next_top + row - top) * stride + next_left - left
        below = (next_left + done / tile_rows * block) * stride + next_top + done % tile_rows - left
        for column in max(left, row)..right by block {
          for k in 0..block {
            fetch.run<T, block>(items, above + k * stride + column)
            fetch.run<T, block>(items, below + k * stride + column)
          }

          // A block on the diagonal is its own mirror image, so both are read first.
          read_block(items, row * stride + column, stride, edit upper)
          read_block(items, column * stride + row, stride, edit lower)
          write_transposed(edit items, column * stride + row, stride, upper)
          write_transposed(edit items, row * stride + column, stride, lower)
        }
      }
    }
  }
}

// Writes the transpose of a matrix that's small enough to stay in the cache.
pub simd fn copy_transposed<T: Plain>(from: [T], rows: Size, columns: Size, edit to: [T]) {
  require from.size == rows * columns, to.size == from.size, from.size > 0

  simd512.enable()
  whole_rows = rows / block * block
  whole_columns = columns / block * block
  var held = [[from[0]; block]; block]
  for c in 0..whole_columns by block {
    for r in 0..whole_rows by block {
      read_block(from, r * columns + c, columns, edit held)
      write_transposed(edit to, c * rows + r, rows, held)
    }
  }

  for r in whole_rows..rows {
    for c in 0..whole_columns { to[c * rows + r] = from[r * columns + c] }
  }

  for c in whole_columns..columns {
    for r in 0..rows { to[c * rows + r] = from[r * columns + c] }
  }
}

inline fn read_block<T: Plain>(items: [T], at: Size, stride: Size, edit rows: Block<T>) {
  for r in 0..block { rows[r].copy_from(items[at + r * stride..][..block]) }
}

inline fn write_transposed<T: Plain>(edit items: [T], at: Size, stride: Size, rows: Block<T>) {
  for r in 0..block {
    edit row = items[at + r * stride..][..block]
    for c in 0..block { row[c] = rows[c][r] }
  }
}
