// Transposes a square by swapping each tile above the diagonal with its mirror image below it.

// A block is read whole into registers before it's written. So each cache line is visited once,
// even where the rows are a power of two apart and compete for the same few places in the cache.
const block = 8

// Blocks are visited a tile at a time, so that walking down a column stays within a few pages.
const tile = 64

type Block<T: Plain> = [[T; block]; block]

// The square's rows start `stride` items apart, so it may be part of a wider matrix.
pub simd fn transpose<T: Plain>(edit items: [T], side: Size, stride: Size) {
  require side <= stride, items.size >= (side - 1) * stride + side

  whole = side / block * block
  for top in 0..whole by tile {
    for left in top..whole by tile {
      for row in top..min(top + tile, whole) by block {
        for column in max(left, row)..min(left + tile, whole) by block {
          // Fetch the same part of the next tile and of its mirror, in the order of their rows.
          for k in 0..block {
            items.prefetch((row + k) * stride + column + tile)
            items.prefetch((left + tile + row - top + k) * stride + top + column - left)
          }

          swap_blocks(edit items, row * stride + column, column * stride + row, stride)
        }
      }
    }
  }

  // The last few columns don't fill a block.
  for row in 0..side {
    for column in max(whole, row + 1)..side {
      items.swap(row * stride + column, column * stride + row)
    }
  }
}

// Writes the transpose of a matrix that's small enough to stay in the cache.
pub simd fn copy_transposed<T: Plain>(from: [T], rows: Size, columns: Size, edit to: [T]) {
  require from.size == rows * columns, to.size == from.size

  whole_rows = rows / block * block
  whole_columns = columns / block * block
  for c in 0..whole_columns by block {
    for r in 0..whole_rows by block {
      write_transposed(edit to, c * rows + r, rows, read_block(from, r * columns + c, columns))
    }
  }

  for r in whole_rows..rows {
    for c in 0..whole_columns { to[c * rows + r] = from[r * columns + c] }
  }

  for c in whole_columns..columns {
    for r in 0..rows { to[c * rows + r] = from[r * columns + c] }
  }
}

// A block on the diagonal is its own mirror image, so the two may be the same.
inline fn swap_blocks<T: Plain>(edit items: [T], above: Size, below: Size, stride: Size) {
  upper = read_block(items, above, stride)
  lower = read_block(items, below, stride)
  write_transposed(edit items, below, stride, upper)
  write_transposed(edit items, above, stride, lower)
}

inline fn read_block<T: Plain>(items: [T], at: Size, stride: Size) -> Block<T> {
  var rows = [[items[at]; block]; block]
  for r in 0..block { rows[r].copy_from(items[at + r * stride..][..block]) }
  rows
}

inline fn write_transposed<T: Plain>(edit items: [T], at: Size, stride: Size, rows: Block<T>) {
  for r in 0..block {
    edit row = items[at + r * stride..][..block]
    for c in 0..block { row[c] = rows[c][r] }
  }
}
