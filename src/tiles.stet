// Transposes a square by swapping each tile above the diagonal with its mirror image below it.
import cpu/simd512
import ./blocks { block }
import ./fetch

// A tile is tall, so that the rows of its mirror image are long enough to be fetched quickly, and
// few enough to stay in the cache even if they're a power of two apart.
const tile_rows = 512
const tile_columns = 32

// The square's rows start `stride` items apart, so it may be part of a wider matrix. It fetches
// its own tiles, unless it's told to fetch the square that's `ahead` items from it.
pub simd fn transpose<T: Plain>(edit items: [T], side: Size, stride: Size, ahead: Int? = none) {
  require side <= stride, items.size >= (side - 1) * stride + side

  simd512.enable()
  whole = side / block * block
  if whole > 0 { transpose_tiles(edit items, whole, stride, ahead) }

  // The last few columns don't fill a block.
  for row in 0..side {
    for column in max(whole, row + 1)..side {
      items.swap(row * stride + column, column * stride + row)
    }
  }
}

inline fn transpose_tiles<T: Plain>(edit items: [T], side: Size, stride: Size, ahead: Int?) {
  var upper = blocks.blank(items[0]), lower = blocks.blank(items[0])
  for top in 0..side by tile_rows {
    bottom = min(top + tile_rows, side)
    for left in top..side by tile_columns {
      right = min(left + tile_columns, side)
      (next_top, next_left) = if right < side { (top, right) } else { (bottom, bottom) }
      for row in top..bottom by block {
        (above, below, step) = if ahead is some(distance) {
          (row * stride + distance, row + distance, Int(stride))
        } else {
          // Fetch a part of the next tile and of its mirror, each in the order of its rows.
          done = (row - top) / block * tile_columns
          mirror_row = next_left + done / tile_rows * block
          (
            (next_top + row - top) * stride + next_left - left,
            mirror_row * stride + next_top + done % tile_rows - left,
            1,
          )
        }

        for column in max(left, row)..right by block {
          for k in 0..block {
            fetch.run<T, block>(items, above + k * stride + column)
            fetch.run<T, block>(items, below + k * stride + column * step)
          }

          // A block on the diagonal is its own mirror image, so both are read first.
          blocks.read(items, k => (row + k) * stride + column, edit upper)
          blocks.read(items, k => (column + k) * stride + row, edit lower)
          blocks.write_transposed(edit items, k => (column + k) * stride + row, upper)
          blocks.write_transposed(edit items, k => (row + k) * stride + column, lower)
        }
      }
    }
  }
}

// Transposes each of the small matrices that lie one after another in `items`, through the buffer.
// Meanwhile it fetches as many items that are `ahead` items further on.
pub simd fn transpose_each<T: Plain>(
  edit items: [T],
  rows: Size,
  columns: Size,
  ahead: Int,
  edit buffer: [T],
) {
  require rows > 0, columns > 0, buffer.size >= rows * columns

  simd512.enable()
  size = rows * columns
  edit saved = buffer[..size]
  for start in 0..items.size by size {
    for at in start..start + size by fetch.chunk { fetch.run<T, fetch.chunk>(items, at + ahead) }
    edit matrix = items[start..][..size]
    saved.copy_from(matrix)
    match (rows, columns) {
      (2, _) => interleave<T, 2>(saved, edit matrix)
      (3, _) => interleave<T, 3>(saved, edit matrix)
      (4, _) => interleave<T, 4>(saved, edit matrix)
      (_, 2) => separate<T, 2>(saved, edit matrix)
      (_, 3) => separate<T, 3>(saved, edit matrix)
      (_, 4) => separate<T, 4>(saved, edit matrix)
      else => copy_transposed(saved, rows, columns, edit matrix)
    }
  }
}

// A side that's too short for blocks can still be vectorized, if the compiler knows it.
inline fn interleave<T: Plain, rows>(from: [T], edit to: [T]) {
  columns = from.size / rows
  for c in 0..columns {
    for r in 0..rows { to[c * rows + r] = from[r * columns + c] }
  }
}

inline fn separate<T: Plain, columns>(from: [T], edit to: [T]) {
  rows = from.size / columns
  for r in 0..rows {
    for c in 0..columns { to[c * rows + r] = from[r * columns + c] }
  }
}

inline fn copy_transposed<T: Plain>(from: [T], rows: Size, columns: Size, edit to: [T]) {
  whole_rows = rows / block * block
  whole_columns = columns / block * block
  var held = blocks.blank(from[0])
  for c in 0..whole_columns by block {
    for r in 0..whole_rows by block {
      blocks.read(from, k => (r + k) * columns + c, edit held)
      blocks.write_transposed(edit to, k => (c + k) * rows + r, held)
    }
  }

  for r in whole_rows..rows {
    for c in 0..whole_columns { to[c * rows + r] = from[r * columns + c] }
  }

  for c in whole_columns..columns {
    for r in 0..rows { to[c * rows + r] = from[r * columns + c] }
  }
}
