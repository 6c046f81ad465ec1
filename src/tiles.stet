// Transposes a square by swapping each tile above the diagonal with its mirror image below it.
part proofs/tiles

import cpu/simd512
import ./blocks { Block, block }
import ./fetch { Offset }
import ./grid { cell, column_of, is_transposed, moved, origin_of, row_of }

// A tile is tall, so that the rows of its mirror image are long enough to be fetched quickly, and
// few enough to stay in the cache even if they're a power of two apart.
const tile_rows = 512
const tile_columns = 32

// A smaller matrix is copied item by item. Blocks would gain little for narrow items, and wide ones
// would pay to fill a block, and to pass through it.
const min_blocked_items = 256

// The item at row r and column c has traded places with the one at row c and column r, wherever
// `done` says so of the lesser number and the greater. No other item has moved.
pub spec fn has_traded<T: Exact>(
  after: [T],
  before: [T],
  stride: Int,
  done: fn(Int, Int) -> Bool,
) -> Bool {
  after.size == before.size and every p in 0..after.size {
    (r, c) = (row_of(p, stride), column_of(p, stride))
    moved(after, p, before, if done(min(r, c), max(r, c)) { cell(c, r, stride) } else { p })
  }
}

// The square's rows start `stride` items apart, so it may be part of a wider matrix. It fetches
// its own tiles, unless it's told to fetch the square that's `ahead` items from it.
pub simd fn transpose<T: Plain>(edit items: [T], side: Size, stride: Size, ahead: Offset? = none) {
  require side <= stride, items.size >= (side - 1) * stride + side
  claim if stride > 0 { has_traded(items, old items, stride, (_, far) => far < side) }
  claim never panics

  simd512.enable()
  whole = side / block * block
  if whole > 0 { transpose_tiles(edit items, whole, stride, ahead) }

  // The last few columns don't fill a block.
  for row in 0..side {
    for column in max(whole, row + 1)..side {
      invariant has_traded(items, old items, stride, (near, far) => {
        far < whole or (near < row and far < side) or (near == row and far < min(column, side))
      })

      proof {
        in_square(row, column, items.size, side, stride)
        in_square(column, row, items.size, side, stride)
      }

      items.swap(row * stride + column, column * stride + row)
    }
  }
}

inline fn transpose_tiles<T: Plain>(edit items: [T], side: Size, stride: Size, ahead: Offset?) {
  require 0 < side <= stride, side % block == 0, items.size >= (side - 1) * stride + side
  claim has_traded(items, old items, stride, (_, far) => far < side)

  var upper = blocks.blank(items[0]), lower = blocks.blank(items[0])
  for top in 0..side by tile_rows {
    invariant top % block == 0
    invariant has_traded(items, old items, stride, (near, far) => near < top and far < side)

    bottom = min(top + tile_rows, side)
    for left in top..side by tile_columns {
      invariant left % block == 0
      invariant has_traded(items, old items, stride, (near, far) => {
        far < side and (near < top or (near < bottom and far < left))
      })

      right = min(left + tile_columns, side)
      (next_top, next_left) = if right < side { (top, right) } else { (bottom, bottom) }
      for row in top..bottom by block {
        invariant row % block == 0
        invariant has_traded(items, old items, stride, (near, far) => {
          far < side
            and (near < top or (near < bottom and far < left) or (near < row and far < right))
        })

        (above, below, step) = if ahead is some(distance) {
          (row * stride + distance, row + distance, Int(stride))
        } else {
          // Fetch a part of the next tile and of its mirror, each in the order of its rows.
          done = (row - top) / block * tile_columns
          mirror_row = next_left + done / tile_rows * block
          (
            (next_top + row - top) * stride + next_left - left,
            mirror_row * stride + next_top + done % tile_rows - left,
            1,
          )
        }

        for column in max(left, row)..right by block {
          invariant column % block == 0
          invariant has_traded(items, old items, stride, (near, far) => {
            far < side
              and (near < top
                or (near < bottom and far < left)
                or (near < row and far < right)
                or (near < row + block and far < min(column, right)))
          })

          for k in 0..block {
            fetch.run<T, block>(items, above + k * stride + column)
            fetch.run<T, block>(items, below + k * stride + column * step)
          }

          swap_blocks(edit items, side, stride, row, column, edit upper, edit lower)
        }
      }
    }
  }
}

inline fn swap_blocks<T: Plain>(
  edit items: [T],
  side: Size,
  stride: Size,
  row: Int,
  column: Int,
  edit upper: Block<T>,
  edit lower: Block<T>,
) {
  require side <= stride, items.size >= (side - 1) * stride + side
  require 0 <= row, column == row or column >= row + block, column + block <= side
  claim has_traded(items, old items, stride, (near, far) => {
    row <= near < row + block and column <= far < column + block
  })

  proof {
    block_in_square(row, column, items.size, side, stride)
    block_in_square(column, row, items.size, side, stride)
  }

  // A block on the diagonal is its own mirror image, so both are read first.
  blocks.read(items, k => (row + k) * stride + column, edit upper)
  blocks.read(items, k => (column + k) * stride + row, edit lower)
  blocks.write_transposed(edit items, k => (column + k) * stride + row, upper)
  spec halfway = items
  blocks.write_transposed(edit items, k => (row + k) * stride + column, lower)
  prove blocks.are_apart(k => (row + k) * stride + column),
    blocks.are_apart(k => (column + k) * stride + row)
  prove every p in 0..items.size {
    (r, c) = (row_of(p, stride), column_of(p, stride))
    is_in = row <= min(r, c) < row + block and column <= max(r, c) < column + block
    moved(items, p, old items, if is_in { cell(c, r, stride) } else { p })
  } by {
    in_block(p, row, column, stride)
    in_block(p, column, row, stride)
    block_copied(halfway, upper, old items, stride, stride, column, row, p)
    block_copied(items, lower, old items, stride, stride, row, column, p)
  }
}

// Transposes each of the small matrices that lie one after another in `items`, through the buffer.
// Meanwhile it fetches as many items that are `ahead` items further on.
pub simd fn transpose_each<T: Plain>(
  edit items: [T],
  rows: Size,
  columns: Size,
  ahead: Offset,
  edit buffer: [T],
) {
  require rows > 0, columns > 0, buffer.size >= rows * columns, items.size % (rows * columns) == 0
  claim grid.each_is_transposed(items, old items, rows, columns, items.size)
  claim never panics

  simd512.enable()
  size = rows * columns
  edit saved = buffer[..size]
  for start in 0..items.size by size {
    invariant start % size == 0, grid.each_is_transposed(items, old items, rows, columns, start)

    spec earlier = items
    for at in start..start + size by fetch.chunk { fetch.run<T, fetch.chunk>(items, at + ahead) }
    transpose_through(edit items[start..][..size], rows, columns, edit saved)
    proof grid.one_more_transposed(items, earlier, old items, rows, columns, start)
  }
}

inline fn transpose_through<T: Plain>(
  edit matrix: [T],
  rows: Size,
  columns: Size,
  edit saved: [T],
) {
  require matrix.size == rows * columns, saved.size == matrix.size, rows > 0, columns > 0
  claim is_transposed(matrix, old matrix, rows, columns)

  saved.copy_from(matrix)
  match (rows, columns) {
    (2, _) => interleave<T, 2>(saved, edit matrix)
    (3, _) => interleave<T, 3>(saved, edit matrix)
    (4, _) => interleave<T, 4>(saved, edit matrix)
    (_, 2) => separate<T, 2>(saved, edit matrix)
    (_, 3) => separate<T, 3>(saved, edit matrix)
    (_, 4) => separate<T, 4>(saved, edit matrix)
    else => copy_transposed(saved, rows, columns, edit matrix)
  }
}

// A side that's too short for blocks can still be vectorized, if the compiler knows it.
inline fn interleave<T: Plain, rows>(from: [T], edit to: [T]) {
  require to.size == from.size, from.size % rows == 0
  claim is_transposed(to, from, rows, from.size / rows)

  columns = from.size / rows
  for c in 0..columns {
    for r in 0..rows { to[c * rows + r] = from[r * columns + c] }
  }
}

inline fn separate<T: Plain, columns>(from: [T], edit to: [T]) {
  require to.size == from.size, from.size % columns == 0
  claim is_transposed(to, from, from.size / columns, columns)

  rows = from.size / columns
  for r in 0..rows {
    for c in 0..columns {
      invariant is_filled(to, from, rows, columns, (y, x) => y < r or (y == r and x < c))

      to[c * rows + r] = from[r * columns + c]
    }
  }
}

inline fn copy_transposed<T: Plain>(from: [T], rows: Size, columns: Size, edit to: [T]) {
  require from.size == rows * columns, to.size == from.size, rows > 0, columns > 0
  claim is_transposed(to, from, rows, columns)

  whole_rows = if from.size < min_blocked_items { 0 } else { rows / block * block }
  whole_columns = columns / block * block
  if min(whole_rows, whole_columns) > 0 { copy_blocks(from, rows, columns, edit to) }
  for r in whole_rows..rows {
    for c in 0..whole_columns {
      invariant is_filled(
        to,
        from,
        rows,
        columns,
        (y, x) => (y < r and x < whole_columns) or (y == r and x < c),
      )

      to[c * rows + r] = from[r * columns + c]
    }
  }

  for c in whole_columns..columns {
    invariant is_filled(to, from, rows, columns, (_, x) => x < c)

    for r in 0..rows {
      invariant is_filled(to, from, rows, columns, (y, x) => x < c or (x == c and y < r))

      proof in_both(r, c, rows, columns)
      to[c * rows + r] = from[r * columns + c]
    }
  }
}

inline fn copy_blocks<T: Plain>(from: [T], rows: Size, columns: Size, edit to: [T]) {
  require from.size == rows * columns, to.size == from.size, rows > 0, columns > 0
  claim is_filled(
    to,
    from,
    rows,
    columns,
    (y, x) => y < rows / block * block and x < columns / block * block,
  )

  whole_rows = rows / block * block
  var held = blocks.blank(from[0])
  for c in 0..columns / block * block by block {
    invariant c % block == 0, is_filled(to, from, rows, columns, (y, x) => y < whole_rows and x < c)

    for r in 0..whole_rows by block {
      invariant r % block == 0
      invariant is_filled(
        to,
        from,
        rows,
        columns,
        (y, x) => (y < whole_rows and x < c) or (y < r and x < c + block),
      )

      proof {
        block_in_matrix(r, c, rows, columns)
        block_in_matrix(c, r, columns, rows)
      }

      spec earlier = to
      blocks.read(from, k => (r + k) * columns + c, edit held)
      blocks.write_transposed(edit to, k => (c + k) * rows + r, held)
      prove blocks.are_apart(k => (c + k) * rows + r)
      prove every p in 0..to.size {
        if c <= row_of(p, rows) < c + block and r <= column_of(p, rows) < r + block {
          moved(to, p, from, origin_of(p, rows, columns))
        } else {
          identical(to[p], earlier[p])
        }
      } by {
        in_block(p, c, r, rows)
        block_copied(to, held, from, rows, columns, c, r, p)
      }
    }
  }
}
