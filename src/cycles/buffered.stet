// Transposes small matrices by copying them out to a buffer, and back in their new order.

part proofs/buffered

import cpu/simd512
import ../common/blocks { block }
import ../common/fetch { Offset }
import ../common/grid { cell, column_of, is_transposed, moved, origin_of, row_of }

// A smaller matrix is copied item by item. Blocks would gain little for narrow items, and wide ones
// would pay to fill a block, and to pass through it.
const min_blocked_items = 256

pub inline fn transpose<T: Plain>(edit items: [T], rows: Size, columns: Size, edit buffer: [T]) {
  require items.size == rows * columns, rows > 0, columns > 0, items.size <= buffer.size
  claim is_transposed(items, old items, rows, columns)
  claim never panics

  transpose_each(edit items, rows, columns, 0, edit buffer)
  proof single_matrix(rows, columns)
}

// Transposes each of the small matrices that lie one after another in `items`, through the buffer.
// Meanwhile it fetches as many items that are `ahead` items further on.
pub simd fn transpose_each<T: Plain>(
  edit items: [T],
  rows: Size,
  columns: Size,
  ahead: Offset,
  edit buffer: [T],
) {
  require rows > 0, columns > 0, buffer.size >= rows * columns, items.size % (rows * columns) == 0
  claim grid.each_is_transposed(items, old items, rows, columns, items.size)
  claim never panics

  simd512.enable()
  size = rows * columns
  edit saved = buffer[..size]
  for start in 0..items.size by size {
    invariant start % size == 0, grid.each_is_transposed(items, old items, rows, columns, start)

    spec earlier = items
    for at in start..start + size by fetch.chunk { fetch.run<T, fetch.chunk>(items, at + ahead) }
    transpose_through(edit items[start..][..size], rows, columns, edit saved)
    proof grid.one_more_transposed(items, earlier, old items, rows, columns, start)
  }
}

inline fn transpose_through<T: Plain>(
  edit matrix: [T],
  rows: Size,
  columns: Size,
  edit saved: [T],
) {
  require matrix.size == rows * columns, saved.size == matrix.size, rows > 0, columns > 0
  claim is_transposed(matrix, old matrix, rows, columns)

  saved.copy_from(matrix)
  match (rows, columns) {
    (2, _) => interleave<T, 2>(saved, edit matrix)
    (3, _) => interleave<T, 3>(saved, edit matrix)
    (4, _) => interleave<T, 4>(saved, edit matrix)
    (_, 2) => separate<T, 2>(saved, edit matrix)
    (_, 3) => separate<T, 3>(saved, edit matrix)
    (_, 4) => separate<T, 4>(saved, edit matrix)
    else => copy_transposed(saved, rows, columns, edit matrix)
  }
}

// A side that's too short for blocks can still be vectorized, if the compiler knows it.
inline fn interleave<T: Plain, rows>(from: [T], edit to: [T]) {
  require to.size == from.size, from.size % rows == 0
  claim is_transposed(to, from, rows, from.size / rows)

  columns = from.size / rows
  for c in 0..columns {
    for r in 0..rows { to[c * rows + r] = from[r * columns + c] }
  }
}

inline fn separate<T: Plain, columns>(from: [T], edit to: [T]) {
  require to.size == from.size, from.size % columns == 0
  claim is_transposed(to, from, from.size / columns, columns)

  rows = from.size / columns
  for r in 0..rows {
    for c in 0..columns {
      invariant is_filled(to, from, rows, columns, (y, x) => y < r or (y == r and x < c))

      to[c * rows + r] = from[r * columns + c]
    }
  }
}

inline fn copy_transposed<T: Plain>(from: [T], rows: Size, columns: Size, edit to: [T]) {
  require from.size == rows * columns, to.size == from.size, rows > 0, columns > 0
  claim is_transposed(to, from, rows, columns)

  uses_blocks = from.size >= min_blocked_items
  blocked_rows = if uses_blocks { rows / block * block } else { 0 }
  whole_columns = columns / block * block
  if uses_blocks and min(rows, columns) >= block { copy_blocks(from, rows, columns, edit to) }

  // The rest is copied item by item: the rows that are left, and then the last few columns.
  for r in blocked_rows..rows {
    for c in 0..whole_columns {
      invariant is_filled(
        to,
        from,
        rows,
        columns,
        (y, x) => (y < r and x < whole_columns) or (y == r and x < c),
      )

      to[c * rows + r] = from[r * columns + c]
    }
  }

  for c in whole_columns..columns {
    invariant is_filled(to, from, rows, columns, (_, x) => x < c)

    for r in 0..rows {
      invariant is_filled(to, from, rows, columns, (y, x) => x < c or (x == c and y < r))

      proof in_both(r, c, rows, columns)
      to[c * rows + r] = from[r * columns + c]
    }
  }
}

inline fn copy_blocks<T: Plain>(from: [T], rows: Size, columns: Size, edit to: [T]) {
  require from.size == rows * columns, to.size == from.size, rows > 0, columns > 0
  claim is_filled(
    to,
    from,
    rows,
    columns,
    (y, x) => y < rows / block * block and x < columns / block * block,
  )

  whole_rows = rows / block * block
  var held = blocks.blank(from[0])
  for c in 0..columns / block * block by block {
    invariant c % block == 0, is_filled(to, from, rows, columns, (y, x) => y < whole_rows and x < c)

    for r in 0..whole_rows by block {
      invariant r % block == 0
      invariant is_filled(
        to,
        from,
        rows,
        columns,
        (y, x) => (y < whole_rows and x < c) or (y < r and x < c + block),
      )

      proof {
        block_in_matrix(r, c, rows, columns)
        block_in_matrix(c, r, columns, rows)
      }

      spec earlier = to
      blocks.read(from, k => (r + k) * columns + c, edit held)
      blocks.write_transposed(edit to, k => (c + k) * rows + r, held)
      prove blocks.are_apart(k => (c + k) * rows + r)
      prove every p in 0..to.size {
        if c <= row_of(p, rows) < c + block and r <= column_of(p, rows) < r + block {
          moved(to, p, from, origin_of(p, rows, columns))
        } else {
          identical(to[p], earlier[p])
        }
      } by {
        blocks.in_block(p, c, r, rows)
        blocks.block_copied(to, held, from, rows, columns, c, r, p)
      }
    }
  }
}
