// Shuffles the items within each column of a wide matrix, by reflecting them.
//
// In column x, rows r and s trade items if `r + s - 1` is x, modulo the number of rows. So what a
// few neighboring rows trade with a few others lies side by side, in two slanted blocks. Those are
// read and written as the blocks of a square are, and each item stays in its column.
import cpu/simd512
import ./blocks { block }
import ./fetch { Offset, chunk }
import ./orders { Order }

const tile_side = 128

// With fewer rows than this, too few items are in whole blocks.
const min_tiled_rows = 16

// How many columns ahead a strip fetches.
const strip_lookahead = 512

// Row r is stored as row `places.at(r + rows - 1)`. Reflecting twice changes nothing.
pub fn reflect<T: Plain>(edit items: [T], rows: Size, columns: Size, places: Order) {
  require items.size == rows * columns, 0 < rows <= columns

  if rows < min_tiled_rows {
    reflect_in_strips(edit items, rows, columns, places)
  } else {
    reflect_in_tiles(edit items, rows, columns, places)
  }
}

// In each strip, each pair of rows trades a chunk of items, which are `rows` apart.
fn reflect_in_strips<T: Plain>(edit items: [T], rows: Size, columns: Size, places: Order) {
  var starts: [Size; min_tiled_rows] = [0; min_tiled_rows]
  for r in 0..rows { starts[r] = places.at(r + rows - 1) * columns }
  width = chunk * rows
  for left in 0..columns by width {
    is_whole = left + width <= columns
    ahead = left + strip_lookahead
    for r in 0..rows {
      if is_whole { fetch.run<T, chunk>(items, starts[r] + ahead + r * chunk) }
      for s in 0..r {
        x = left + orders.wrapped(r + s - 1, rows)
        (upper, lower) = (starts[r] + x, starts[s] + x)
        if is_whole {
          fetch.run<T, chunk>(items, starts[r] + ahead + s * chunk)
          fetch.run<T, chunk>(items, starts[s] + ahead + r * chunk)
          for k in 0..chunk { items.swap(upper + k * rows, lower + k * rows) }
        } else {
          for at in 0..columns - x by rows { items.swap(upper + at, lower + at) }
        }
      }
    }
  }
}

// Some neighboring rows from `first` on. `starts` has the position of row r's column r.
data Rows { first: Size = 0, count: Size = 0, starts: [Size; tile_side] = [0; tile_side] }

fn Rows.move_to(edit self, first: Size, rows: Size, columns: Size, places: Order) {
  if first == @first and @count > 0 { return }
  @first = first
  @count = min(tile_side, rows - first)
  for k in 0..@count {
    @starts[k] = places.at(first + k + rows - 1) * columns + first + k
  }
}

// Row r of `upper` trades with row s of `lower` in column `r + s + shift`, if there is one.
data Tile { upper: Rows = Rows {}, lower: Rows = Rows {}, shift: Offset = 0 }

fn reflect_in_tiles<T: Plain>(edit items: [T], rows: Size, columns: Size, places: Order) {
  // A tile waits until the next one is known, so that it can fetch that one.
  var waiting = [Tile {}; 2], newest = 0
  for shift in -rows - 1..columns by rows {
    for top in 0..rows by tile_side {
      for left in top..rows by tile_side {
        corner = top + left + shift
        if corner + 2 * tile_side <= 0 or corner >= columns { continue }
        newest = 1 - newest
        waiting[newest].upper.move_to(top, rows, columns, places)
        waiting[newest].lower.move_to(left, rows, columns, places)
        waiting[newest].shift = shift
        trade_tile(edit items, columns, waiting[1 - newest], waiting[newest])
      }
    }
  }

  trade_tile(edit items, columns, waiting[newest], waiting[newest])
}

// Each block fetches its share of the next tile and of that one's mirror image, row by row.
simd fn trade_tile<T: Plain>(edit items: [T], columns: Size, tile: Tile, next: Tile) {
  simd512.enable()
  var above = blocks.blank(items[0]), below = blocks.blank(items[0])
  span = max(tile.upper.count, next.upper.count)
  for i in 0..span by block {
    for j in 0..span by block {
      fetch_block(items, next.upper, next.lower, next.shift, i, j)
      if next.upper.first != next.lower.first {
        fetch_block(items, next.lower, next.upper, next.shift, i, j)
      }

      r = tile.upper.first + i
      s = tile.lower.first + j
      if s < r or i >= tile.upper.count or j >= tile.lower.count { continue }
      x = r + s + tile.shift
      if x >= 0 and x + 2 * block - 2 < columns and j + block <= tile.lower.count {
        (upper, in_upper) = (tile.upper.starts[i..][..block], s + tile.shift)
        (lower, in_lower) = (tile.lower.starts[j..][..block], r + tile.shift)
        blocks.read(items, k => upper[k] + in_upper, edit above)
        blocks.read(items, k => lower[k] + in_lower, edit below)
        blocks.write_transposed(edit items, k => lower[k] + in_lower, above)
        blocks.write_transposed(edit items, k => upper[k] + in_upper, below)
      } else if x + 2 * block > 0 and x < columns {
        trade_items(edit items, columns, tile, i, j)
      }
    }
  }
}

inline fn fetch_block<T: Plain>(
  items: [T],
  own: Rows,
  other: Rows,
  shift: Offset,
  i: Size,
  j: Size,
) {
  if i >= own.count or j >= other.count { return }
  at = other.first + shift + j
  for start in own.starts[i..][..block] { fetch.run<T, block>(items, start + at) }
}

// For a block that's cut short by an edge of the matrix.
fn trade_items<T: Plain>(edit items: [T], columns: Size, tile: Tile, top: Size, left: Size) {
  corner = tile.upper.first + tile.lower.first + tile.shift
  for j in left..min(left + block, tile.lower.count) {
    upper = tile.lower.first + j + tile.shift
    lower = tile.lower.starts[j] + tile.upper.first + tile.shift
    end = min(min(top + block, tile.lower.first + j - tile.upper.first), columns - corner - j)
    for i in max(top, -corner - j)..end { items.swap(tile.upper.starts[i] + upper, lower + i) }
  }
}
