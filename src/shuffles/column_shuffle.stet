// Shuffles the items within each column of a wide matrix, by reflecting them.
//
// In column x, rows r and s trade items if `r + s - 1` is x, modulo the number of rows. So what a
// few neighboring rows trade with a few others lies side by side, in two slanted blocks. Those are
// read and written as the blocks of a square are, and each item stays in its column.

part proofs/column_shuffle

import cpu/simd512
import ../common/blocks { Block, block }
import ../common/fetch { Offset, chunk }
import ../common/grid { cell, moved }
import ../common/modular { quotient_of }
import ../common/permutation
import ./sequences { Sequence }

const tile_side = 128

// With fewer rows than this, too few items are in whole blocks.
const min_tiled_rows = 16

// How many columns ahead a strip fetches.
const strip_lookahead = 512

// The row that row r trades with in column x.
pub spec fn partner(r: Int, x: Int, rows: Int) -> Int {
  opaque
  if rows > 0 { (x + 1 - r).floor_mod(rows) } else { 0 }
}

// Where row r is stored. `places` begins with row 1's place, and goes around to row 0's.
pub spec fn place_of(r: Int, places: Sequence, rows: Int) -> Int { places.index_of(r + rows - 1) }

pub inline fn find_place(r: Size, places: Sequence, rows: Size) -> Size {
  claim result == place_of(r, places, rows), result < places.limit()

  places.at(r + rows - 1)
}

// No two rows are stored in the same place.
pub spec fn is_one_to_one(places: Sequence, rows: Int) -> Bool {
  every r in 0..rows {
    every s in 0..rows {
      r == s or place_of(r, places, rows) != place_of(s, places, rows)
    }
  }
}

pub spec fn is_reflected<T: Exact>(
  after: [T],
  before: [T],
  rows: Int,
  columns: Int,
  places: Sequence,
) -> Bool {
  every r in 0..rows {
    every x in 0..columns {
      (own, other) = (place_of(r, places, rows), place_of(partner(r, x, rows), places, rows))
      moved(after, cell(own, x, columns), before, cell(other, x, columns))
    }
  }
}

type Matrix { rows: Size, columns: Size, places: Sequence }
  where 0 < rows <= columns <= rows * columns <= Size.max_items()
  claim @places.limit() <= @rows

inline fn Matrix.start(self, r: Size) -> Size {
  require r < @rows
  claim result == @stored(r) * @columns, result + @columns <= @rows * @columns

  find_place(r, @places, @rows) * @columns
}

// Each row is stored where `place_of` says. Reflecting twice changes nothing.
pub fn reflect<T: Plain>(edit items: [T], rows: Size, columns: Size, places: Sequence) {
  require items.size == rows * columns, 0 < rows <= columns, places.limit() <= rows
  claim if is_one_to_one(places, rows) { is_reflected(items, old items, rows, columns, places) }
  claim never panics
  claim terminates

  matrix = Matrix { rows, columns, places }
  if rows < min_tiled_rows {
    reflect_in_strips(edit items, matrix)
  } else {
    reflect_in_tiles(edit items, matrix)
  }
}

// In each strip, each pair of rows trades a chunk of items, which are `rows` apart.
fn reflect_in_strips<T: Plain>(edit items: [T], matrix: Matrix) {
  require items.size == matrix.rows * matrix.columns, matrix.rows < min_tiled_rows
  claim matrix.has_traded(items, old items, (_, _, _) => true)
  claim never panics

  Matrix { rows, columns, .. } = matrix
  var starts: [Size; min_tiled_rows] = [0; min_tiled_rows]
  for r in 0..rows {
    invariant every k in 0..r { starts[k] == matrix.stored(k) * columns }

    starts[r] = matrix.start(r)
  }

  width = chunk * rows
  proof {
    first_shift(rows)
    all_in_matrix(matrix)
  }

  for left in 0..columns by width {
    invariant is_shift(left - 1, rows), matrix.has_traded(items, old items, (_, _, y) => y < left)

    proof {
      later_shift(left - 1, -1, rows)
      later_shift(left - 1, chunk, rows)
    }

    is_whole = left + width <= columns
    ahead = left + strip_lookahead
    for r in 0..rows {
      invariant matrix.has_traded(
        items,
        old items,
        (_, far, y) => y < left or (y < left + width and far < r),
      )

      if is_whole { fetch.run<T, chunk>(items, starts[r] + ahead + r * chunk) }
      for s in 0..r {
        invariant matrix.has_traded(items, old items, (near, far, y) => {
          y < left or (y < left + width and (far < r or (far == r and near < s)))
        })

        x = left + sequences.wrapped(r + s - 1, rows)
        prove is_shift(x - s - r, rows)
        proof later_shift(x - s - r, chunk, rows)
        if is_whole {
          fetch.run<T, chunk>(items, starts[r] + ahead + s * chunk)
          fetch.run<T, chunk>(items, starts[s] + ahead + r * chunk)
          trade_in_strip(edit items, matrix, starts, s, r, x, is_whole: true)
        } else {
          trade_in_strip(edit items, matrix, starts, s, r, x, is_whole: false)
        }
      }
    }
  }
}

// Rows r and s trade a chunk of items from column x on, or else as many as they have.
inline fn trade_in_strip<T: Plain>(
  edit items: [T],
  matrix: Matrix,
  starts: [Size; min_tiled_rows],
  r: Size,
  s: Size,
  x: Size,
  is_whole: Bool,
) {
  spec rows = matrix.rows
  spec is_sound = r < s < rows <= min_tiled_rows
    and items.size == rows * matrix.columns
    and (not is_whole or x + (chunk - 1) * rows < matrix.columns)
    and is_shift(x - r - s, rows)
    and every k in 0..rows { starts[k] == matrix.stored(k) * matrix.columns }

  claim if is_sound {
    matrix.has_traded(
      items,
      old items,
      (near, far, y) => near == r and far == s and x - rows < y < x + chunk * rows,
    )
  }

  proof all_in_matrix(matrix)
  (upper, lower) = (starts[r] + x, starts[s] + x)
  for k in 0..chunk {
    invariant if is_sound {
      matrix.has_traded(
        items,
        old items,
        (near, far, y) => near == r and far == s and x - rows < y < x + k * rows,
      )
    }

    proof if is_sound {
      later_shift(x - r - s, k, rows)
      grid.product_grows(k, chunk - 1, rows)
    }

    if not is_whole and x + k * matrix.rows >= matrix.columns { return }
    spec earlier = items
    proof if is_sound {
      in_matrix(matrix, r, x + k * rows)
      in_matrix(matrix, s, x + k * rows)
    }

    items.swap(upper + k * matrix.rows, lower + k * matrix.rows)
    proof if is_sound { items_traded(items, earlier, matrix, r, s, x + k * rows) }
  }
}

// Some neighboring rows from `first` on. `starts` has the position of row r's column r.
data Rows { first: Size = 0, count: Size = 0, starts: [Size; tile_side] = [0; tile_side] }
  where count <= tile_side

fn Rows.move_to(edit self, first: Size, matrix: Matrix) {
  require first < matrix.rows, first % tile_side == 0
  claim if (old self).is_in(matrix) { @is_in(matrix) }
  claim @first == first, @count > 0
  claim never panics

  if first == @first and @count > 0 { return }
  @first = first
  @count = min(tile_side, matrix.rows - first)
  for k in 0..@count { @starts[k] = matrix.start(first + k) + first + k }
}

// Row r of `upper` trades with row s of `lower` in column `r + s + shift`, if there is one.
type Tile { matrix: Matrix, upper: Rows = Rows {}, lower: Rows = Rows {}, shift: Offset = 0 }
  claim @is_in(@matrix)

fn Tile.move_to(edit self, shift: Offset, top: Size, left: Size) {
  require top <= left < @matrix.rows, top % tile_side == 0, left % tile_side == 0
  require (shift + 1).floor_mod(@matrix.rows) == 0
  claim @matrix == old @matrix
  claim @shift == shift,
    @upper.first == top,
    @upper.count > 0,
    @lower.first == left,
    @lower.count > 0
  claim never panics

  @upper.move_to(top, @matrix)
  @lower.move_to(left, @matrix)
  @shift = shift
}

fn reflect_in_tiles<T: Plain>(edit items: [T], matrix: Matrix) {
  require items.size == matrix.rows * matrix.columns
  claim matrix.has_traded(items, old items, (_, _, _) => true)
  claim never panics

  // A tile waits until the next one is known, so that it can fetch that one.
  Matrix { rows, columns, .. } = matrix
  var waiting = [Tile { matrix }; 2], newest = 0
  proof none_waited(items, matrix, waiting)
  for shift in -rows - 1..columns by rows {
    invariant is_shift(shift, rows), 0 <= newest <= 1
    invariant is_waiting(items, old items, matrix, waiting, newest, shift, 0, 0)

    for top in 0..rows by tile_side {
      invariant top % tile_side == 0, 0 <= newest <= 1
      invariant is_waiting(items, old items, matrix, waiting, newest, shift, top, top)

      for left in top..rows by tile_side {
        invariant is_waiting(items, old items, matrix, waiting, newest, shift, top, left)

        spec earlier = items
        spec waited = waiting
        corner = top + left + shift
        if corner + 2 * tile_side > 0 and corner < columns {
          prove (shift + 1).floor_mod(rows) == 0
          proof are_in(items, old items, matrix, waiting, newest, shift, top, left)
          newest = 1 - newest
          waiting[newest].move_to(shift, top, left)
          trade_tile(edit items, waiting[1 - newest], waiting[newest])
          proof next_tile(
            items,
            earlier,
            old items,
            matrix,
            waiting,
            waited,
            newest,
            shift,
            top,
            left,
          )
        } else {
          proof no_tile(items, old items, matrix, waiting, newest, shift, top, left)
        }

        proof moves_on(items, old items, matrix, waiting, newest, shift, top, left + tile_side)
      }
    }
  }

  spec earlier = items
  prove is_finished(earlier, old items, matrix, waiting[newest])
  trade_tile(edit items, waiting[newest], waiting[newest])
  proof last_tile(items, earlier, old items, matrix, waiting[newest])
}

// Each block fetches its share of the next tile and of that one's mirror image, row by row.
simd fn trade_tile<T: Plain>(edit items: [T], tile: Tile, next: Tile) {
  require items.size == tile.matrix.rows * tile.matrix.columns
  claim tile.matrix.has_traded(items, old items, (near, far, x) => tile.has(near, far, x))
  claim never panics

  simd512.enable()
  columns = tile.matrix.columns
  var above = blocks.blank(items[0]), below = blocks.blank(items[0])
  span = max(tile.upper.count, next.upper.count)
  proof all_in_matrix(tile.matrix)
  for i in 0..span by block {
    invariant i % block == 0
    invariant tile.matrix.has_traded(
      items,
      old items,
      (near, far, y) => tile.has(near, far, y) and near < tile.upper.first + i,
    )

    for j in 0..span by block {
      invariant j % block == 0
      invariant tile.matrix.has_traded(items, old items, (near, far, y) => {
        top = tile.upper.first + i
        tile.has(near, far, y)
          and (near < top or (near < top + block and far < tile.lower.first + j))
      })

      fetch_block(items, next.upper, next.lower, next.shift, i, j)
      if next.upper.first != next.lower.first {
        fetch_block(items, next.lower, next.upper, next.shift, i, j)
      }

      r = tile.upper.first + i
      s = tile.lower.first + j
      if s < r or i >= tile.upper.count or j >= tile.lower.count { continue }
      x = r + s + tile.shift
      if x >= 0 and x + 2 * block - 2 < columns and j + block <= tile.lower.count {
        trade_blocks(edit items, tile, i, j, edit above, edit below)
      } else if x + 2 * block > 0 and x < columns {
        trade_items(edit items, tile, i, j)
      }
    }
  }
}

inline fn trade_blocks<T: Plain>(
  edit items: [T],
  tile: Tile,
  i: Size,
  j: Size,
  edit above: Block<T>,
  edit below: Block<T>,
) {
  require items.size == tile.matrix.rows * tile.matrix.columns
  require i + block <= tile.upper.count, j + block <= tile.lower.count
  require tile.upper.first + i == tile.lower.first + j
    or tile.upper.first + i + block <= tile.lower.first + j
  require 0
    <= tile.upper.first + i + tile.lower.first + j + tile.shift
    <= tile.matrix.columns - 2 * block + 1
  claim tile.matrix.has_traded(
    items,
    old items,
    (near, far, x) => tile.block_has(i, j, near, far, x),
  )
  claim never panics

  (upper, in_upper) = (tile.upper.starts[i..][..block], tile.lower.first + j + tile.shift)
  (lower, in_lower) = (tile.lower.starts[j..][..block], tile.upper.first + i + tile.shift)
  proof {
    block_fits(tile.matrix, tile.upper, i, in_upper)
    block_fits(tile.matrix, tile.lower, j, in_lower)
  }

  blocks.read(items, k => upper[k] + in_upper, edit above)
  blocks.read(items, k => lower[k] + in_lower, edit below)
  blocks.write_transposed(edit items, k => lower[k] + in_lower, above)
  spec halfway = items
  blocks.write_transposed(edit items, k => upper[k] + in_upper, below)
  proof if is_one_to_one(tile.matrix.places, tile.matrix.rows) {
    block_is_apart(tile.matrix, tile.upper, i, in_upper)
    block_is_apart(tile.matrix, tile.lower, j, in_lower)
    blocks_traded(items, halfway, old items, above, below, tile.matrix, tile, i, j)
  }
}

inline fn fetch_block<T: Plain>(
  items: [T],
  own: Rows,
  other: Rows,
  shift: Offset,
  i: Size,
  j: Size,
) {
  if i >= own.count or j >= other.count { return }
  at = other.first + shift + j
  for start in own.starts[i..][..block] { fetch.run<T, block>(items, start + at) }
}

// For a block that's cut short by an edge of the matrix.
fn trade_items<T: Plain>(edit items: [T], tile: Tile, top: Size, left: Size) {
  require items.size == tile.matrix.rows * tile.matrix.columns,
    top + block <= tile_side,
    top < tile.upper.count
  claim tile.matrix.has_traded(
    items,
    old items,
    (near, far, x) => tile.block_has(top, left, near, far, x),
  )
  claim never panics

  corner = tile.upper.first + tile.lower.first + tile.shift
  for j in left..min(left + block, tile.lower.count) {
    spec s = tile.lower.first + j

    invariant tile.matrix.has_traded(
      items,
      old items,
      (near, far, x) => tile.block_has(top, left, near, far, x) and far < s,
    )

    upper = tile.lower.first + j + tile.shift
    lower = tile.lower.starts[j] + tile.upper.first + tile.shift
    end = min(
      min(top + block, tile.lower.first + j - tile.upper.first),
      tile.matrix.columns - corner - j,
    )
    for i in max(top, -corner - j)..end {
      spec r = tile.upper.first + i

      invariant tile.matrix.has_traded(items, old items, (near, far, x) => {
        tile.block_has(top, left, near, far, x) and (far < s or (far == s and near < r))
      })

      spec earlier = items
      proof {
        in_matrix(tile.matrix, r, corner + i + j)
        in_matrix(tile.matrix, s, corner + i + j)
      }

      items.swap(tile.upper.starts[i] + upper, lower + i)
      proof {
        items_traded(items, earlier, tile.matrix, r, s, corner + i + j)
      }
    }
  }
}
