// Why each pair of items that the reflection exchanges is swapped exactly once.
part of column_shuffle

// Rows r and s trade items in column `r + s + shift`.
spec fn is_shift(shift: Int, rows: Int) -> Bool {
  opaque
  modular.is_multiple(shift + 1, rows)
}

proof fn shifts_are_apart(a: Int, b: Int, rows: Int) {
  require is_shift(a, rows), is_shift(b, rows)

  about is_shift(a, rows), is_shift(b, rows)

  claim a == b or a - b >= rows or b - a >= rows
}

proof fn first_shift(rows: Int) {
  require rows > 0

  claim is_shift(-1, rows), is_shift(-rows - 1, rows)
}

proof fn later_shift(shift: Int, laps: Int, rows: Int) {
  require is_shift(shift, rows)

  claim is_shift(shift + laps * rows, rows)
}

proof fn partner_is(r: Int, x: Int, rows: Int) {
  require rows > 0

  about partner(r, x, rows)

  claim 0 <= partner(r, x, rows) < rows, is_shift(x - r - partner(r, x, rows), rows)
}

proof fn partners_agree(r: Int, x: Int, rows: Int) {
  require 0 <= r < rows

  about partner(r, x, rows)

  claim partner(partner(r, x, rows), x, rows) == r
}

spec fn Matrix.stored(self, r: Int) -> Int { place_of(r, @places, @rows) }

spec fn Matrix.position(self, r: Int, x: Int) -> Int { cell(@stored(r), x, @columns) }

proof fn in_matrix(matrix: Matrix, r: Int, x: Int) {
  spec p = matrix.position(r, x)

  require 0 <= r < matrix.rows, 0 <= x < matrix.columns

  claim p == matrix.stored(r) * matrix.columns + x, x <= p < matrix.rows * matrix.columns
}

proof fn all_in_matrix(matrix: Matrix) {
  claim every r in 0..matrix.rows {
    every x in 0..matrix.columns { 0 <= matrix.position(r, x) < matrix.rows * matrix.columns }
  }
}

// Two rows have traded their items in a column if `done` says so of the lesser row, the greater one
// and the column. No other item has moved.
spec fn Matrix.has_traded<T: Exact>(
  self,
  after: [T],
  before: [T],
  done: fn(Int, Int, Int) -> Bool,
) -> Bool {
  not is_one_to_one(@places, @rows) or every r in 0..@rows {
    every x in 0..@columns {
      s = partner(r, x, @rows)
      moved(
        after,
        @position(r, x),
        before,
        @position(if done(min(r, s), max(r, s), x) { s } else { r }, x),
      )
    }
  }
}

// `starts` is up to date.
spec fn Rows.is_in(self, matrix: Matrix) -> Bool {
  (@count == 0 or (@first % tile_side == 0 and @count == min(tile_side, matrix.rows - @first)))
    and every k in 0..@count {
      @starts[k] == matrix.stored(@first + k) * matrix.columns + @first + k
    }
}

spec fn Tile.is_in(self, matrix: Matrix) -> Bool {
  @matrix == matrix
    and @upper.is_in(matrix)
    and @lower.is_in(matrix)
    and @upper.first <= @lower.first
    and (@upper.count == 0 or is_shift(@shift, matrix.rows))
}

// Whether the tile has the trade of two rows in column x.
spec fn Tile.has(self, near: Int, far: Int, x: Int) -> Bool {
  0 <= near - @upper.first < @upper.count
    and 0 <= far - @lower.first < @lower.count
    and x == near + far + @shift
}

// The same, for one block of the tile.
spec fn Tile.block_has(self, i: Int, j: Int, near: Int, far: Int, x: Int) -> Bool {
  @has(near, far, x)
    and i <= near - @upper.first < i + block
    and j <= far - @lower.first < j + block
}

// Every trade that comes before the tile at `top` and `left` is made, but for the newest tile's.
spec fn is_waiting<T: Exact>(
  items: [T],
  before: [T],
  matrix: Matrix,
  tiles: [Tile; 2],
  newest: Int,
  shift: Int,
  top: Int,
  left: Int,
) -> Bool {
  opaque
  if not (0 <= newest <= 1) { return false }
  tile = tiles[newest]
  tiles[0].is_in(matrix)
    and tiles[1].is_in(matrix)
    and (tile.upper.count == 0
      or comes_before(tile.shift, tile.upper.first, tile.lower.first, shift, top, left))
    and matrix.has_traded(items, before, (near, far, x) => {
      comes_before(x - near - far, near, far, shift, top, left) and not tile.has(near, far, x)
    })
}

spec fn comes_before(own_shift: Int, near: Int, far: Int, shift: Int, top: Int, left: Int) -> Bool {
  own_shift < shift
    or (own_shift == shift and (near < top or (near < top + tile_side and far < left)))
}

// Only the last tile's trades are left to make.
spec fn is_finished<T: Exact>(items: [T], before: [T], matrix: Matrix, tile: Tile) -> Bool {
  opaque

  claim if result { tile.is_in(matrix) }

  tile.is_in(matrix)
    and matrix.has_traded(items, before, (near, far, x) => not tile.has(near, far, x))
}

proof fn none_waited<T: Exact>(items: [T], matrix: Matrix, tiles: [Tile; 2]) {
  require items.size == matrix.rows * matrix.columns,
    tiles[0] == Tile { matrix },
    tiles[1] == Tile { matrix }

  claim is_shift(-matrix.rows - 1, matrix.rows)
  claim is_waiting(items, items, matrix, tiles, 0, -matrix.rows - 1, 0, 0)

  all_in_matrix(matrix)
}

proof fn are_in<T: Exact>(
  items: [T],
  before: [T],
  matrix: Matrix,
  tiles: [Tile; 2],
  newest: Int,
  shift: Int,
  top: Int,
  left: Int,
) {
  require is_waiting(items, before, matrix, tiles, newest, shift, top, left)

  claim tiles[0].is_in(matrix), tiles[1].is_in(matrix)
}

// A tile that lies beyond the matrix's edge has no trades.
proof fn no_tile<T: Exact>(
  items: [T],
  before: [T],
  matrix: Matrix,
  tiles: [Tile; 2],
  newest: Int,
  shift: Int,
  top: Int,
  left: Int,
) {
  require is_waiting(items, before, matrix, tiles, newest, shift, top, left)
  require top + left + shift + 2 * tile_side <= 0 or top + left + shift >= matrix.columns
  require top % tile_side == 0, 0 <= top <= left

  claim is_waiting(items, before, matrix, tiles, newest, shift, top, left + tile_side)
}

// After a row of tiles comes the next row, and after the last of those, the next shift.
proof fn moves_on<T: Exact>(
  items: [T],
  before: [T],
  matrix: Matrix,
  tiles: [Tile; 2],
  newest: Int,
  shift: Int,
  top: Int,
  left: Int,
) {
  require is_waiting(items, before, matrix, tiles, newest, shift, top, left)
  require is_shift(shift, matrix.rows), 0 <= newest <= 1

  claim if left >= matrix.rows {
    is_waiting(items, before, matrix, tiles, newest, shift, top + tile_side, top + tile_side)
  }

  claim if min(left, top + tile_side) >= matrix.rows {
    is_waiting(items, before, matrix, tiles, newest, shift + matrix.rows, 0, 0)
  }

  claim if min(left, top + tile_side) >= matrix.rows and shift + matrix.rows >= matrix.columns {
    is_finished(items, before, matrix, tiles[newest])
  }
}

proof fn last_tile<T: Exact>(items: [T], earlier: [T], before: [T], matrix: Matrix, tile: Tile) {
  require is_finished(earlier, before, matrix, tile)
  require matrix.has_traded(items, earlier, (near, far, x) => tile.has(near, far, x))

  claim matrix.has_traded(items, before, (_, _, _) => true)

  unfold is_finished(earlier, before, matrix, tile)
}

proof fn next_tile<T: Exact>(
  items: [T],
  earlier: [T],
  before: [T],
  matrix: Matrix,
  tiles: [Tile; 2],
  waited: [Tile; 2],
  newest: Int,
  shift: Int,
  top: Int,
  left: Int,
) {
  require 0 <= newest <= 1,
    is_waiting(earlier, before, matrix, waited, 1 - newest, shift, top, left)
  require tiles[1 - newest] == waited[1 - newest],
    tiles[newest].is_in(matrix),
    tiles[newest].shift == shift
  require tiles[newest].upper.first == top, tiles[newest].upper.count > 0
  require tiles[newest].lower.first == left, tiles[newest].lower.count > 0
  require matrix.has_traded(items, earlier, (near, far, x) => tiles[1 - newest].has(near, far, x))

  claim is_waiting(items, before, matrix, tiles, newest, shift, top, left + tile_side)

  tile = tiles[1 - newest]
  prove matrix.has_traded(earlier, before, (near, far, x) => {
    comes_before(x - near - far, near, far, shift, top, left) and not tile.has(near, far, x)
  })

  prove matrix.has_traded(
    items,
    before,
    (near, far, x) => comes_before(x - near - far, near, far, shift, top, left),
  )
}

// Row k of a slanted block starts at `starts[i + k] + offset`.
proof fn block_fits(matrix: Matrix, rows: Rows, i: Int, offset: Int) {
  require rows.is_in(matrix), 0 <= i <= rows.count - block
  require 0 <= rows.first + i + offset <= matrix.columns - 2 * block + 1

  claim every k in 0..block {
    0 <= rows.starts[i + k] + offset <= matrix.rows * matrix.columns - block
  } by {
    in_matrix(matrix, rows.first + i + k, rows.first + i + k + offset)
  }
}

proof fn block_is_apart(matrix: Matrix, rows: Rows, i: Int, offset: Int) {
  require is_one_to_one(matrix.places, matrix.rows),
    rows.is_in(matrix),
    0 <= i <= rows.count - block
  require matrix.columns >= 2 * block - 1

  claim blocks.are_apart(k => rows.starts[i + k] + offset)
}

// A position is in a slanted block only if its row and column say so.
proof fn in_block(matrix: Matrix, rows: Rows, i: Int, offset: Int, r: Int, x: Int) {
  spec p = matrix.position(r, x)

  require is_one_to_one(matrix.places, matrix.rows),
    rows.is_in(matrix),
    0 <= i <= rows.count - block
  require 0 <= rows.first + i + offset <= matrix.columns - 2 * block + 1
  require 0 <= r < matrix.rows, 0 <= x < matrix.columns

  claim if blocks.holds(k => rows.starts[i + k] + offset, p) {
    i <= r - rows.first < i + block and 0 <= x - r - offset < block
  }
}

// Where the item of row r and column x came from, if it's in the block that was written.
proof fn block_copied<T: Exact>(
  after: [T],
  held: [T],
  before: [T],
  matrix: Matrix,
  own: Rows,
  i: Int,
  other: Rows,
  j: Int,
  shift: Int,
  r: Int,
  x: Int,
) {
  spec s = x - r - shift

  require own.is_in(matrix),
    0 <= i <= own.count - block,
    other.is_in(matrix),
    0 <= j <= other.count - block
  require blocks.is_read(held, before, k => other.starts[j + k] + (own.first + i + shift))
  require blocks.is_written(after, k => own.starts[i + k] + (other.first + j + shift), held)
  require 0 <= x < matrix.columns

  claim if i <= r - own.first < i + block and j <= s - other.first < j + block {
    moved(after, matrix.position(r, x), before, matrix.position(s, x))
  }

  if i <= r - own.first < i + block and j <= s - other.first < j + block {
    (a, b) = (s - other.first - j, r - own.first - i)
    (target, source) = (other.first + j + shift, own.first + i + shift)
    blocks.crossed(
      after,
      k => (own.starts.get(i + k) else 0) + target,
      held,
      before,
      k => (other.starts.get(j + k) else 0) + source,
      a,
      b,
    )
  }
}

proof fn blocks_traded<T: Exact>(
  after: [T],
  halfway: [T],
  before: [T],
  above: [T],
  below: [T],
  matrix: Matrix,
  tile: Tile,
  i: Int,
  j: Int,
) {
  spec in_upper = tile.lower.first + j + tile.shift
  spec in_lower = tile.upper.first + i + tile.shift

  require is_one_to_one(matrix.places, matrix.rows), tile.is_in(matrix)
  require 0 <= i <= tile.upper.count - block, 0 <= j <= tile.lower.count - block
  require in_lower == in_upper or in_lower + block <= in_upper
  require 0 <= tile.upper.first + i + in_upper <= matrix.columns - 2 * block + 1
  require before.size == matrix.rows * matrix.columns,
    halfway.size == before.size,
    after.size == before.size
  require blocks.is_read(above, before, k => tile.upper.starts[i + k] + in_upper)
  require blocks.is_read(below, before, k => tile.lower.starts[j + k] + in_lower)
  require blocks.is_written(halfway, k => tile.lower.starts[j + k] + in_lower, above)
  require blocks.is_written(after, k => tile.upper.starts[i + k] + in_upper, below)
  require every p in 0..after.size {
    blocks.holds(k => tile.lower.starts[j + k] + in_lower, p) or identical(halfway[p], before[p])
  }

  require every p in 0..after.size {
    blocks.holds(k => tile.upper.starts[i + k] + in_upper, p) or identical(after[p], halfway[p])
  }

  claim matrix.has_traded(after, before, (near, far, x) => tile.block_has(i, j, near, far, x))

  prove every r in 0..matrix.rows {
    every x in 0..matrix.columns {
      s = partner(r, x, matrix.rows)
      from = if tile.block_has(i, j, min(r, s), max(r, s), x) { s } else { r }
      moved(after, matrix.position(r, x), before, matrix.position(from, x))
    }
  } by {
    in_matrix(matrix, r, x)
    in_block(matrix, tile.upper, i, in_upper, r, x)
    in_block(matrix, tile.lower, j, in_lower, r, x)
    block_copied(halfway, above, before, matrix, tile.lower, j, tile.upper, i, tile.shift, r, x)
    block_copied(after, below, before, matrix, tile.upper, i, tile.lower, j, tile.shift, r, x)
  }
}

proof fn items_traded<T: Exact>(after: [T], before: [T], matrix: Matrix, r: Int, s: Int, x: Int) {
  spec a = matrix.position(r, x)
  spec b = matrix.position(s, x)

  require 0 <= r <= s < matrix.rows, 0 <= x < matrix.columns, is_shift(x - r - s, matrix.rows)
  require after.size == matrix.rows * matrix.columns, before.size == after.size
  require every p in 0..after.size { moved(after, p, before, permutation.exchanged(p, a, b)) }

  claim matrix.has_traded(after, before, (near, far, y) => near == r and far == s and y == x)

  all_in_matrix(matrix)
}
