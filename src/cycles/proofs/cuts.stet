// Why transposing squares, moving their runs and transposing what's left over transposes a matrix.
part of cuts

// What's left of one side is at most half of it.
pub proof fn leaves_little(long: Int, side: Int, other: Int) {
  require 0 < side <= long, other > 0

  claim long / side > 0, 2 * (long % side * other) <= long * other, side * other <= long * other
  claim halvings(long % side * other) < halvings(long * other), long <= long * other

  halving.takes_fewer(long % side * other, long * other)
}

proof fn cut_fits(rows: Int, columns: Int, side: Int) {
  spec height = rows / side * side
  spec width = columns / side * side

  require 0 < side <= min(rows, columns)

  claim 0 < max(height, width) <= height * width <= height * columns <= rows * columns
  claim halvings(height * (columns - width)) < halvings(rows * columns)
  claim halvings((rows - height) * columns) < halvings(rows * columns)

  leaves_little(rows, side, columns)
  halving.takes_fewer(height * (columns - width), rows * columns)
}

proof fn mirrors_back(run: Int, down: Int, across: Int, side: Int) {
  spec source = mirrored(run, down, across, side)
  spec row = run / down

  require down > 0, across > 0, side > 0, 0 <= run < down * side * across

  claim source == (run % down * side + row % side) * across + row / side
  claim 0 <= source < down * side * across, mirrored(source, across, down, side) == run
  claim 0 <= run % down * side <= source, 0 <= (run % down * side + row % side) * across <= source

  grid.position_in(row, across, side)
}

// The position that mirrors `p` within its own square.
spec fn flipped(p: Int, width: Int, side: Int) -> Int {
  opaque
  (r, c) = (row_of(p, width), column_of(p, width))
  cell(
    cell(row_of(r, side), column_of(c, side), side),
    cell(row_of(c, side), column_of(r, side), side),
    width,
  )
}

// The squares before square j of row i are transposed, and the rest are as they were.
spec fn has_flipped<T: Exact>(
  after: [T],
  before: [T],
  across: Int,
  side: Int,
  i: Int,
  j: Int,
) -> Bool {
  width = across * side
  after.size == before.size and every p in 0..after.size {
    (y, x) = (row_of(row_of(p, width), side), row_of(column_of(p, width), side))
    moved(after, p, before, if y < i or (y == i and x < j) { flipped(p, width, side) } else { p })
  }
}

proof fn squares_hold_all(down: Int, across: Int, side: Int) {
  spec width = across * side

  require down > 0, across > 0, side > 0

  claim every p in 0..down * side * width {
    0 <= row_of(row_of(p, width), side) < down and 0 <= row_of(column_of(p, width), side) < across
  }
}

proof fn square_fits(down: Int, across: Int, side: Int, i: Int, j: Int) {
  spec width = across * side
  spec start = i * side * width + j * side

  require 0 <= i < down, 0 <= j < across, side > 0

  claim side <= width, 0 <= i * side <= i * side * width <= start, (side - 1) * width >= 0
  claim start + (side - 1) * width + side <= down * side * width
}

// Row r and column c of square j of row i.
proof fn in_square(down: Int, across: Int, side: Int, i: Int, j: Int, r: Int, c: Int) {
  spec width = across * side
  spec p = (i * side + r) * width + j * side + c

  require 0 <= i < down, 0 <= j < across, 0 <= r < side, 0 <= c < side

  claim 0 <= p < down * side * width, side <= width
  claim row_of(row_of(p, width), side) == i, row_of(column_of(p, width), side) == j
  claim flipped(p, width, side) == (i * side + c) * width + j * side + r

  grid.cell_in(i, r, down, side)
  grid.cell_in(j, c, across, side)
  grid.cell_in(i * side + r, j * side + c, down * side, width)
  grid.cell_in(i * side + c, j * side + r, down * side, width)
}

proof fn one_more_square<T: Exact>(
  after: [T],
  earlier: [T],
  before: [T],
  down: Int,
  across: Int,
  side: Int,
  i: Int,
  j: Int,
) {
  spec width = across * side
  spec start = i * side * width + j * side

  require 0 <= i < down, 0 <= j < across, 0 < side <= width, after.size == down * side * width
  require has_flipped(earlier, before, across, side, i, j), earlier.size == after.size
  require 0 <= start <= after.size, every p in 0..start { identical(after[p], earlier[p]) }
  require tiles.has_traded(after[start..], earlier[start..], width, (_, far) => far < side)

  claim has_flipped(after, before, across, side, i, j + 1)

  prove every p in 0..after.size {
    is_in = row_of(row_of(p, width), side) == i and row_of(column_of(p, width), side) == j
    if is_in {
      moved(after, p, before, flipped(p, width, side))
    } else {
      identical(after[p], earlier[p])
    }
  } by {
    (y, x) = (row_of(p, width), column_of(p, width))
    grid.position_is(p, width)
    grid.position_is(y, side)
    grid.position_is(x, side)
    if row_of(y, side) == i and row_of(x, side) == j {
      (r, c) = (column_of(y, side), column_of(x, side))
      in_square(down, across, side, i, j, r, c)
      in_square(down, across, side, i, j, c, r)
      grid.cell_is(r, c, width)
      grid.cell_is(c, r, width)
      prove p == start + r * width + c
    } else if p >= start {
      (r, c) = (row_of(p - start, width), column_of(p - start, width))
      if r < side and c < side { in_square(down, across, side, i, j, r, c) }
    }
  }
}

proof fn squares_join<T: Exact>(
  after: [T],
  middle: [T],
  before: [T],
  down: Int,
  across: Int,
  side: Size,
) {
  spec height = down * side
  spec width = across * side

  require down > 0, across > 0, side > 0, after.size == height * width
  require has_flipped(middle, before, across, side, down, 0)
  require Layout { size: side }.is_permuted(
    after,
    middle,
    height * across,
    run => mirrored(run, down, across, side),
  )

  claim is_transposed(after, before, height, width)

  layout = Layout { size: side }
  prove every p in 0..after.size { moved(after, p, before, origin_of(p, height, width)) } by {
    (y, x) = (column_of(p, height), row_of(p, height))
    (i, r, j, c) = (row_of(y, side), column_of(y, side), row_of(x, side), column_of(x, side))
    grid.position_in(p, width, height)
    grid.position_in(y, down, side)
    grid.position_in(x, across, side)
    grid.cell_in(x, i, width, down)
    run = x * down + i
    source = (i * side + c) * across + j
    runs.in_run(layout, run)
    prove layout.start_of(run) == run * side, layout.start_of(source) == source * side
    prove layout.run_of(p) == run,
      layout.offset_of(p) == r,
      mirrored(run, down, across, side) == source
    q = (i * side + c) * width + j * side + r
    in_square(down, across, side, i, j, c, r)
    prove moved(after, p, middle, q), moved(middle, q, before, flipped(q, width, side))
  }
}

// The squares, the columns beside them and the rows below them were each transposed by themselves.
proof fn parts_join<T: Exact>(
  answer: [T],
  parts: [T],
  gathered: [T],
  original: [T],
  before: Row,
  after: Row,
) {
  spec height = after.body
  spec width = before.body
  spec rows = height + after.margin
  spec columns = width + before.margin
  spec squares = height * width
  spec top = height * columns

  require answer.size == rows * columns, 0 <= squares <= top <= answer.size
  require parts.size == answer.size, gathered.size == answer.size
  require before.is_gathered(gathered, original, 0, 0, squares),
    after.is_gathered(parts, answer, 0, 0, top)
  require is_transposed(parts[..squares], gathered[..squares], height, width)
  require is_transposed(parts[squares..top], gathered[squares..top], height, before.margin)
  require is_transposed(parts[top..], gathered[top..], after.margin, columns)

  claim is_transposed(answer, original, rows, columns)

  prove every p in 0..answer.size { moved(answer, p, original, origin_of(p, rows, columns)) } by {
    (r, c) = (column_of(p, rows), row_of(p, rows))
    grid.position_in(p, columns, rows)
    margins.item_gathered(before, gathered, original, height, r, c)
    if r >= height {
      grid.cell_moved(parts[top..], gathered[top..], after.margin, columns, r - height, c)
    } else if c >= width {
      grid.cell_moved(
        parts[squares..top],
        gathered[squares..top],
        height,
        before.margin,
        r,
        c - width,
      )
    } else {
      grid.cell_moved(parts[..squares], gathered[..squares], height, width, r, c)
    }
  }
}
