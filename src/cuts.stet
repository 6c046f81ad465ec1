// Cuts a matrix into squares, so that cycles move runs of neighboring items and not single ones.
//
// A single item costs a whole cache miss, but the items of a run share one.
// 1. Any columns that don't fill a square are gathered after the rest.
// 2. Each square is transposed where it lies, which turns each of its columns into a run.
// 3. The runs are moved along cycles.
// 4. The columns and rows that were left over are transposed as matrices of their own, and those
//    rows are spread out to where the answer's rows end.
// If the best square spans the short side, bands.stet takes these steps in fewer passes.
import ./bands
import ./grid { cell, column_of, is_transposed, moved, origin_of, row_of }
import ./margins { Row }
import ./permutation { Permutation }
import ./runs { Layout }
import ./tiles

// The buffer that's used when the scratch is smaller.
pub const stack_items = 512

// A smaller square makes runs that are too short to be worth a try.
const min_side = 64

// How much of the spare scratch to ask for: room for up to 256 rows of a tall matrix, unless the
// sides have a common factor that's larger.
pub fn useful_scratch(rows: Size, columns: Size, spare: Size) -> Size {
  require rows > 0, columns > 0

  short = min(rows, columns)
  piece_rows = min(spare / short, 256)
  common = rows.gcd(columns)
  if piece_rows > (if common >= 4 { common } else { 1 }) { piece_rows * short } else { 0 }
}

pub fn transpose<T: Plain>(edit items: [T], rows: Size, columns: Size, edit scratch: [T]) {
  require items.size == rows * columns, rows > 0, columns > 0

  var stack = [items[0]; stack_items], marks = [u64(0); permutation.mark_words]
  edit buffer = if scratch.size > stack_items { scratch } else { stack[..] }
  transpose_with(edit items, rows, columns, edit buffer, edit marks)
}

pub fn transpose_with<T: Plain>(
  edit items: [T],
  rows: Size,
  columns: Size,
  edit buffer: [T],
  edit marks: [u64],
) {
  short = min(rows, columns)
  if short <= 1 { return }
  if items.size <= buffer.size {
    return tiles.transpose_each(edit items, rows, columns, 0, edit buffer)
  }

  side = choose_side(rows, columns)
  if side == short {
    bands.transpose(edit items, rows, columns, edit buffer, edit marks)
  } else {
    transpose_in_squares(edit items, rows, columns, side, edit buffer, edit marks)
  }
}

fn choose_side(rows: Size, columns: Size) -> Size {
  short = min(rows, columns)
  var best: Size = short, least = passes(rows, columns, short)
  for side in min_side..short {
    cost = passes(rows, columns, side)
    if cost < least { (best, least) = (side, cost) }
  }

  best
}

// Estimates the time that a cut would take, in passes over the matrix.
fn passes(rows: Size, columns: Size, side: Size) -> F64 {
  for_short_runs = if side == min(rows, columns) { 0.0 } else { 128.0 / F64(side) }
  for_runs = if max(rows, columns) < 2 * side { 0.0 } else { 1.0 + for_short_runs }
  1.0 + for_runs + margin_passes(rows, side) + margin_passes(columns, side)
}

// Any margin takes a pass, and a wide one takes several.
fn margin_passes(size: Size, side: Size) -> F64 {
  margin = size % side
  if margin == 0 { 0.0 } else { 1.0 + 16.0 * F64(margin) / F64(size) }
}

// The runs of a matrix of squares. Each stays in the same row of a square, and goes to the square
// that mirrors its own.
type Mirror { down: Size, across: Size, side: Size, runs: Size }
  where down > 0, across > 0, side > 0
  claim @runs == @down * @side * @across

spec fn mirrored(run: Int, down: Int, across: Int, side: Int) -> Int {
  opaque
  row = row_of(run, down)
  cell(cell(column_of(run, down), column_of(row, side), side), row_of(row, side), across)
}

Mirror is Permutation {
  fn count(self) -> Size { @runs }
  spec fn source(self, at: Int) -> Int { mirrored(at, @down, @across, @side) }
  spec fn target(self, at: Int) -> Int { mirrored(at, @across, @down, @side) }

  inline fn next(self, at: Size) -> Size {
    proof mirrors_back(at, @down, @across, @side)
    row = at / @down
    (at % @down * @side + row % @side) * @across + row / @side
  }
}

proof fn mirrors_back(run: Int, down: Int, across: Int, side: Int) {
  spec source = mirrored(run, down, across, side)
  spec row = run / down

  require down > 0, across > 0, side > 0, 0 <= run < down * side * across

  claim source == (run % down * side + row % side) * across + row / side
  claim 0 <= source < down * side * across, mirrored(source, across, down, side) == run
  claim 0 <= run % down * side <= source, 0 <= (run % down * side + row % side) * across <= source

  grid.position_in(run, across * side, down)
  grid.position_in(row, across, side)
  grid.cell_in(run % down, row % side, down, side)
  grid.cell_in(run % down * side + row % side, row / side, down * side, across)
}

fn transpose_in_squares<T: Plain>(
  edit items: [T],
  rows: Size,
  columns: Size,
  side: Size,
  edit buffer: [T],
  edit marks: [u64],
) {
  down = rows / side
  across = columns / side
  height = down * side
  width = across * side
  before = Row { body: width, margin: columns - width }
  after = Row { body: height, margin: rows - height }
  margins.gather(edit items, before, 0, height * width, edit buffer)
  for top in 0..height by side {
    for left in 0..width by side {
      tiles.transpose(edit items[top * width + left..], side, width)
    }
  }

  mirror = Mirror { down, across, side, runs: height * across }
  runs.permute(edit items, Layout { size: side }, mirror, :apply, edit marks)

  edit right = items[height * width..height * columns]
  transpose_with(edit right, height, before.margin, edit buffer, edit marks)
  transpose_with(edit items[height * columns..], after.margin, columns, edit buffer, edit marks)
  margins.spread(edit items, after, 0, height * columns, edit buffer)
}
