// Cuts a matrix into squares, so that cycles move runs of neighboring items and not single ones.
//
// A single item costs a whole cache miss, but the items of a run share one.
// 1. Any columns that don't fill a square are gathered after the rest.
// 2. Each square is transposed where it lies, which turns each of its columns into a run.
// 3. The runs are moved along cycles.
// 4. The columns and rows that were left over are transposed as matrices of their own, and those
//    rows are spread out to where the answer's rows end.
// If the best square spans the short side, bands.stet takes these phases in fewer passes.

part proofs/cuts

import ../common/grid { cell, column_of, is_transposed, moved, origin_of, row_of }
import ../common/modular
import ../common/permutation { Permutation }
import ../tiles
import ./bands
import ./buffered
import ./halving { halvings }
import ./margins { Row }
import ./runs { Layout }

// A smaller square makes runs that are too short to be worth a try.
const min_side = 64

// Runs of this many items take a pass more than long ones do, and shorter ones more in proportion.
const slow_run = 128.0

// About how many passes a margin's own items take, to be gathered, transposed and spread.
const passes_in_margin = 16.0

pub fn transpose<T: Plain>(
  edit items: [T],
  rows: Size,
  columns: Size,
  edit buffer: [T],
  edit marks: [u64],
) {
  require items.size == rows * columns, rows > 0, columns > 0
  decreases 3 * halvings(items.size) + 1
  claim is_transposed(items, old items, rows, columns)
  claim never panics except ["deep recursion"]
  claim terminates

  side = choose_side(rows, columns)
  if side == min(rows, columns) {
    // allow(deep-input): `decreases` is the limit.
    bands.transpose(edit items, rows, columns, edit buffer, edit marks)
  } else {
    transpose_in_squares(edit items, rows, columns, side, edit buffer, edit marks)
  }
}

// What a cut leaves over is cut in its turn, unless it has nothing to move or fits in the buffer.
pub inline fn transpose_leftover<T: Plain>(
  edit items: [T],
  rows: Size,
  columns: Size,
  edit buffer: [T],
  edit marks: [u64],
) {
  require items.size == rows * columns

  // It's at most half of the matrix that was cut. This is inlined, so each halving takes two calls,
  // and the recursion is under 120 deep.
  decreases 3 * halvings(items.size) + 2
  claim is_transposed(items, old items, rows, columns)
  claim never panics except ["deep recursion"]
  claim terminates

  if min(rows, columns) <= 1 { return }
  if items.size <= buffer.size {
    buffered.transpose(edit items, rows, columns, edit buffer)
  } else {
    transpose(edit items, rows, columns, edit buffer, edit marks)
  }
}

fn choose_side(rows: Size, columns: Size) -> Size {
  require rows > 0, columns > 0
  claim 0 < result <= min(rows, columns)

  short = min(rows, columns)
  var best: Size = short, least = passes(rows, columns, short)
  for side in min_side..short {
    cost = passes(rows, columns, side)
    if cost < least { (best, least) = (side, cost) }
  }

  best
}

// Estimates the time that a cut would take, in passes over the matrix.
fn passes(rows: Size, columns: Size, side: Size) -> F64 {
  require side > 0

  for_short_runs = if side == min(rows, columns) { 0.0 } else { slow_run / F64(side) }
  for_runs = if max(rows, columns) < 2 * side { 0.0 } else { 1.0 + for_short_runs }
  1.0 + for_runs + margin_passes(rows, side) + margin_passes(columns, side)
}

// Any margin takes a pass, and a wide one takes several.
fn margin_passes(size: Size, side: Size) -> F64 {
  require side > 0

  margin = size % side
  if margin == 0 { 0.0 } else { 1.0 + passes_in_margin * F64(margin) / F64(size) }
}

// The runs of a matrix of squares. Each stays in the same row of a square, and goes to the square
// that mirrors its own.
type Mirror { down: Size, across: Size, side: Size, runs: Size }
  where down > 0, across > 0, side > 0
  claim @runs == @down * @side * @across

spec fn mirrored(run: Int, down: Int, across: Int, side: Int) -> Int {
  opaque
  row = row_of(run, down)
  cell(cell(column_of(run, down), column_of(row, side), side), row_of(row, side), across)
}

Mirror is Permutation {
  fn count(self) -> Size { @runs }
  spec fn source(self, at: Int) -> Int { mirrored(at, @down, @across, @side) }
  spec fn target(self, at: Int) -> Int { mirrored(at, @across, @down, @side) }

  inline fn next(self, at: Size) -> Size {
    proof mirrors_back(at, @down, @across, @side)
    row = at / @down
    (at % @down * @side + row % @side) * @across + row / @side
  }
}

fn transpose_in_squares<T: Plain>(
  edit items: [T],
  rows: Size,
  columns: Size,
  side: Size,
  edit buffer: [T],
  edit marks: [u64],
) {
  require items.size == rows * columns, 0 < side <= min(rows, columns)
  decreases 3 * halvings(items.size)
  claim is_transposed(items, old items, rows, columns)
  claim never panics except ["deep recursion"]
  claim terminates

  height = rows / side * side
  width = columns / side * side
  before = Row { body: width, margin: columns - width }
  after = Row { body: height, margin: rows - height }
  proof cut_fits(rows, columns, side)

  // This is what keeps the recursion in margins.stet shallow.
  prove before.margin <= before.body, after.margin <= after.body

  (squares, top) = (height * width, height * columns)

  margins.gather(edit items, before, 0, squares, edit buffer)
  spec gathered = items
  transpose_squares(edit items[..squares], rows / side, columns / side, side, edit marks)
  transpose_leftover(edit items[squares..top], height, before.margin, edit buffer, edit marks)
  transpose_leftover(edit items[top..], after.margin, columns, edit buffer, edit marks)
  spec parts = items
  margins.spread(edit items, after, 0, top, edit buffer)
  proof parts_join(items, parts, gathered, old items, before, after)
}

// Phases 2 and 3, for a matrix that's `down` by `across` squares.
fn transpose_squares<T: Plain>(
  edit items: [T],
  down: Size,
  across: Size,
  side: Size,
  edit marks: [u64],
) {
  require down > 0, across > 0, side > 0, down * side <= items.size, across * side <= items.size
  require (down * side).checked_mul(across * side) == items.size
  claim is_transposed(items, old items, down * side, across * side)
  claim never panics
  claim terminates

  width = across * side
  proof squares_hold_all(down, across, side)
  for i in 0..down {
    for j in 0..across {
      // The squares before this one are transposed, and the rest are as they were.
      invariant has_flipped(items, old items, across, side, i, j)

      spec earlier = items
      proof square_fits(down, across, side, i, j)
      tiles.transpose(edit items[i * side * width + j * side..], side, width)
      proof one_more_square(items, earlier, old items, down, across, side, i, j)
    }
  }

  spec flipped = items
  mirror = Mirror { down, across, side, runs: down * side * across }
  runs.permute(edit items, Layout { size: side }, mirror, :apply, edit marks)
  proof squares_join(items, flipped, old items, down, across, side)
}
