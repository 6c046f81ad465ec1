// Cuts a matrix into squares, so that cycles move runs of neighboring items and not single ones.
//
// A single item costs a whole cache miss, but the items of a run share one.
// 1. Any columns that don't fill a square are gathered after the rest.
// 2. Each square is transposed where it lies, which turns each of its columns into a run.
// 3. The runs are moved along cycles.
// 4. The columns and rows that were left over are transposed as matrices of their own, and those
//    rows are spread out to where the answer's rows end.
// If the best square spans the short side, bands.stet takes these steps in fewer passes.

part proofs/cuts

import ./bands
import ./buffered
import ./grid { cell, column_of, is_transposed, moved, origin_of, row_of }
import ./halving { halvings }
import ./margins { Row }
import ./modular
import ./permutation { Permutation }
import ./runs { Layout }
import ./tiles

// The buffer that's used when the scratch is smaller.
pub const stack_items = 512

// A smaller square makes runs that are too short to be worth a try.
const min_side = 64

// How much of the spare scratch to ask for: room for up to 256 rows of a tall matrix, unless the
// sides have a common factor that's larger, or the stack's buffer has as much room.
pub fn useful_scratch(rows: Size, columns: Size, spare: Size) -> Size {
  require rows > 0, columns > 0

  short = min(rows, columns)
  piece_rows = min(spare / short, 256)
  if piece_rows * short <= stack_items { return 0 }
  common = rows.gcd(columns)
  if piece_rows > (if common >= 4 { common } else { 1 }) { piece_rows * short } else { 0 }
}

pub fn transpose<T: Plain>(edit items: [T], rows: Size, columns: Size, edit scratch: [T]) {
  require items.size == rows * columns, rows > 0, columns > 0
  claim is_transposed(items, old items, rows, columns)
  claim never panics except ["deep recursion"]
  claim terminates

  // An array has to be filled before it's used, and for wide items that costs as much as moving
  // them. So a small matrix gets a buffer that's little larger than itself.
  match items.size {
    0..=8 => transpose_small<T, 8>(edit items, rows, columns)
    9..=16 => transpose_small<T, 16>(edit items, rows, columns)
    17..=32 => transpose_small<T, 32>(edit items, rows, columns)
    33..=48 => transpose_small<T, 48>(edit items, rows, columns)
    49..=64 => transpose_small<T, 64>(edit items, rows, columns)
    65..=96 => transpose_small<T, 96>(edit items, rows, columns)
    97..=128 => transpose_small<T, 128>(edit items, rows, columns)
    129..=192 => transpose_small<T, 192>(edit items, rows, columns)
    193..=256 => transpose_small<T, 256>(edit items, rows, columns)
    257..=320 => transpose_small<T, 320>(edit items, rows, columns)
    321..=384 => transpose_small<T, 384>(edit items, rows, columns)
    else => transpose_large(edit items, rows, columns, edit scratch)
  }
}

// Being `simd` also keeps this from being inlined, which would add its buffer to the stack of every
// other call.
simd fn transpose_small<T: Plain, room>(edit items: [T], rows: Size, columns: Size) {
  require items.size == rows * columns, rows > 0, columns > 0, items.size <= room
  claim is_transposed(items, old items, rows, columns)
  claim never panics

  var stack = [items[0]; room]
  buffered.transpose(edit items, rows, columns, edit stack)
}

fn transpose_large<T: Plain>(edit items: [T], rows: Size, columns: Size, edit scratch: [T]) {
  require items.size == rows * columns, rows > 0, columns > 0
  claim is_transposed(items, old items, rows, columns)
  claim never panics except ["deep recursion"]
  claim terminates

  var marks = [u64(0); permutation.mark_words]
  if scratch.size > stack_items {
    transpose_with(edit items, rows, columns, edit scratch, edit marks)
  } else {
    var stack = [items[0]; stack_items]
    transpose_with(edit items, rows, columns, edit stack, edit marks)
  }
}

pub fn transpose_with<T: Plain>(
  edit items: [T],
  rows: Size,
  columns: Size,
  edit buffer: [T],
  edit marks: [u64],
) {
  require items.size == rows * columns

  // What a cut leaves over is less than half of the matrix, so the recursion is shallow.
  decreases 2 * halvings(items.size) + 1
  claim is_transposed(items, old items, rows, columns)
  claim never panics except ["deep recursion"]
  claim terminates

  short = min(rows, columns)
  if short <= 1 { return }

  if items.size <= buffer.size {
    return buffered.transpose(edit items, rows, columns, edit buffer)
  }

  side = choose_side(rows, columns)
  if side == short {
    // allow(deep-input): `decreases` is the limit, which is under 120.
    bands.transpose(edit items, rows, columns, edit buffer, edit marks)
  } else {
    transpose_in_squares(edit items, rows, columns, side, edit buffer, edit marks)
  }
}

fn choose_side(rows: Size, columns: Size) -> Size {
  require rows > 0, columns > 0
  claim 0 < result <= min(rows, columns)

  short = min(rows, columns)
  var best: Size = short, least = passes(rows, columns, short)
  for side in min_side..short {
    cost = passes(rows, columns, side)
    if cost < least { (best, least) = (side, cost) }
  }

  best
}

// Estimates the time that a cut would take, in passes over the matrix.
fn passes(rows: Size, columns: Size, side: Size) -> F64 {
  require side > 0

  for_short_runs = if side == min(rows, columns) { 0.0 } else { 128.0 / F64(side) }
  for_runs = if max(rows, columns) < 2 * side { 0.0 } else { 1.0 + for_short_runs }
  1.0 + for_runs + margin_passes(rows, side) + margin_passes(columns, side)
}

// Any margin takes a pass, and a wide one takes several.
fn margin_passes(size: Size, side: Size) -> F64 {
  require side > 0

  margin = size % side
  if margin == 0 { 0.0 } else { 1.0 + 16.0 * F64(margin) / F64(size) }
}

// The runs of a matrix of squares. Each stays in the same row of a square, and goes to the square
// that mirrors its own.
type Mirror { down: Size, across: Size, side: Size, runs: Size }
  where down > 0, across > 0, side > 0
  claim @runs == @down * @side * @across

spec fn mirrored(run: Int, down: Int, across: Int, side: Int) -> Int {
  opaque
  row = row_of(run, down)
  cell(cell(column_of(run, down), column_of(row, side), side), row_of(row, side), across)
}

Mirror is Permutation {
  fn count(self) -> Size { @runs }
  spec fn source(self, at: Int) -> Int { mirrored(at, @down, @across, @side) }
  spec fn target(self, at: Int) -> Int { mirrored(at, @across, @down, @side) }

  inline fn next(self, at: Size) -> Size {
    proof mirrors_back(at, @down, @across, @side)
    row = at / @down
    (at % @down * @side + row % @side) * @across + row / @side
  }
}

fn transpose_in_squares<T: Plain>(
  edit items: [T],
  rows: Size,
  columns: Size,
  side: Size,
  edit buffer: [T],
  edit marks: [u64],
) {
  require items.size == rows * columns, 0 < side <= min(rows, columns)
  decreases 2 * halvings(items.size)
  claim is_transposed(items, old items, rows, columns)
  claim never panics except ["deep recursion"]
  claim terminates

  height = rows / side * side
  width = columns / side * side
  before = Row { body: width, margin: columns - width }
  after = Row { body: height, margin: rows - height }
  proof cut_fits(rows, columns, side)

  // This is what keeps the recursion in margins.stet shallow.
  prove before.margin <= before.body, after.margin <= after.body

  (squares, top) = (height * width, height * columns)

  margins.gather(edit items, before, 0, squares, edit buffer)
  spec gathered = items
  transpose_squares(edit items[..squares], rows / side, columns / side, side, edit marks)
  transpose_with(edit items[squares..top], height, before.margin, edit buffer, edit marks)
  transpose_with(edit items[top..], after.margin, columns, edit buffer, edit marks)
  spec parts = items
  margins.spread(edit items, after, 0, top, edit buffer)
  proof parts_join(items, parts, gathered, old items, before, after)
}

// Steps 2 and 3, for a matrix that's `down` by `across` squares.
fn transpose_squares<T: Plain>(
  edit items: [T],
  down: Size,
  across: Size,
  side: Size,
  edit marks: [u64],
) {
  require down > 0, across > 0, side > 0, down * side <= items.size, across * side <= items.size
  require (down * side).checked_mul(across * side) == items.size
  claim is_transposed(items, old items, down * side, across * side)
  claim never panics
  claim terminates

  width = across * side
  proof squares_hold_all(down, across, side)
  for i in 0..down {
    for j in 0..across {
      // The squares before this one are transposed, and the rest are as they were.
      invariant has_flipped(items, old items, across, side, i, j)

      spec earlier = items
      proof square_fits(down, across, side, i, j)
      tiles.transpose(edit items[i * side * width + j * side..], side, width)
      proof one_more_square(items, earlier, old items, down, across, side, i, j)
    }
  }

  spec flipped = items
  mirror = Mirror { down, across, side, runs: down * side * across }
  runs.permute(edit items, Layout { size: side }, mirror, :apply, edit marks)
  proof squares_join(items, flipped, old items, down, across, side)
}
