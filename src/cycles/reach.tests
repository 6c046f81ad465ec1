// Cases that follow cycles, for other tests to share.
//
// The plan can say `:cycles` of a matrix that follows none, such as one that fits in the buffer. So
// the test here fails if a change to the cuts leaves one of these cases with none to follow.
import ../common/permutation
import ../planner
import ./cuts
import ./cycles

// Rows, columns and spare scratch.
pub const cycle_cases: List<(Size, Size, Size)> = [
  (13, 171, 0),    // a wide band of pieces that go through the buffer, and columns left over
  (171, 13, 0),    // the same, but tall
  (24, 96, 0),     // a band of squares
  (4099, 3, 0),    // several bands, with gaps between their runs
  (5, 4001, 700),  // several bands, through the caller's scratch
  (128, 192, 0),   // squares that span neither side
]

// Only a walk along cycles writes to the marks.
fn follows_cycles(rows: Size, columns: Size, spare: Size) -> Bool {
  plan = planner.plan(rows, columns, spare)
  var items = List.filled(rows * columns, 0), marks = [u64(0); permutation.mark_words]
  var buffer = List.filled(max(plan.scratch, cycles.stack_items), 0)

  // Like the method itself, this cuts only what doesn't fit in the buffer.
  cuts.transpose_leftover(edit items, rows, columns, edit buffer, edit marks)
  plan.method == :cycles and marks.any(word => word != 0)
}

test "the cases for cycles follow them, there and back" {
  (rows, columns, spare) = each(cycle_cases)
  expect follows_cycles(rows, columns, spare) and follows_cycles(columns, rows, spare)
}

expect not follows_cycles(13, 17, 0)
