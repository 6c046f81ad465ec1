// Times the package on matrices of F64, and checks every item of every answer.
//
// With no arguments, it tries a range of shapes, the largest of which takes 1.6 GB with its copy.
// To try one shape and leave out the copy, pass ROWS COLUMNS SCRATCH.
import transpose

const shapes: List<(Size, Size)> = [
  (10_007, 10_007),
  (8192, 8192),
  (9973, 10_007),
  (12_000, 8000),
  (4096, 16_384),
  (1009, 100_003),
  (500_009, 101),
  (20_000_003, 3),
]

fn numbered(size: Size) -> List<F64> { List.filled_by(size, at => F64(at)) }

fn time_per_item(size: Size, work: fn()) -> Text {
  start = Clock.monotonic()
  work()
  seconds = (Clock.monotonic() - start).float_seconds()
  "{(seconds * 1e9 / F64(max(size, 1))).to_fixed(2).pad_start(6)} ns an item"
}

// Checks the transpose of a numbered matrix.
fn check(items: [F64], rows: Size, columns: Size) {
  for c in 0..columns {
    for r, item in items.chunk(c, rows) {
      if item != F64(r * columns + c) { panic("row {r}, column {c} was misplaced") }
    }
  }
}

fn time_in_place(rows: Size, columns: Size, spare: Size) {
  var items = numbered(rows * columns), scratch = List.filled(spare, -1.0)
  time = time_per_item(items.size, () => {
    _ = transpose.in_place(edit items, rows, columns, edit scratch) catch e { panic("{e}") }
  })

  check(items, rows, columns)
  Console.print("{time}  {transpose.plan(rows, columns, spare)}")
}

// The obvious loop, which needs a second matrix. Allocating that isn't timed.
fn time_copy(rows: Size, columns: Size) {
  items = numbered(rows * columns)
  var out = List.filled(items.size, -1.0)
  time = time_per_item(items.size, () => {
    for r in 0..rows {
      for c in 0..columns { out[c * rows + r] = items[r * columns + c] }
    }
  })

  check(out, rows, columns)
  Console.print("{time}  a plain copy, for comparison")
}

fn time_every_shape() {
  for (rows, columns) in shapes {
    Console.print("{rows.with_commas()} by {columns.with_commas()}")
    time_copy(rows, columns)
    var plans = List<transpose.Plan>()
    for spare in [transpose.useful_scratch(rows, columns), 4096, 0] {
      plan = transpose.plan(rows, columns, spare)
      if not plans.has(plan) { time_in_place(rows, columns, spare) }
      plans.push(plan)
    }
  }
}

fn main() -> u8 {
  match Env.args().map(arg => Size.of(try arg.to_int())) {
    [] => time_every_shape()
    [some(rows), some(columns), some(spare)] => time_in_place(rows, columns, spare)
    else => {
      Log.line("usage: bench [ROWS COLUMNS SCRATCH]")
      return 2
    }
  }

  0
}
