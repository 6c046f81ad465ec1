// Runs each method on over 2^32 bytes, where positions outgrow 32 bits and rows outnumber the
// marks. It needs 4.4 GB of memory, and a few minutes.
import transpose { Method, Preference }
import ../bench/scrambling { scrambled }

fn check(rows: Size, columns: Size, how: Str, run: fn(edit [u8])) {
  var items = List.filled_by(rows * columns, at => u8(scrambled(at, 8)))
  start = Clock.monotonic()
  run(edit items)
  Console.print("{rows} by {columns}: {how}, in {Clock.monotonic() - start}")
  for c in 0..columns {
    for r, item in items.chunk(c, rows) {
      if item != u8(scrambled(r * columns + c, 8)) { panic("row {r}, column {c} was misplaced") }
    }
  }
}

fn check_planned(
  method: Method,
  rows: Size,
  columns: Size,
  spare: Size,
  prefer: Preference? = none,
) {
  check(rows, columns, "{transpose.plan(rows, columns, spare, prefer)}", (edit items) => {
    var scratch = List.filled(spare, u8(0))
    plan = transpose.in_place(edit items, rows, columns, edit scratch, prefer) catch e {
      panic("{e}")
    }

    if plan.method != method { panic("this case is for {method.name}, but it took {plan}") }
  })
}

// Swaps the first two of three axes.
fn check_reorder(rows: Size, columns: Size, run: Size) {
  var items = List.filled_by(rows * columns * run, at => u8(scrambled(at, 8))), scratch = List<u8>()
  start = Clock.monotonic()
  plan = transpose.reorder(edit items, [rows, columns, run], [1, 0, 2], edit scratch) catch e {
    panic("{e}")
  }

  Console.print("{rows} by {columns} by {run}: {plan}, in {Clock.monotonic() - start}")
  for c in 0..columns {
    for r in 0..rows {
      for i, item in items.chunk(c * rows + r, run) {
        if item != u8(scrambled((r * columns + c) * run + i, 8)) {
          panic("row {r}, column {c} was misplaced")
        }
      }
    }
  }
}

fn main() {
  check_planned(:tiles, 65_537, 65_537, 0)
  check_planned(:shuffles, 65_537, 65_539, 65_539)
  check_planned(:shuffles, 66_000, 65_700, 66_000, prefer: :shuffles)
  check_planned(:cycles, 66_000, 65_700, 0)
  check_planned(:cycles, 1_431_655_777, 3, 4096)
  check_planned(:cycles, 65_537, 65_539, 0)
  check_planned(:cycles, 4_000_037, 1091, 4_000_037, prefer: :cycles)
  check_reorder(8191, 8209, 64)
  check_reorder(40_000, 36_001, 3)
}
