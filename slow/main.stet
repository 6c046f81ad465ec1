// Runs each method on over 2^32 bytes, where positions outgrow 32 bits and rows outnumber the
// marks. It needs 4.4 GB of memory, and a few minutes.
import transpose

// Bytes have to repeat, so they're scrambled. A misplaced one is noticed 255 times in 256.
fn byte_at(position: Int) -> u8 { u8((u64(position) *% 0x9e37_79b9_7f4a_7c15) >> 56) }

fn check(rows: Size, columns: Size, spare: Size) {
  var items = List.filled_by(rows * columns, at => byte_at(at)), scratch = List.filled(spare, u8(0))
  start = Clock.monotonic()
  plan = transpose.in_place(edit items, rows, columns, edit scratch)
  Console.print("{rows} by {columns}: {plan}, in {Clock.monotonic() - start}")
  for c in 0..columns {
    for r, item in items.chunk(c, rows) {
      if item != byte_at(r * columns + c) { panic("row {r}, column {c} was misplaced") }
    }
  }
}

fn main() {
  check(65_537, 65_537, 0)
  check(65_537, 65_539, 65_539)
  check(66_000, 65_700, 66_000)
  check(66_000, 65_700, 0)
  check(1_431_655_777, 3, 4096)
  check(65_537, 65_539, 0)
}
