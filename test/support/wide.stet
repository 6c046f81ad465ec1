// Fills and checks wide items, for the programs that test/wide.sh, wasm.sh and threads.sh build.

// Every F64 of the item at position p is p.
pub fn numbered<width>(size: Size) -> List<[F64; width]> {
  List.filled_by(size, at => [F64(at); width])
}

pub fn scratch<width>(size: Size) -> List<[F64; width]> { List.filled(size, [0.0; width]) }

// Panics unless the items are the transpose of a matrix that was numbered from `first`. Each cell
// of that matrix is a run of items.
pub fn expect_transposed<width>(
  items: [[F64; width]],
  rows: Size,
  columns: Size,
  run: Size = 1,
  first: Int = 0,
) {
  for at, item in items {
    from = first + (at / run % rows * columns + at / run / rows) * run + at % run
    if item.any(x => x != F64(from)) { panic("item {at} of {rows} by {columns} is wrong") }
  }
}
