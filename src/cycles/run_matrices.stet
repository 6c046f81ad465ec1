// Transposes a matrix whose items are runs, by moving them along cycles of positions.
//
// The first and last runs stay put, and any other position p gets the run from
// `p * columns % last`.

part proofs/run_matrices

import ../common/grid { moved, origin_of }
import ../common/modular { Multiplier }
import ../common/permutation { Direction, Permutation }
import ./runs { Layout }

// The permutation of all the positions but the last.
type Transposition { rows: Size, columns: Size, last: Size, multiplier: Multiplier }
  claim @last == @rows * @columns - 1, @multiplier.is_for(@columns, @last)

Transposition is Permutation {
  fn count(self) -> Size { @last }
  spec fn source(self, at: Int) -> Int { origin_of(at, @rows, @columns) }
  spec fn target(self, at: Int) -> Int { origin_of(at, @columns, @rows) }

  inline fn next(self, at: Size) -> Size {
    proof is_product(at, @rows, @columns)
    proof modular.product_is(@multiplier, @columns, @last, at)
    @multiplier.times(at)
  }
}

// What `transpose` does. `run_moved` says it item by item.
pub spec fn is_transposed<T: Exact>(
  later: [T],
  earlier: [T],
  rows: Size,
  columns: Size,
  run: Size,
  gap: Size,
) -> Bool {
  rows > 0
    and run > 0
    and Layout { size: run, per_row: rows, gap }.is_permuted(
      later,
      earlier,
      rows * columns,
      k => origin_of(k, rows, columns),
    )
}

// Each position of the matrix holds `run` items, which stay together. After every `rows` positions,
// which is a row of the answer, there are `gap` items that stay put.
pub fn transpose<T: Plain>(
  edit items: [T],
  rows: Size,
  columns: Size,
  run: Size,
  gap: Size,
  direction: Direction,
  edit marks: [u64],
) {
  require rows > 0, columns > 0, run > 0, rows * run + gap <= items.size
  require (rows * run + gap) * columns == items.size
  claim match direction {
    :apply => is_transposed(items, old items, rows, columns, run, gap)
    :undo => is_transposed(old items, items, rows, columns, run, gap)
  }

  claim never panics
  claim terminates

  layout = Layout { size: run, per_row: rows, gap }
  proof ends_stay(layout, rows, columns, items.size)

  if min(rows, columns) <= 1 { return }
  last = rows * columns - 1
  moves = Transposition { rows, columns, last, multiplier: Multiplier(columns, last) }
  runs.permute(edit items, layout, moves, direction, edit marks)
}
