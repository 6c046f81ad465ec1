// Transposes a matrix whose items are runs, by moving them along cycles of positions.
//
// The first and last runs stay put, and any other position p gets the run from
// `p * columns % last`.
import ./grid { origin_of }
import ./modular { Multiplier }
import ./permutation { Direction, Permutation }
import ./runs { Layout }

// The permutation of all the positions but the last.
type Transposition { rows: Size, columns: Size, last: Size, multiplier: Multiplier }
  claim @last == @rows * @columns - 1, @multiplier.is_for(@columns, @last)

Transposition is Permutation {
  fn count(self) -> Size { @last }
  spec fn source(self, at: Int) -> Int { origin_of(at, @rows, @columns) }
  spec fn target(self, at: Int) -> Int { origin_of(at, @columns, @rows) }

  inline fn next(self, at: Size) -> Size {
    proof is_product(at, @rows, @columns)
    proof modular.product_is(@multiplier, @columns, @last, at)
    @multiplier.times(at)
  }
}

proof fn is_product(p: Int, rows: Int, columns: Int) {
  spec last = rows * columns - 1
  spec origin = origin_of(p, rows, columns)

  require rows >= 0, 0 <= p < last

  claim origin == p * columns % last, origin_of(origin, columns, rows) == p

  grid.origin_in(p, rows, columns)
  grid.position_in(p, columns, rows)
  grid.cell_in(p % rows, p / rows, rows, columns)
  last_stays(columns, rows)
  prove p * columns == p / rows * last + origin
  grid.cell_is(p / rows, origin, last)
  grid.position_is(p * columns, last)
}

proof fn last_stays(rows: Int, columns: Int) {
  require rows > 0, columns > 0

  claim origin_of(rows * columns - 1, rows, columns) == rows * columns - 1

  grid.cell_in(columns - 1, rows - 1, columns, rows)
  grid.cell_in(rows - 1, columns - 1, rows, columns)
}

// Each position of the matrix holds `run` items, which stay together. After every `rows` positions,
// which is a row of the answer, there are `gap` items that stay put.
pub fn transpose<T: Plain>(
  edit items: [T],
  rows: Size,
  columns: Size,
  run: Size,
  gap: Size,
  direction: Direction,
  edit marks: [u64],
) {
  require (rows * run + gap).checked_mul(columns) == items.size

  if min(rows, columns) <= 1 { return }
  last = rows * columns - 1
  order = Transposition { rows, columns, last, multiplier: Multiplier(columns, last) }
  runs.permute(edit items, Layout { size: run, per_row: rows, gap }, order, direction, edit marks)
}
