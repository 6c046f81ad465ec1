// Transposes a matrix whose items are runs, by moving them along cycles of positions.
//
// The first and last runs stay put, and any other position p gets the run from
// `p * columns % last`.
import ./modular
import ./permutation { Direction }
import ./runs

// Each position of the matrix holds `run` items, which stay together. After every `rows` positions,
// which is a row of the answer, there are `gap` items that stay put.
pub fn transpose<T: Plain>(
  edit items: [T],
  rows: Size,
  columns: Size,
  run: Size,
  gap: Size,
  direction: Direction,
  edit marks: [u64],
) {
  require (rows * run + gap).checked_mul(columns) == items.size

  if min(rows, columns) <= 1 { return }
  last = rows * columns - 1
  multiplier = modular.Multiplier.new(columns, last)
  runs.permute(
    edit items,
    last,
    run,
    p => p * run + if gap == 0 { 0 } else { p / rows * gap },
    p => multiplier.times(p),
    direction,
    edit marks,
  )
}
