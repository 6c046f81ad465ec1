// This file is only here for its proofs. It has no "pub module" line, so users can't import it.
import ./transpose { WrongSize, is_transpose }

// Transposing twice succeeds and restores the original, whatever scratch each call is given.
pub fn there_and_back<T: Plain>(
  edit items: [T],
  rows: Size,
  columns: Size,
  edit first: [T],
  edit second: [T],
) fails WrongSize {
  claim fails == (rows * columns != items.size)
  claim identical(items, old items)

  _ = transpose.in_place(edit items, rows, columns, edit first)
  spec once = items
  _ = transpose.in_place(edit items, columns, rows, edit second)
  proof twice_restores(old items, once, items, rows, columns)
}

// Whatever puts each item where `is_transpose` says, doing it twice restores the original.
pub proof fn twice_restores<T: Exact>(
  original: [T],
  once: [T],
  twice: [T],
  rows: Size,
  columns: Size,
) {
  require is_transpose(once, original, rows, columns), is_transpose(twice, once, columns, rows)

  claim identical(twice, original)

  prove every at in 0..original.size { identical(twice[at], original[at]) } by {
    r = at / columns
    c = at % columns
    item_moved(once, original, rows, columns, r, c)
    item_moved(twice, once, columns, rows, c, r)
  }
}

proof fn item_moved<T: Exact>(after: [T], before: [T], rows: Int, columns: Int, r: Int, c: Int) {
  require is_transpose(after, before, rows, columns), 0 <= r < rows, 0 <= c < columns

  claim 0 <= c * rows + r < after.size and 0 <= r * columns + c < before.size
  claim identical(after[c * rows + r], before[r * columns + c])
}
