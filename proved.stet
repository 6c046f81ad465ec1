// This file is only here for its proofs. It has no "pub module" line, so users can't import it.
import ./transpose { is_transpose }

// Whatever puts each item where `is_transpose` says, doing it twice restores the original.
pub proof fn twice_restores<T: Exact>(
  original: [T],
  once: [T],
  twice: [T],
  rows: Size,
  columns: Size,
) {
  require is_transpose(once, original, rows, columns), is_transpose(twice, once, columns, rows)

  claim identical(twice, original)

  prove every at in 0..original.size { identical(twice[at], original[at]) } by {
    r = at / columns
    c = at % columns
    item_moved(once, original, rows, columns, r, c)
    item_moved(twice, once, columns, rows, c, r)
  }
}

proof fn item_moved<T: Exact>(after: [T], before: [T], rows: Int, columns: Int, r: Int, c: Int) {
  require is_transpose(after, before, rows, columns), 0 <= r < rows, 0 <= c < columns

  claim 0 <= c * rows + r < after.size and 0 <= r * columns + c < before.size
  claim identical(after[c * rows + r], before[r * columns + c])
}
