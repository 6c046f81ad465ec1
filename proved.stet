// This file is only here for its proofs. It has no "pub module" line, so users can't import it.
import ./src/common/grid
import ./src/reorder/axes { is_inverse, position }
import ./src/reorder/requests
import ./transpose { Preference, Refusal, WrongSize, is_reordered, is_transpose }

// Transposing twice succeeds and restores the original, whatever scratch and preference each call
// is given.
pub fn there_and_back<T: Plain>(
  edit items: [T],
  rows: Size,
  columns: Size,
  edit first: [T],
  edit second: [T],
  first_prefer: Preference?,
  second_prefer: Preference?,
) fails WrongSize {
  claim fails == (rows * columns != items.size)
  claim identical(items, old items)

  _ = transpose.in_place(edit items, rows, columns, edit first, first_prefer)
  spec once = items
  _ = transpose.in_place(edit items, columns, rows, edit second, second_prefer)
  proof twice_restores(old items, once, items, rows, columns)
}

// Whatever puts each item where `is_transpose` says, doing it twice restores the original.
pub proof fn twice_restores<T: Exact>(
  original: [T],
  once: [T],
  twice: [T],
  rows: Size,
  columns: Size,
) {
  require is_transpose(once, original, rows, columns), is_transpose(twice, once, columns, rows)

  claim identical(twice, original)

  prove every at in 0..original.size { identical(twice[at], original[at]) } by {
    r = at / columns
    c = at % columns
    item_moved(once, original, rows, columns, r, c)
    item_moved(twice, once, columns, rows, c, r)
  }
}

proof fn item_moved<T: Exact>(after: [T], before: [T], rows: Int, columns: Int, r: Int, c: Int) {
  require is_transpose(after, before, rows, columns), 0 <= r < rows, 0 <= c < columns

  claim 0 <= c * rows + r < after.size and 0 <= r * columns + c < before.size
  claim identical(after[c * rows + r], before[r * columns + c])
}

// Without scratch for the longer side, a preference leaves the plan as it is.
pub proof fn preference_needs_room(rows: Size, columns: Size, spare: Size, prefer: Preference) {
  require spare < max(rows, columns)

  claim transpose.plan(rows, columns, spare, prefer) == transpose.plan(rows, columns, spare)
}

// After a reordering, the inverse order succeeds and restores the original, with any scratch and
// preferences.
pub fn reordered_and_back<T: Plain>(
  edit items: [T],
  sides: [Size],
  order: [Int],
  back: [Int],
  edit first: [T],
  edit second: [T],
  first_prefer: Preference?,
  second_prefer: Preference?,
) fails Refusal {
  proved require is_inverse(back, order)
  claim succeeds == (requests.is_valid(sides, order) and axes.size_of(sides) == items.size)
  claim identical(items, old items)

  plan = transpose.reorder(edit items, sides, order, edit first, first_prefer)
  spec once = items
  proof inverse_is_valid(plan.sides(), sides, order, back)
  _ = transpose.reorder(edit items, plan.sides(), back, edit second, second_prefer)
  proof inverse_restores(old items, once, items, plan.sides(), sides, order, back)
}

proof fn inverse_is_valid(new_sides: [Size], sides: [Size], order: [Int], back: [Int]) {
  require requests.is_valid(sides, order), is_inverse(back, order)
  require axes.are_new_sides(new_sides, sides, order)

  claim requests.is_valid(new_sides, back), axes.size_of(new_sides) == axes.size_of(sides)

  prove every k in 0..back.size { back.has(k) } by { prove back[order[k]] == k }

  axes.has_no_room_for_more(back, back.size)
  axes.volume_carries(new_sides, sides, order, 0, order.size)
  axes.volume_ignores_order(sides, order, range_list(0, sides.size))
}

proof fn inverse_restores<T: Exact>(
  original: [T],
  once: [T],
  twice: [T],
  new_sides: [Size],
  sides: [Size],
  order: [Int],
  back: [Int],
) {
  require axes.are_new_sides(new_sides, sides, order), order.size == sides.size
  require is_inverse(back, order)
  require is_reordered(once, original, sides, order), is_reordered(twice, once, new_sides, back)

  claim identical(twice, original)

  axes.is_empty_if_a_side_is(sides)
  prove every p in 0..original.size { identical(twice[p], original[p]) } by {
    axes.position_returns(p, new_sides, sides, order, back, back.size)
    axes.starts_in_place(p, sides, sides.size)
  }
}

// This checks `is_reordered` itself against plain indexes, for a volume in the order 2, 0, 1.
pub proof fn last_axis_comes_first<T: Exact>(
  after: [T],
  before: [T],
  sides: [Size],
  i: Int,
  j: Int,
  k: Int,
) {
  require sides.size == 3, is_reordered(after, before, sides, [2, 0, 1])
  require 0 <= i < sides[0], 0 <= j < sides[1], 0 <= k < sides[2]

  claim grid.moved(
    after,
    (k * sides[0] + i) * sides[1] + j,
    before,
    (i * sides[1] + j) * sides[2] + k,
  )

  (a, b, c) = (sides[0], sides[1], sides[2])
  p = (i * b + j) * c + k

  grid.cell_in(i, j, a, b)
  grid.cell_in(i * b + j, k, a * b, c)
  grid.cell_in(i, j * c + k, a, b * c)
  grid.cell_is(0, i, a)
  prove axes.coordinate(p, sides, 2) == k
  prove position(p, sides, [2, 0, 1]) == (k * a + i) * b + j
}
