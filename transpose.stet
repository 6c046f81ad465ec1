// Swaps a matrix's rows and columns inside the slice that holds it, or reorders an array's axes.

pub module

import ./src/common/grid
import ./src/cycles/cycles
import ./src/methods
import ./src/planner
import ./src/reorder/axes
import ./src/reorder/reorderings { batches_of }
import ./src/reorder/requests
import ./src/reorder/routes
import ./src/reorder/steps
import ./src/shuffles/shuffles
import ./src/tiles

pub type Method = planner.Method
pub type Plan = planner.Plan
pub type Preference = planner.Preference
pub type Refusal = requests.Refusal
pub type Reordering = reorderings.Reordering
pub type Sides = requests.Sides
pub type Step = steps.Step

// The slice doesn't have `rows * columns` items.
pub data WrongSize { rows: Size, columns: Size, size: Size }

WrongSize is Shown {
  fn text(self) -> Text {
    "{requests.items_dont(@size)} make a matrix of {@rows} by {@columns}"
  }
}

// Transposes a matrix that's stored row by row. Afterward the slice holds `columns` rows of `rows`
// items each, which is to say the same matrix, stored column by column. Returns the plan that it
// followed.
//
// `scratch` may have any size, even 0. What it holds doesn't matter, and may be overwritten.
//
// `prefer` may name a method for a rectangle, `:shuffles` or `:cycles`. Shuffles still need scratch
// for the longer side, and without it cycles run instead.
pub fn in_place<T: Plain>(
  edit items: [T],
  rows: Size,
  columns: Size,
  edit scratch: [T],
  prefer: Preference? = none,
) -> Plan fails WrongSize {
  claim if succeeds { is_transpose(items, old items, rows, columns) }
  claim fails == (rows * columns != items.size)
  claim if fails {
    identical(items, old items) and identical(scratch, old scratch)
  }

  claim if succeeds { result == plan(rows, columns, scratch.size, prefer) }
  claim if succeeds {
    identical(scratch[result.scratch..], (old scratch)[result.scratch..])
  }

  // The method that's reported is the one that ran. Cycles may use tiles for their squares.
  claim if succeeds { (shuffles.transpose called) == (result.method == :shuffles) }
  claim if succeeds { (cycles.transpose called) == (result.method == :cycles) }
  claim if succeeds and result.method != :cycles {
    (tiles.transpose called) == (result.method == :tiles)
  }

  claim never allocates
  claim never panics except ["deep recursion"]
  claim terminates

  if rows.checked_mul(columns) != items.size { fail WrongSize { rows, columns, size: items.size } }
  chosen = plan(rows, columns, scratch.size, prefer)
  methods.follow(chosen, edit items, rows, columns, edit scratch)
  prove every r in 0..rows {
    every c in 0..columns { grid.moved(items, c * rows + r, old items, r * columns + c) }
  } by {
    grid.cell_moved(items, old items, rows, columns, r, c)
  }

  chosen
}

// Says what `in_place` would do with a matrix of this shape, `spare` items of scratch and this
// preference.
pub fn plan(rows: Size, columns: Size, spare: Size, prefer: Preference? = none) -> Plan {
  claim result.scratch <= spare
  claim result.scratch <= max(rows, columns)  // It's never more than one row or column.
  claim if result.method is :nothing | :tiles { result.scratch == 0 }
  claim result == planner.plan(rows, columns, spare, prefer)
  claim never panics

  planner.plan(rows, columns, spare, prefer)
}

// The most scratch that a plan for this shape and preference would use. Any more would go
// untouched.
pub fn useful_scratch(rows: Size, columns: Size, prefer: Preference? = none) -> Size {
  claim every spare: Size { plan(rows, columns, spare, prefer).scratch <= result }
  claim plan(rows, columns, result, prefer).scratch == result
  claim never panics

  plan(rows, columns, 1 << 56, prefer).scratch
}

// The item at row r and column c of `before` is at row c and column r of `after`.
pub spec fn is_transpose<T: Exact>(after: [T], before: [T], rows: Int, columns: Int) -> Bool {
  before.size == rows * columns and after.size == before.size and every r in 0..rows {
    every c in 0..columns { identical(after[c * rows + r], before[r * columns + c]) }
  }
}

// Reorders the axes of an array whose last axis varies fastest. Axis k of the result is the
// original's axis `order[k]`, so 2 by 3 by 4, in the order 2, 0, 1, becomes 4 by 2 by 3. There may
// be 0 to 8 axes. Returns the plan that it followed.
//
// `scratch` may have any size, even 0. What it holds doesn't matter, and may be overwritten.
//
// `prefer` is as for `in_place`, and applies to each step with runs of 1.
pub fn reorder<T: Plain>(
  edit items: [T],
  sides: [Size],
  order: [Int],
  edit scratch: [T],
  prefer: Preference? = none,
) -> Reordering fails Refusal {
  claim if succeeds { is_reordered(items, old items, sides, order) }
  claim succeeds == (requests.is_valid(sides, order) and axes.size_of(sides) == items.size)
  claim if fails Refusal(refusal) { requests.is_first(refusal, sides, order) }
  claim if fails {
    identical(items, old items) and identical(scratch, old scratch)
  }

  claim if succeeds { result == reorder_plan(sides, order, scratch.size, prefer) }
  claim if succeeds {
    identical(scratch[result.scratch..], (old scratch)[result.scratch..])
  }

  // The steps that are reported are the ones that ran, in that order.
  claim if succeeds { steps.follow.calls.size == result.steps().size }
  claim before steps.follow(step) {
    reorder_plan(sides, order, (old scratch).size, prefer).steps().get(steps.follow.calls.size)
      == step
  }

  claim never allocates
  claim never panics except ["deep recursion"]
  claim terminates

  requests.check_slice(items.size, sides, order)
  chosen = reorderings.plan(sides, order, scratch.size, prefer)
  proof reorderings.plan_reorders(sides, order, scratch.size, prefer)
  reorderings.follow(chosen, edit items, edit scratch)
  chosen
}

// Says what `reorder` would do with such an array, `spare` items of scratch and this preference.
pub fn reorder_plan(
  sides: [Size],
  order: [Int],
  spare: Size,
  prefer: Preference? = none,
) -> Reordering fails Refusal {
  claim succeeds == requests.is_valid(sides, order)
  claim if fails Refusal(refusal) { requests.is_first(refusal, sides, order) }
  claim if succeeds { result.sides() == order.map(axis => sides[axis]) }
  claim if succeeds {
    reorderings.are_planned(result.steps(), spare, prefer, result.scratch)
  }

  // Neither the scratch that's offered nor the preference changes what the steps transpose.
  claim if succeeds {
    batches_of(result.steps()) == batches_of(reorderings.plan(sides, order, 0, none).steps())
  }

  claim if succeeds {
    every batch in batches_of(result.steps()) { routes.is_allowed(batch, axes.size_of(sides)) }
  }

  claim if succeeds and sides.has(0) { result.steps().is_empty() }
  claim never allocates
  claim never panics

  _ = requests.check(sides, order)
  reorderings.plan(sides, order, spare, prefer)
}

// The most scratch that a plan for this reordering and preference would use. Any more would go
// untouched.
pub fn useful_reorder_scratch(sides: [Size], order: [Int], prefer: Preference? = none) -> Size
    fails Refusal {
  claim succeeds == requests.is_valid(sides, order)
  claim if fails Refusal(refusal) { requests.is_first(refusal, sides, order) }
  claim if succeeds {
    every spare: Size { reorder_plan(sides, order, spare, prefer).scratch <= result }
  }

  claim if succeeds { reorder_plan(sides, order, result, prefer).scratch == result }
  claim never allocates
  claim never panics

  most = reorder_plan(sides, order, 1 << 56, prefer).scratch
  proof reorderings.most_is_taken(sides, order, most, prefer)
  prove every spare: Size {
    reorderings.plan(sides, order, spare, prefer).scratch <= most
  } by {
    reorderings.most_is_taken(sides, order, spare, prefer)
  }

  most
}

// Each item of `before` is in `after` where its coordinates put it, once they're taken in this
// order.
pub spec fn is_reordered<T: Exact>(after: [T], before: [T], sides: [Size], order: [Int]) -> Bool {
  axes.is_reordered(after, before, sides, order)
}
