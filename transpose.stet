// Swaps a matrix's rows and columns inside the slice that holds it.

pub module

import ./src/cuts
import ./src/grid
import ./src/methods
import ./src/planner
import ./src/requests
import ./src/shuffles
import ./src/tiles

pub type Method = planner.Method
pub type Plan = planner.Plan

// The slice doesn't have `rows * columns` items.
pub data WrongSize { rows: Size, columns: Size, size: Size }

WrongSize is Shown {
  fn text(self) -> Text {
    "{requests.items_dont(@size)} make a matrix of {@rows} by {@columns}"
  }
}

// Transposes a matrix that's stored row by row. Afterward the slice holds `columns` rows of `rows`
// items each, which is to say the same matrix, stored column by column. Returns the plan that it
// followed.
//
// `scratch` may have any size, even 0. What it holds doesn't matter, and may be overwritten.
pub fn in_place<T: Plain>(edit items: [T], rows: Size, columns: Size, edit scratch: [T]) -> Plan
    fails WrongSize {
  claim if succeeds { is_transpose(items, old items, rows, columns) }
  claim fails == (rows * columns != items.size)
  claim if fails {
    identical(items, old items) and identical(scratch, old scratch)
  }

  claim if succeeds { result == plan(rows, columns, scratch.size) }
  claim if succeeds {
    identical(scratch[result.scratch..], (old scratch)[result.scratch..])
  }

  // The method that's reported is the one that ran. Cycles may use tiles for their squares.
  claim if succeeds { (shuffles.transpose called) == (result.method == :shuffles) }
  claim if succeeds { (cuts.transpose called) == (result.method == :cycles) }
  claim if succeeds and result.method != :cycles {
    (tiles.transpose called) == (result.method == :tiles)
  }

  claim never allocates
  claim never panics except ["deep recursion"]
  claim terminates

  if rows.checked_mul(columns) != items.size { fail WrongSize { rows, columns, size: items.size } }
  chosen = plan(rows, columns, scratch.size)
  methods.follow(chosen, edit items, rows, columns, edit scratch)
  prove every r in 0..rows {
    every c in 0..columns { grid.moved(items, c * rows + r, old items, r * columns + c) }
  } by {
    grid.cell_moved(items, old items, rows, columns, r, c)
  }

  chosen
}

// Says what `in_place` would do with a matrix of this shape, and `spare` items of scratch.
pub fn plan(rows: Size, columns: Size, spare: Size) -> Plan {
  claim result.scratch <= spare
  claim result.scratch <= max(rows, columns)  // It's never more than one row or column.
  claim if result.method is :nothing | :tiles { result.scratch == 0 }
  claim result == planner.plan(rows, columns, spare)
  claim never panics

  planner.plan(rows, columns, spare)
}

// The most scratch that a plan for this shape would use. Any more would go untouched.
pub fn useful_scratch(rows: Size, columns: Size) -> Size {
  claim every spare: Size { plan(rows, columns, spare).scratch <= result }
  claim plan(rows, columns, result).scratch == result
  claim never panics

  plan(rows, columns, 1 << 56).scratch
}

// The item at row r and column c of `before` is at row c and column r of `after`.
pub spec fn is_transpose<T: Exact>(after: [T], before: [T], rows: Int, columns: Int) -> Bool {
  before.size == rows * columns and after.size == before.size and every r in 0..rows {
    every c in 0..columns { identical(after[c * rows + r], before[r * columns + c]) }
  }
}
