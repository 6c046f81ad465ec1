// Makes a call for another test, and checks what has to hold of every call.
//
// The item at position p starts as p, and the scratch starts full of -1.
import transpose { Plan, Preference, Reordering }
import ../src/plain

pub const preferences: List<Preference?> = [none, :shuffles, :cycles]

// What a call left behind, and the plan that it returned.
pub data Outcome<P> { items: List<Int>, scratch: List<Int>, plan: P }

// How many items of scratch were overwritten.
pub fn Outcome.scratch_used(self) -> Size { @scratch.count(item => item != -1) }

pub fn in_place(
  rows: Size,
  columns: Size,
  spare: Size,
  prefer: Preference? = none,
) -> Outcome<Plan> {
  var items = plain.numbered(rows, columns), scratch = List.filled(spare, -1)
  expected = plain.transposed(items, rows, columns)
  plan = transpose.in_place(edit items, rows, columns, edit scratch, prefer)
  expect items == expected
  expect plan == transpose.plan(rows, columns, spare, prefer)
  expect plan.scratch <= min(spare, max(rows, columns))
  expect scratch[plan.scratch..].all(item => item == -1)
  Outcome { items, scratch, plan }
}

pub fn reorder(
  sides: [Size],
  order: [Int],
  spare: Size,
  prefer: Preference? = none,
) -> Outcome<Reordering> {
  var items = plain.numbered(1, plain.size_of(sides)), scratch = List.filled(spare, -1)
  expected = plain.reordered(items, sides, order)
  plan = transpose.reorder(edit items, sides, order, edit scratch, prefer)
  expect items == expected
  expect plan == transpose.reorder_plan(sides, order, spare, prefer)
  expect plan.sides() == order.map(axis => sides[axis])
  expect plan.scratch == (plan.steps().map(step => step.scratch).max() else 0)
  expect plan.scratch <= spare and scratch[plan.scratch..].all(item => item == -1)
  Outcome { items, scratch, plan }
}
