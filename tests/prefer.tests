// Names a preferred method as a user would, by the package's public names alone.
import transpose { Plan, Preference, Step, in_place, plan, useful_scratch }
import transpose { reorder, reorder_plan, useful_reorder_scratch }
import ../src/plain

const preferences: List<Preference?> = [none, :shuffles, :cycles]

test "a matrix is refused in the same words, whatever is preferred" {
  var items = plain.numbered(1, 5), scratch = [-1; 10]
  report = ("{in_place(edit items, 2, 3, edit scratch, each(preferences))}") catch e { "{e}" }
  expect report == "5 items don't make a matrix of 2 by 3"
  expect items == [0, 1, 2, 3, 4] and scratch == [-1; 10]
}

test "a call that names no preference can still be passed, or stored, as a function" {
  stored: fn(Size, Size, Size) -> Plan = plan
  expect stored(2, 3, 10) == Plan { method: :shuffles, scratch: 3 }
}

test "each step of a reordering takes the method that's preferred" {
  (prefer, method, first, second, most) = each<(Preference, transpose.Method, Size, Size, Size)>(
    (:shuffles, :shuffles, 6000, 12_000, 12_000),
    (:cycles, :cycles, 768, 0, 768),
  )

  photo = reorder_plan([4000, 6000, 3], [1, 0, 2], 12_000, prefer)
  expect photo.steps() == [
    Step { matrices: 4000, rows: 6000, columns: 3, run: 1, method, scratch: first },
    Step { matrices: 1, rows: 12_000, columns: 6000, run: 1, method, scratch: second },
  ]

  expect photo.scratch == most
  expect useful_reorder_scratch([4000, 6000, 3], [1, 0, 2], prefer) == most
}

test "a small array takes cycles if they're preferred" {
  var items = plain.numbered(4, 3), scratch = [-1; 10]
  followed = reorder(edit items, [2, 2, 3], [2, 0, 1], edit scratch, prefer: :cycles)
  expect followed.steps() == [Step { matrices: 1, rows: 4, columns: 3, run: 1, method: :cycles }]
  expect items == [0, 3, 6, 9, 1, 4, 7, 10, 2, 5, 8, 11] and scratch == [-1; 10]
}

test "longer runs keep cycles, though shuffles are preferred" {
  var items = plain.numbered(15, 64), scratch = List.filled(1000, -1)
  followed = reorder(edit items, [3, 5, 64], [1, 0, 2], edit scratch, prefer: :shuffles)
  expect followed.steps() == [Step { matrices: 1, rows: 3, columns: 5, run: 64, method: :cycles }]
  expect items[64] == 320 and scratch.all(item => item == -1)
}

test "an array is refused in the same words, whatever is preferred" {
  var items = plain.numbered(1, each(6, 5)), scratch = [-1; 10]
  prefer = each(preferences)
  report = ("{reorder(edit items, [2, 3], [0, 0], edit scratch, prefer)}") catch e { "{e}" }
  expect report == "the order doesn't name each axis exactly once"
  expect items == plain.numbered(1, items.size) and scratch == [-1; 10]
}

test "a preference changes only each step's method and scratch" (drawn: [u16; 3], spare: u32) {
  sides: List<Size> = drawn.map(side => Size(side))
  (order, prefer) = (each(plain.every_order(3)), each(preferences))
  expected = reorder_plan(sides, order, 0).steps().map(step => {
    if step.run > 1 { return step }
    alone = plan(step.rows, step.columns, spare, prefer)
    Step { ..step, method: alone.method, scratch: alone.scratch }
  })

  expect reorder_plan(sides, order, spare, prefer).steps() == expected
}

test "a call that's kept in a variable can leave out the preference" {
  planner = plan(_, _, _)
  expect "{planner(2, 3, 10)}" == "row and column shuffles, with 3 items of scratch"

  (useful, useful_for_array) = (useful_scratch(_, _), useful_reorder_scratch(_, _))
  array_planner = reorder_plan(_, _, _)
  expect useful(2, 3) == 3 and useful_for_array([2, 3], [1, 0]) == 3
  expect array_planner([2, 3], [1, 0], 10).scratch == 3

  var items = plain.numbered(2, 3), scratch = [-1; 10]
  (transposer, reorderer) = (in_place<Int>(_, _, _, _), reorder<Int>(_, _, _, _))
  expect transposer(edit items, 2, 3, edit scratch) == planner(2, 3, 10)
  expect items == [0, 3, 1, 4, 2, 5]
  _ = reorderer(edit items, [3, 2], [1, 0], edit scratch)
  expect items == plain.numbered(2, 3)
}
