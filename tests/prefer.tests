// Names a preferred method as a user would, by the package's public names alone.
import transpose { Plan, Preference, Step, in_place, plan, useful_scratch }
import transpose { reorder, reorder_plan, useful_reorder_scratch }
import ../src/plain

const preferences: List<Preference?> = [none, :shuffles, :cycles]

test "a matrix is refused in the same words, whatever is preferred" {
  var items = plain.numbered(1, 5), scratch = [-1; 10]
  report = ("{in_place(edit items, 2, 3, edit scratch, each(preferences))}") catch e { "{e}" }
  expect report == "5 items don't make a matrix of 2 by 3"
  expect items == [0, 1, 2, 3, 4] and scratch == [-1; 10]
}

test "a call that names no preference can still be passed, or stored, as a function" {
  stored: fn(Size, Size, Size) -> Plan = plan
  expect stored(2, 3, 10) == Plan { method: :shuffles, scratch: 3 }
}

test "an array is refused in the same words, whatever is preferred" {
  var items = plain.numbered(1, each(6, 5)), scratch = [-1; 10]
  prefer = each(preferences)
  report = ("{reorder(edit items, [2, 3], [0, 0], edit scratch, prefer)}") catch e { "{e}" }
  expect report == "the order doesn't name each axis exactly once"
  expect items == plain.numbered(1, items.size) and scratch == [-1; 10]
}

test "a call that's kept in a variable can leave out the preference" {
  planner = plan(_, _, _)
  expect "{planner(2, 3, 10)}" == "row and column shuffles, with 3 items of scratch"

  (useful, useful_for_array) = (useful_scratch(_, _), useful_reorder_scratch(_, _))
  array_planner = reorder_plan(_, _, _)
  expect useful(2, 3) == 3 and useful_for_array([2, 3], [1, 0]) == 3
  expect array_planner([2, 3], [1, 0], 10).scratch == 3

  var items = plain.numbered(2, 3), scratch = [-1; 10]
  (transposer, reorderer) = (in_place<Int>(_, _, _, _), reorder<Int>(_, _, _, _))
  expect transposer(edit items, 2, 3, edit scratch) == planner(2, 3, 10)
  expect items == [0, 3, 1, 4, 2, 5]
  _ = reorderer(edit items, [3, 2], [1, 0], edit scratch)
  expect items == plain.numbered(2, 3)
}
