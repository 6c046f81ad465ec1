// A call can be kept in a variable, or passed on, without its preference.
import transpose { Plan, in_place, plan, useful_scratch }
import transpose { reorder, reorder_plan, useful_reorder_scratch }
import ../src/plain

test "a call that names no preference can still be passed, or stored, as a function" {
  stored: fn(Size, Size, Size) -> Plan = plan
  expect stored(2, 3, 10) == Plan { method: :shuffles, scratch: 3 }
}

test "a call that's kept in a variable can leave out the preference" {
  planner = plan(_, _, _)
  expect "{planner(2, 3, 10)}" == "row and column shuffles, with 3 items of scratch"

  (useful, useful_for_array) = (useful_scratch(_, _), useful_reorder_scratch(_, _))
  array_planner = reorder_plan(_, _, _)
  expect useful(2, 3) == 3 and useful_for_array([2, 3], [1, 0]) == 3
  expect array_planner([2, 3], [1, 0], 10).scratch == 3

  var items = plain.numbered(2, 3), scratch = [-1; 10]
  (transposer, reorderer) = (in_place<Int>(_, _, _, _), reorder<Int>(_, _, _, _))
  expect transposer(edit items, 2, 3, edit scratch) == planner(2, 3, 10)
  expect items == [0, 3, 1, 4, 2, 5]
  _ = reorderer(edit items, [3, 2], [1, 0], edit scratch)
  expect items == plain.numbered(2, 3)
}
