// Reorders arrays as a user would, by the package's public names alone.
import transpose { Step, reorder, reorder_plan, useful_reorder_scratch }
import ../src/plain

fn numbered(sides: [Size]) -> List<Int> {
  var count = 1
  for side in sides { count *= side }
  List.filled_by(count, at => at)
}

test "a refusal leaves the slice and the scratch alone" {
  bad_order = "the order doesn't name each axis exactly once"
  (size, sides, order, message) = each<(Size, List<Size>, List<Int>, Text)>(
    (23, [2, 3, 4], [0, 0, 1], bad_order),
    (23, [2, 3, 4], [0, 1, 3], bad_order),
    (23, [2, 3, 4], [1, 0], bad_order),
    (23, [2, 3, 4], [0, 1, 2], "23 items don't make an array of 2 by 3 by 4"),
    (25, [2, 3, 4], [2, 1, 0], "25 items don't make an array of 2 by 3 by 4"),
    (1, List.filled(9, 1), [8, 7, 6, 5, 4, 3, 2, 1, 0], "9 axes are more than the limit of 8"),
    (1, List.filled(9, 1), [], "9 axes are more than the limit of 8"),
    (0, [1 << 32, 1 << 32], [1, 0], "an array of 4294967296 by 4294967296 is too large"),
  )

  var items = numbered([size]), scratch = [-1; 30]
  report = ("{reorder(edit items, sides, order, edit scratch)}") catch e { "{e}" }
  expect report == message
  expect items == numbered([size]) and scratch == [-1; 30]
}

test "a caller can tell the refusals apart, and a question gets the first three" {
  expect reorder_plan([1; 9], [], 0) fails :too_many_axes(9)
  expect reorder_plan([2, 3], [1, 1], 0) fails :bad_order
  expect reorder_plan([1 << 32; 2], [1, 0], 0) fails :too_large(_)
  expect useful_reorder_scratch([1; 9], []) fails :too_many_axes(9)
  expect useful_reorder_scratch([2, 3], [1, 1]) fails :bad_order
  expect useful_reorder_scratch([1 << 32; 2], [1, 0]) fails :too_large(_)

  var items = [7], scratch = List<Int>()
  expect reorder(edit items, [5], [0], edit scratch) fails :wrong_size(1, _)
}

test "a plan prints its steps in order" {
  plan = reorder_plan([2, 3, 2], [2, 1, 0], 5)
  expect "{plan}" == "{plan.steps()[0]}; then {plan.steps()[1]}"
}
