// Reorders arrays as a user would, by the package's public names alone.
import transpose { Step, reorder, reorder_plan, useful_reorder_scratch }
import ../src/plain

fn numbered(sides: [Size]) -> List<Int> {
  var count = 1
  for side in sides { count *= side }
  List.filled_by(count, at => at)
}

// Reorders an array that holds 0, 1, 2 and so on, with no scratch.
fn reordered(sides: [Size], order: [Int]) -> (List<Int>, transpose.Reordering) {
  var items = numbered(sides), scratch = List<Int>()
  plan = reorder(edit items, sides, order, edit scratch)
  (items, plan)
}

test "the last axis moves to the front in one step, and back" {
  (spare, method, used) = each<(Size, transpose.Method, Size)>((10, :shuffles, 4), (0, :cycles, 0))
  var items = numbered([2, 2, 3]), scratch = List.filled(spare, -1)
  plan = reorder(edit items, [2, 2, 3], [2, 0, 1], edit scratch)
  expect items == [0, 3, 6, 9, 1, 4, 7, 10, 2, 5, 8, 11]
  expect plan.sides() == [3, 2, 2] and plan.scratch == used
  expect plan.steps() == [Step { matrices: 1, rows: 4, columns: 3, run: 1, method, scratch: used }]
  expect scratch.count(item => item != -1) == used and scratch[used..].all(item => item == -1)

  _ = reorder(edit items, plan.sides(), [1, 2, 0], edit scratch)
  expect items == numbered([2, 2, 3])
}

test "a side of 1 doesn't change the steps" {
  (items, plan) = reordered([2, 1, 2, 3], [3, 0, 2, 1])
  expect items == [0, 3, 6, 9, 1, 4, 7, 10, 2, 5, 8, 11]
  expect plan.sides() == [3, 2, 2, 1]
  expect plan.steps() == reorder_plan([2, 2, 3], [2, 0, 1], 0).steps()
}

test "three axes take at most two steps" {
  (swapped, swap_plan) = reordered([2, 3, 2], [1, 0, 2])
  expect swapped == [0, 1, 6, 7, 2, 3, 8, 9, 4, 5, 10, 11] and swap_plan.steps().size <= 2
  (reversed, reverse_plan) = reordered([2, 3, 2], [2, 1, 0])
  expect reversed == [0, 6, 2, 8, 4, 10, 1, 7, 3, 9, 5, 11] and reverse_plan.steps().size <= 2
}

test "four axes take at most three steps" {
  (items, plan) = reordered([2, 3, 2, 2], [1, 3, 0, 2])
  expect plan.sides() == [3, 2, 2, 2] and plan.steps().size <= 3
  expect items[..12] == [0, 2, 12, 14, 1, 3, 13, 15, 4, 6, 16, 18]
  expect items[12..] == [5, 7, 17, 19, 8, 10, 20, 22, 9, 11, 21, 23]
}

test "eight axes take at most seven steps" {
  (items, plan) = reordered([2; 8], [7, 6, 5, 4, 3, 2, 1, 0])
  expect items[..5] == [0, 128, 64, 192, 32] and plan.steps().size <= 7
}

test "an array with one axis left, or none, takes no steps" {
  (items, plan) = reordered([1, 5, 1, 7], [2, 1, 3, 0])
  expect items == numbered([35]) and plan.sides() == [1, 5, 7, 1] and plan.steps().is_empty()
  expect "{plan}" == "nothing to move, with no scratch"

  (single, no_axes) = reordered([], [])
  expect single == [0] and no_axes.sides().is_empty() and no_axes.steps().is_empty()
}

test "an empty array takes no steps, however long its other sides" {
  var items = List<Int>(), scratch = List<Int>()
  plan = reorder(edit items, [1 << 56, 1 << 56, 0], [2, 1, 0], edit scratch)
  expect plan.sides() == [0, 1 << 56, 1 << 56]
  expect "{plan}" == "nothing to move, with no scratch"
}

test "a batch of images takes one step, whose method depends on the scratch" {
  (spare, method, scratch) =
    each<(Size, transpose.Method, Size)>((50_176, :shuffles, 50_176), (4096, :cycles, 768))

  plan = reorder_plan([256, 224, 224, 3], [0, 3, 1, 2], spare)
  expect plan.steps() == [Step { matrices: 256, rows: 50_176, columns: 3, run: 1, method, scratch }]
  expect useful_reorder_scratch([256, 224, 224, 3], [0, 3, 1, 2]) == 50_176
}

test "a last axis of at least 64 stays last in one step, with no scratch" {
  expect reorder_plan([8, 2048, 32, 128], [0, 2, 1, 3], each(0, 4096, 1 << 56)).steps()
    == [Step { matrices: 8, rows: 2048, columns: 32, run: 128, method: :cycles }]

  (items, plan) = reordered([3, 5, 8, 8], [1, 0, 2, 3])
  expect plan.steps() == [Step { matrices: 1, rows: 3, columns: 5, run: 64, method: :cycles }]
  expect items == plain.reordered(numbered([3, 5, 8, 8]), [3, 5, 8, 8], [1, 0, 2, 3])
}

test "a refusal leaves the slice and the scratch alone" {
  bad_order = "the order doesn't name each axis exactly once"
  (size, sides, order, message) = each<(Size, List<Size>, List<Int>, Text)>(
    (23, [2, 3, 4], [0, 0, 1], bad_order),
    (23, [2, 3, 4], [0, 1, 3], bad_order),
    (23, [2, 3, 4], [1, 0], bad_order),
    (23, [2, 3, 4], [0, 1, 2], "23 items don't make an array of 2 by 3 by 4"),
    (25, [2, 3, 4], [2, 1, 0], "25 items don't make an array of 2 by 3 by 4"),
    (1, List.filled(9, 1), [8, 7, 6, 5, 4, 3, 2, 1, 0], "9 axes are more than the limit of 8"),
    (1, List.filled(9, 1), [], "9 axes are more than the limit of 8"),
    (0, [1 << 32, 1 << 32], [1, 0], "an array of 4294967296 by 4294967296 is too large"),
  )

  var items = numbered([size]), scratch = [-1; 30]
  report = ("{reorder(edit items, sides, order, edit scratch)}") catch e { "{e}" }
  expect report == message
  expect items == numbered([size]) and scratch == [-1; 30]
}

test "a caller can tell the refusals apart, and a question gets the first three" {
  expect reorder_plan([1; 9], [], 0) fails :too_many_axes(9)
  expect reorder_plan([2, 3], [1, 1], 0) fails :bad_order
  expect reorder_plan([1 << 32; 2], [1, 0], 0) fails :too_large(_)
  expect useful_reorder_scratch([1; 9], []) fails :too_many_axes(9)
  expect useful_reorder_scratch([2, 3], [1, 1]) fails :bad_order
  expect useful_reorder_scratch([1 << 32; 2], [1, 0]) fails :too_large(_)

  var items = [7], scratch = List<Int>()
  expect reorder(edit items, [5], [0], edit scratch) fails :wrong_size(1, _)
}

test "the largest array can be planned" {
  expect reorder_plan([1 << 28; 2], [1, 0], 0).steps()
    == [Step { matrices: 1, rows: 1 << 28, columns: 1 << 28, run: 1, method: :tiles }]
}

test "a plan prints its steps in order" {
  plan = reorder_plan([2, 3, 2], [2, 1, 0], 5)
  expect "{plan}" == "{plan.steps()[0]}; then {plan.steps()[1]}"
}

test "scratch changes only each step's method and scratch" (drawn: [u16; 3], spare: u32) {
  sides: List<Size> = drawn.map(side => Size(side))
  order = each(plain.every_order(3))
  expected = reorder_plan(sides, order, 0).steps().map(step => {
    if step.run > 1 { return step }
    today = transpose.plan(step.rows, step.columns, spare)
    Step { ..step, method: today.method, scratch: today.scratch }
  })

  expect reorder_plan(sides, order, spare).steps() == expected
}

// bench/wide.stet times these, with wide items.
test "many small matrices take cycles if there's no scratch" {
  var items = plain.numbered(2048, 6), scratch = List<Int>()
  expect "{reorder(edit items, [2048, 2, 3], [0, 2, 1], edit scratch)}"
    == "2,048 matrices of 2 by 3, with runs of 1: cycle following, with no scratch"
  expect items[..8] == [0, 3, 1, 4, 2, 5, 6, 9]

  items = plain.numbered(400, 35)
  _ = reorder(edit items, [400, 5, 7], [0, 2, 1], edit scratch)
  expect items[..6] == [0, 7, 14, 21, 28, 1]
}
