// The steps that a reordering takes, and the method and scratch of each. src/reorder/routes.tests
// tries the rules for how many there are on every order.
import transpose { Method, Preference, Step, reorder, reorder_plan, useful_reorder_scratch }
import ./checked { Outcome, preferences }
import ../src/plain

test "the last axis moves to the front in one step, and back" {
  (spare, prefer, method, used) = each<(Size, Preference?, Method, Size)>(
    (10, none, :shuffles, 4),
    (0, none, :cycles, 0),
    (10, :cycles, :cycles, 0),
  )

  outcome = checked.reorder([2, 2, 3], [2, 0, 1], spare, prefer)
  plan = outcome.plan
  expect outcome.items == [0, 3, 6, 9, 1, 4, 7, 10, 2, 5, 8, 11]
  expect plan.sides() == [3, 2, 2] and plan.scratch == used and outcome.scratch_used() == used
  expect plan.steps() == [Step { matrices: 1, rows: 4, columns: 3, run: 1, method, scratch: used }]

  var items = copy outcome.items, scratch = copy outcome.scratch
  _ = reorder(edit items, plan.sides(), [1, 2, 0], edit scratch)
  expect items == plain.numbered(4, 3)
}

test "a side of 1 doesn't change the steps" {
  Outcome { items, plan, .. } = checked.reorder([2, 1, 2, 3], [3, 0, 2, 1], 0)
  expect items == [0, 3, 6, 9, 1, 4, 7, 10, 2, 5, 8, 11]
  expect plan.sides() == [3, 2, 2, 1]
  expect plan.steps() == reorder_plan([2, 2, 3], [2, 0, 1], 0).steps()
}

test "three axes take at most two steps" {
  (order, expected) = each<(List<Int>, List<Int>)>(
    ([1, 0, 2], [0, 1, 6, 7, 2, 3, 8, 9, 4, 5, 10, 11]),
    ([2, 1, 0], [0, 6, 2, 8, 4, 10, 1, 7, 3, 9, 5, 11]),
  )

  Outcome { items, plan, .. } = checked.reorder([2, 3, 2], order, 0)
  expect items == expected and plan.steps().size <= 2
}

test "four axes take at most three steps" {
  Outcome { items, plan, .. } = checked.reorder([2, 3, 2, 2], [1, 3, 0, 2], 0)
  expect plan.sides() == [3, 2, 2, 2] and plan.steps().size <= 3
  expect items[..12] == [0, 2, 12, 14, 1, 3, 13, 15, 4, 6, 16, 18]
  expect items[12..] == [5, 7, 17, 19, 8, 10, 20, 22, 9, 11, 21, 23]
}

test "eight axes take at most seven steps" {
  Outcome { items, plan, .. } = checked.reorder([2; 8], [7, 6, 5, 4, 3, 2, 1, 0], 0)
  expect items[..5] == [0, 128, 64, 192, 32] and plan.steps().size <= 7
}

test "an array with one axis left, or none, takes no steps" {
  Outcome { items, plan, .. } = checked.reorder([1, 5, 1, 7], [2, 1, 3, 0], 0)
  expect items == plain.numbered(1, 35) and plan.sides() == [1, 5, 7, 1] and plan.steps().is_empty()
  expect "{plan}" == "nothing to move, with no scratch"

  single = checked.reorder([], [], 0)
  expect single.items == [0] and single.plan.sides().is_empty() and single.plan.steps().is_empty()
}

test "an empty array takes no steps, however long its other sides" {
  var items = List<Int>(), scratch = List<Int>()
  plan = reorder(edit items, [1 << 56, 1 << 56, 0], [2, 1, 0], edit scratch)
  expect plan.sides() == [0, 1 << 56, 1 << 56]
  expect "{plan}" == "nothing to move, with no scratch"
}

test "the largest array can be planned" {
  expect reorder_plan([1 << 28; 2], [1, 0], 0).steps()
    == [Step { matrices: 1, rows: 1 << 28, columns: 1 << 28, run: 1, method: :tiles }]
}

test "a batch of images takes one step, whose method depends on the scratch" {
  (spare, method, scratch) =
    each<(Size, Method, Size)>((50_176, :shuffles, 50_176), (4096, :cycles, 768))

  plan = reorder_plan([256, 224, 224, 3], [0, 3, 1, 2], spare)
  expect plan.steps() == [Step { matrices: 256, rows: 50_176, columns: 3, run: 1, method, scratch }]
  expect useful_reorder_scratch([256, 224, 224, 3], [0, 3, 1, 2]) == 50_176
}

test "a last axis of at least 64 stays last in one step, with no scratch" {
  expect reorder_plan([8, 2048, 32, 128], [0, 2, 1, 3], each(0, 4096, 1 << 56)).steps()
    == [Step { matrices: 8, rows: 2048, columns: 32, run: 128, method: :cycles }]
  expect checked.reorder([3, 5, 8, 8], [1, 0, 2, 3], 0).plan.steps()
    == [Step { matrices: 1, rows: 3, columns: 5, run: 64, method: :cycles }]
}

test "a square of runs takes cycles, and runs that are one item too short take two steps" {
  long = checked.reorder([2, 2, 64], [1, 0, 2], 300)
  expect "{long.plan}" == "1 matrix of 2 by 2, with runs of 64: cycle following, with no scratch"
  expect long.items[64] == 128 and long.items[128] == 64

  short = checked.reorder([2, 2, 63], [1, 0, 2], 300)
  expect short.plan.steps().map(step => step.run) == [1, 1]
  expect short.items[63] == 126 and short.items[126] == 63
}

// test/wide_speed.sh times these, with wide items.
test "many small matrices take cycles if there's no scratch" {
  Outcome { items, plan, .. } = checked.reorder([2048, 2, 3], [0, 2, 1], 0)
  expect "{plan}" == "2,048 matrices of 2 by 3, with runs of 1: cycle following, with no scratch"
  expect items[..8] == [0, 3, 1, 4, 2, 5, 6, 9]
  expect checked.reorder([400, 5, 7], [0, 2, 1], 0).items[..6] == [0, 7, 14, 21, 28, 1]
}

test "each step gets a method of its own" {
  expect "{reorder_plan([4000, 6000, 3], [1, 0, 2], 12_000)}".split_text("; then ").list() == [
    "4,000 matrices of 6,000 by 3, with runs of 1: row and column shuffles, with 6,000 items of scratch",
    "1 matrix of 12,000 by 6,000, with runs of 1: cycle following, with no scratch",
  ]

  expect useful_reorder_scratch([4000, 6000, 3], [1, 0, 2]) == 6000
}

test "each step of a reordering takes the method that's preferred" {
  (prefer, method, first, second, most) = each<(Preference, Method, Size, Size, Size)>(
    (:shuffles, :shuffles, 6000, 12_000, 12_000),
    (:cycles, :cycles, 768, 0, 768),
  )

  photo = reorder_plan([4000, 6000, 3], [1, 0, 2], 12_000, prefer)
  expect photo.steps() == [
    Step { matrices: 4000, rows: 6000, columns: 3, run: 1, method, scratch: first },
    Step { matrices: 1, rows: 12_000, columns: 6000, run: 1, method, scratch: second },
  ]

  expect photo.scratch == most
  expect useful_reorder_scratch([4000, 6000, 3], [1, 0, 2], prefer) == most
}

test "longer runs keep cycles, though shuffles are preferred" {
  outcome = checked.reorder([3, 5, 64], [1, 0, 2], 1000, prefer: :shuffles)
  expect outcome.plan.steps()
    == [Step { matrices: 1, rows: 3, columns: 5, run: 64, method: :cycles }]
  expect outcome.items[64] == 320 and outcome.scratch_used() == 0
}

test "squares keep their tiles, though shuffles are preferred" {
  outcome = checked.reorder([3, 4, 4], [0, 2, 1], 10, prefer: :shuffles)
  expect "{outcome.plan}" == "3 matrices of 4 by 4, with runs of 1: tiled swaps, with no scratch"
  expect outcome.items[..5] == [0, 4, 8, 12, 1] and outcome.items[16..21] == [16, 20, 24, 28, 17]
  expect outcome.scratch_used() == 0
}

test "scratch and preference change only a step's method and scratch" (
  drawn: [u16; 3],
  spare: u32,
) {
  sides: List<Size> = drawn.map(side => Size(side))
  (order, prefer) = (each(plain.every_order(3)), each(preferences))
  expected = reorder_plan(sides, order, 0).steps().map(step => {
    if step.run > 1 { return step }
    alone = transpose.plan(step.rows, step.columns, spare, prefer)
    Step { ..step, method: alone.method, scratch: alone.scratch }
  })

  expect reorder_plan(sides, order, spare, prefer).steps() == expected
}
