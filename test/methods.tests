// The planner picks the method that README.md says, and a call reports it.
import transpose { Plan, Preference, plan, useful_scratch }
import ./checked { preferences }

test "the plan that was followed is reported" {
  (rows, columns, spare, report) = each(
    (0, 5, 9, "nothing to move, with no scratch"),
    (7, 1, 9, "nothing to move, with no scratch"),
    (9, 9, 9, "tiled swaps, with no scratch"),
    (5, 7, 0, "cycle following, with no scratch"),
    (5, 7, 6, "cycle following, with no scratch"),
    (3, 20, 19, "cycle following, with no scratch"),
    (3, 2000, 700, "cycle following, with 699 items of scratch"),
    (5, 7, 7, "row and column shuffles, with 7 items of scratch"),
    (7, 5, 99, "row and column shuffles, with 7 items of scratch"),
  )

  expect "{checked.in_place(rows, columns, spare).plan}" == report
}

test "a large common factor or a thin shape takes cycles, and their neighbors don't" {
  (rows, columns, spare, report) = each(
    (4096, 16_384, 16_384, "cycle following, with no scratch"),
    (128, 384, 384, "cycle following, with no scratch"),
    (127, 381, 381, "row and column shuffles, with 381 items of scratch"),
    (254, 381, 381, "row and column shuffles, with 381 items of scratch"),
    (128, 65_536, 20_000, "cycle following, with no scratch"),
    (256, 256, 0, "tiled swaps, with no scratch"),
    (256, 256, 65_536, "tiled swaps, with no scratch"),
    (0, 128, 128, "nothing to move, with no scratch"),
    (1, 1_000_000, 1_000_000, "nothing to move, with no scratch"),
    (20_000_003, 3, 20_000_003, "cycle following, with 768 items of scratch"),
    (20_000_003, 3, 600, "cycle following, with 600 items of scratch"),
    (2, 28_800_000, 28_800_000, "cycle following, with no scratch"),
    (8, 1_000_000, 1_000_000, "cycle following, with 2,048 items of scratch"),
    (8, 999_999, 1_000_000, "row and column shuffles, with 999,999 items of scratch"),
    (9, 1_000_000, 1_000_000, "row and column shuffles, with 1,000,000 items of scratch"),
    (6007, 10_007, 10_007, "row and column shuffles, with 10,007 items of scratch"),
    (6007, 10_007, 10_006, "cycle following, with no scratch"),
  )

  expect "{plan(rows, columns, spare)}" == report
  expect "{plan(columns, rows, spare)}" == report
}

test "a thin shape's plan is the same with room for its longer side as without" (more: u32) {
  (shorter, longer) = (each(2..=8), 1_000_000 + Int(more))
  expect plan(shorter, longer, each(longer, 1 << 56)) == plan(shorter, longer, longer - 1)
}

test "a plan is the same with the sides swapped" (rows: u32, columns: u32, spare: Size) {
  factor = each(1, 127, 128)
  expect plan(factor * rows, factor * columns, spare)
    == plan(factor * columns, factor * rows, spare)
}

test "the planner handles the largest sides, without a matrix" {
  largest = 1 << 56
  expect plan(largest, largest, 0) == Plan { method: :tiles }
  expect plan(largest, largest - 1, largest) == Plan { method: :shuffles, scratch: largest }
  expect plan(largest, largest - 1, largest - 1) == Plan { method: :cycles }
  expect useful_scratch(largest, 9) == largest
  expect useful_scratch(largest, 2) == 0
  expect useful_scratch(largest, largest / 2) == 0
}

test "a small rectangle takes the method that's preferred" {
  (prefer, used, report) = each<(Preference?, Size, Text)>(
    (:cycles, 0, "cycle following, with no scratch"),
    (:shuffles, 3, "row and column shuffles, with 3 items of scratch"),
    (none, 3, "row and column shuffles, with 3 items of scratch"),
  )

  outcome = checked.in_place(2, 3, 10, prefer)
  expect "{outcome.plan}" == report
  expect outcome.items == [0, 3, 1, 4, 2, 5] and outcome.scratch_used() == used
}

test "a large common factor takes shuffles only if they're preferred" {
  (prefer, expected) = each<(Preference?, Plan)>(
    (:shuffles, Plan { method: :shuffles, scratch: 256 }),
    (:cycles, Plan { method: :cycles }),
    (none, Plan { method: :cycles }),
  )

  outcome = checked.in_place(128, 256, 1000, prefer)
  expect outcome.plan == expected
  expect outcome.items[1] == 256 and outcome.items[128] == 1
  expect useful_scratch(128, 256, prefer) == expected.scratch
}

test "a thin shape takes shuffles only if they're preferred" {
  (rows, columns) = each((8, 1_000_000), (1_000_000, 8))
  expect plan(rows, columns, 1_000_000, prefer: :shuffles)
    == Plan { method: :shuffles, scratch: 1_000_000 }
  expect plan(rows, columns, 1_000_000, each<Preference?>(:cycles, none))
    == Plan { method: :cycles, scratch: 2048 }
}

test "without room for the longer side, a preference changes nothing" {
  (rows, columns) = each((2, 3), (3, 2000), (128, 65_536), (8, 1_000_000))
  spare = each(0, columns / 2, columns - 1)
  expect plan(rows, columns, spare, each(preferences)) == plan(rows, columns, spare)
}

test "a square keeps its tiles, and a row or no items still has nothing to move" {
  (rows, columns, report) = each(
    (5, 5, "tiled swaps, with no scratch"),
    (1, 7, "nothing to move, with no scratch"),
    (7, 1, "nothing to move, with no scratch"),
    (0, 9, "nothing to move, with no scratch"),
  )

  expect "{checked.in_place(rows, columns, 100, each(preferences)).plan}" == report
}

test "shapes that only a preference gives to a method are transposed by it" {
  (short, long) = each((3, 600), (7, 1000), (13, 171), (128, 192), (256, 384), (300, 500))
  (rows, columns) = each((short, long), (long, short))
  spare = each(long, 100_000)
  expect checked.in_place(rows, columns, spare, :shuffles).plan.method == :shuffles
  expect checked.in_place(rows, columns, spare, :cycles).plan.method == :cycles
}
