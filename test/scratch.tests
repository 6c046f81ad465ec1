// How much scratch a plan takes, and how much a call overwrites. Every call that goes through
// checked.tests also has to leave alone the scratch beyond its plan's.
import transpose { Plan, plan, useful_scratch }
import ./checked

test "shuffles don't ask for room for a second copy" {
  expect checked.in_place(63, 64, 9999).scratch_used() == 64
  expect useful_scratch(63, 64) == 64
}

test "cycles don't ask for scratch that they would pass over for their own buffer" {
  (spare, used) = each((18, 0), (512, 0), (544, 544))
  outcome = checked.in_place(4, 1001, spare)
  expect outcome.scratch_used() == used and outcome.plan == Plan { method: :cycles, scratch: used }
}

test "a small matrix uses just the scratch that its plan names" (rows: u8, columns: u8, few: u8) {
  outcome = checked.in_place(rows, columns, each(Int(few), 9999))
  expect outcome.scratch_used() == outcome.plan.scratch
}

test "a shape that always takes cycles has little useful scratch, or none" {
  (rows, columns, useful) = each((4096, 16_384, 0), (20_000_003, 3, 768), (2, 28_800_000, 0))
  expect useful_scratch(rows, columns) == useful
  expect useful_scratch(columns, rows) == useful
}

test "a matrix with a large common factor leaves all of the scratch alone" {
  (rows, columns) = each((128, 384), (384, 128))
  outcome = checked.in_place(rows, columns, 384)
  expect "{outcome.plan}" == "cycle following, with no scratch" and outcome.scratch_used() == 0
  expect outcome.items[..3] == [0, columns, 2 * columns] and outcome.items[rows] == 1
}

test "a thin matrix leaves alone the scratch beyond its plan's" {
  (rows, columns) = each((3, 1_000_000), (1_000_000, 3))
  expect checked.in_place(rows, columns, 1_000_000).plan == Plan { method: :cycles, scratch: 768 }
}

test "preferred cycles use some scratch where it helps" {
  expect plan(50_176, 3, 50_176, prefer: :cycles) == Plan { method: :cycles, scratch: 768 }
  expect plan(50_176, 3, 0, prefer: :cycles) == Plan { method: :cycles }
  expect useful_scratch(50_176, 3, prefer: :cycles) == 768
  expect useful_scratch(50_176, 3) == 50_176
}

test "preferred cycles take no more than the longer side, and nothing for a large factor" {
  (rows, columns, used) = each((3, 600, 600), (7, 1000, 994), (300, 500, 0), (128, 65_536, 0))
  expect plan(rows, columns, 1 << 56, prefer: :cycles) == Plan { method: :cycles, scratch: used }
  expect useful_scratch(columns, rows, prefer: :cycles) == used
}
