import ./src/plain

test "a slice of the wrong size is refused, and left alone" {
  // The last product would wrap around to 6.
  (rows, columns) = each((2, 2), (3, 3), (0, 6), (1 << 56, 1 << 56), (271, 68_069_166_323_651_482))
  var items = [1, 2, 3, 4, 5, 6], scratch = [0; 6]
  expect in_place(edit items, rows, columns, edit scratch) fails WrongSize { size: 6, .. }
  expect items == [1, 2, 3, 4, 5, 6]
}

test "a refusal says what was asked for, and what was given" {
  size = each(0, 2, 5, 1001)
  var items = List.filled(size, 7), scratch = List<Int>()
  report = ("{in_place(edit items, 2, 3, edit scratch)}") catch e { "{e}" }
  expect report == "{size} items don't make a matrix of 2 by 3"
}

test "a single item is refused in the singular, and left alone" {
  var items = [7], scratch = List<Int>()
  report = ("{in_place(edit items, 2, 3, edit scratch)}") catch e { "{e}" }
  expect report == "1 item doesn't make a matrix of 2 by 3"
  expect items == [7]
}

test "the words of each message agree with its count" (drawn: Size) {
  count = each(0, 1, 2, 11, 21, 1001, drawn)
  refusal = "{WrongSize { rows: 2, columns: 3, size: count }}"
  report = "{Plan { method: :cycles, scratch: count }}"
  message = each(refusal, report)
  expect message.contains(" item ") == (count == 1)
  if count == 1 {
    expect not message.contains("items") and not message.contains("don't")
  }
}

test "the plan that was followed is reported" {
  (rows, columns, spare, report) = each(
    (0, 5, 9, "nothing to move, with no scratch"),
    (7, 1, 9, "nothing to move, with no scratch"),
    (9, 9, 9, "tiled swaps, with no scratch"),
    (5, 7, 0, "cycle following, with no scratch"),
    (5, 7, 6, "cycle following, with no scratch"),
    (3, 20, 19, "cycle following, with no scratch"),
    (3, 2000, 700, "cycle following, with 699 items of scratch"),
    (5, 7, 7, "row and column shuffles, with 7 items of scratch"),
    (7, 5, 99, "row and column shuffles, with 7 items of scratch"),
  )

  var items = plain.numbered(rows, columns), scratch = List.filled(spare, -1)
  expect "{in_place(edit items, rows, columns, edit scratch)}" == report
}

// Transposes a matrix, and counts the items of scratch that were overwritten.
fn scratch_used(rows: Size, columns: Size, spare: Size) -> Size {
  var items = plain.numbered(rows, columns), scratch = List.filled(spare, -1)
  _ = in_place(edit items, rows, columns, edit scratch)
  scratch.count(item => item != -1)
}

test "shuffles don't ask for room for a second copy" {
  expect scratch_used(63, 64, 9999) == 64
  expect useful_scratch(63, 64) == 64
}

test "cycles don't ask for scratch that they would pass over for their own buffer" {
  (spare, used) = each((18, 0), (512, 0), (544, 544))
  expect scratch_used(4, 1001, spare) == used
  expect plan(4, 1001, spare) == Plan { method: :cycles, scratch: used }
}

test "a small matrix uses just the scratch that its plan names" (rows: u8, columns: u8, few: u8) {
  spare = each(Int(few), 9999)
  expect scratch_used(rows, columns, spare) == plan(rows, columns, spare).scratch
}

test "a large common factor or a thin shape takes cycles, and their neighbors don't" {
  (rows, columns, spare, report) = each(
    (4096, 16_384, 16_384, "cycle following, with no scratch"),
    (128, 384, 384, "cycle following, with no scratch"),
    (127, 381, 381, "row and column shuffles, with 381 items of scratch"),
    (254, 381, 381, "row and column shuffles, with 381 items of scratch"),
    (128, 65_536, 20_000, "cycle following, with no scratch"),
    (256, 256, 0, "tiled swaps, with no scratch"),
    (256, 256, 65_536, "tiled swaps, with no scratch"),
    (0, 128, 128, "nothing to move, with no scratch"),
    (1, 1_000_000, 1_000_000, "nothing to move, with no scratch"),
    (20_000_003, 3, 20_000_003, "cycle following, with 768 items of scratch"),
    (20_000_003, 3, 600, "cycle following, with 600 items of scratch"),
    (2, 28_800_000, 28_800_000, "cycle following, with no scratch"),
    (8, 1_000_000, 1_000_000, "cycle following, with 2,048 items of scratch"),
    (8, 999_999, 1_000_000, "row and column shuffles, with 999,999 items of scratch"),
    (9, 1_000_000, 1_000_000, "row and column shuffles, with 1,000,000 items of scratch"),
    (6007, 10_007, 10_007, "row and column shuffles, with 10,007 items of scratch"),
    (6007, 10_007, 10_006, "cycle following, with no scratch"),
  )

  expect "{plan(rows, columns, spare)}" == report
  expect "{plan(columns, rows, spare)}" == report
}

test "a shape that always takes cycles has little useful scratch, or none" {
  (rows, columns, useful) = each((4096, 16_384, 0), (20_000_003, 3, 768), (2, 28_800_000, 0))
  expect useful_scratch(rows, columns) == useful
  expect useful_scratch(columns, rows) == useful
}

test "a thin shape's plan is the same with room for its longer side as without" (more: u32) {
  (shorter, longer) = (each(2..=8), 1_000_000 + Int(more))
  expect plan(shorter, longer, each(longer, 1 << 56)) == plan(shorter, longer, longer - 1)
}

test "a plan is the same with the sides swapped" (rows: u32, columns: u32, spare: Size) {
  factor = each(1, 127, 128)
  expect plan(factor * rows, factor * columns, spare)
    == plan(factor * columns, factor * rows, spare)
}

test "a matrix with a large common factor leaves all of the scratch alone" {
  var items = plain.numbered(128, 384), scratch = List.filled(384, -1)
  expect "{in_place(edit items, 128, 384, edit scratch)}" == "cycle following, with no scratch"
  expect items[..3] == [0, 384, 768] and items[128] == 1
  expect items == plain.transposed(plain.numbered(128, 384), 128, 384)
  expect "{in_place(edit items, 384, 128, edit scratch)}" == "cycle following, with no scratch"
  expect items == plain.numbered(128, 384)
  expect scratch.all(item => item == -1)
}

test "a thin matrix leaves alone the scratch beyond its plan's" {
  (rows, columns) = each((3, 1_000_000), (1_000_000, 3))
  var items = plain.numbered(rows, columns), scratch = List.filled(1_000_000, -1)
  expected = plain.transposed(items, rows, columns)
  expect in_place(edit items, rows, columns, edit scratch) == Plan { method: :cycles, scratch: 768 }
  expect items == expected
  expect scratch[768..].all(item => item == -1)
}

test "the planner handles the largest sides, without a matrix" {
  largest = 1 << 56
  expect plan(largest, largest, 0) == Plan { method: :tiles }
  expect plan(largest, largest - 1, largest) == Plan { method: :shuffles, scratch: largest }
  expect plan(largest, largest - 1, largest - 1) == Plan { method: :cycles }
  expect useful_scratch(largest, 9) == largest
  expect useful_scratch(largest, 2) == 0
  expect useful_scratch(largest, largest / 2) == 0
}
