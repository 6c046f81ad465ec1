// Every item ends where it should, and going back restores the original.
import random
import transpose { Plan, Preference, in_place, reorder }
import ./checked { preferences }
import ../src/plain
import ../src/cycles/reach

test "rows become columns" {
  var items = [1, 2, 3, 4, 5, 6], scratch = List.filled(each(0, 3), 0)
  _ = in_place(edit items, 2, 3, edit scratch)
  expect items == [1, 4, 2, 5, 3, 6]
}

test "only the part of a list that's passed is transposed" {
  var items = plain.numbered(1, 10), scratch = List.filled(each(0, 3), -1)
  _ = in_place(edit items[2..8], 2, 3, edit scratch)
  expect items == [0, 1, 2, 5, 3, 6, 4, 7, 8, 9]
}

test "any shape, scratch and preference give the plain answer" (rows: u8, columns: u8, spare: u16) {
  _ = checked.in_place(rows, columns, spare, each(preferences))
}

test "any shape with no scratch gives the plain answer" (rows: u8, columns: u8) {
  _ = checked.in_place(rows, columns, 0)
}

fn expect_matrix_returns(rows: Size, columns: Size, spare: Size, spare_back: Size) {
  var items = checked.in_place(rows, columns, spare).items, scratch = List.filled(spare_back, -1)
  _ = in_place(edit items, columns, rows, edit scratch)
  expect items == plain.numbered(rows, columns)
}

test "transposing twice restores the original" {
  expect_matrix_returns(each(0..8), each(0..8), each(0, 8), each(0, 8))
}

test "transposing twice along cycles restores the original" {
  (rows, columns, spare) = each(reach.cycle_cases)
  expect_matrix_returns(rows, columns, spare, spare)
}

test "an empty matrix takes no time, however long its other side" {
  (rows, columns) = each((0, 1 << 56), (1 << 56, 0))
  var items = List<F64>(), scratch = List<F64>()
  expect in_place(edit items, rows, columns, edit scratch) == Plan { method: :nothing }
}

fn inverse(order: [Int]) -> List<Int> {
  var places = List.filled(order.size, 0)
  for place, axis in order { places[axis] = place }
  places
}

fn expect_array_returns(sides: [Size], order: [Int], spare: Size, prefer: Preference?) {
  there = checked.reorder(sides, order, spare, prefer)
  var items = copy there.items, scratch = List.filled(spare / 2, -1)
  _ = reorder(edit items, there.plan.sides(), inverse(order), edit scratch, prefer)
  expect items == plain.numbered(1, items.size)
}

test "every order gives the plain answer, and its inverse restores the original" {
  sides = each<List<Size>>(
    [7],
    [13, 171],
    [5, 0, 3],
    [67, 9, 3],
    [3, 9, 67],
    [2, 3, 600],
    [128, 2, 192],
    [65, 3, 2, 64],
    [2, 3, 4, 5, 3],
    [8, 9, 1, 7, 10],
    [2, 3, 2, 1, 2, 3],
  )

  (spare, prefer) = (each(0, 9, 700, 2000), each(preferences))
  for order in plain.every_order(sides.size) { expect_array_returns(sides, order, spare, prefer) }
}

type Side = Int where 1 <= it <= 4

test "any order of up to eight axes gives the plain answer" (
  drawn: [Side; 8],
  seed: u32,
  spare: u8,
) {
  sides: List<Size> = drawn[..each(0..=8)].map(side => Size(side))
  var order = List.filled_by(sides.size, axis => axis), rng = random.new(seed)
  rng.shuffle(edit order)
  expect_array_returns(sides, order, spare, none)
}

test "a whole batch of images has its channels moved first" {
  set_time_limit(120s)
  var items = List.filled_by(256 * 224 * 224 * 3, at => u32(at))
  var scratch = List.filled(each(50_176, 4096), u32(0))
  _ = reorder(edit items, [256, 224, 224, 3], [0, 3, 1, 2], edit scratch)
  expect items[1] == 3 and items[50_176] == 1
}

test "a whole array of runs has its middle axes swapped" {
  set_time_limit(120s)
  var items = List.filled_by(8 * 2048 * 32 * 128, at => u32(at)), scratch = List<u32>()
  _ = reorder(edit items, [8, 2048, 32, 128], [0, 2, 1, 3], edit scratch)
  expect items[127] == 127 and items[128] == 4096 and items[262_144] == 128
}
