// Items of any plain type arrive unchanged. The scripts try wide items, and a NaN's bits.
import transpose { in_place, reorder }
import ../src/plain
import ../src/cycles/reach

// These take tiles, shuffles both ways, and the `:cycles` method's ways to do without a cycle.
const other_cases: List<(Size, Size, Size)> = [
  (19, 19, 0),
  (13, 17, 17),
  (18, 12, 99),
  (13, 17, 0),
  (16, 24, 0),
  (101, 9, 99),
  (23, 211, 211),
  (150, 3, 150),
  (37, 41, 0),
]

// Tries every method on a matrix, and every order on an array. `seen` gives what to compare.
fn expect_items_arrive<T: Plain, Seen: Plain + Equal>(
  item: pure fn(Int) -> T,
  seen: pure fn(T) -> Seen,
) {
  for (rows, columns, spare) in other_cases + reach.cycle_cases {
    var items = List.filled_by(rows * columns, at => item(at))
    var scratch = List.filled(spare, item(0))
    expected = plain.transposed(items.map(x => seen(x)), rows, columns)
    _ = in_place(edit items, rows, columns, edit scratch)
    expect items.map(x => seen(x)) == expected
  }

  sides: List<Size> = [5, 9, 67]
  for order in plain.every_order(3) {
    for spare in [0, 700] {
      var items = List.filled_by(plain.size_of(sides), at => item(at))
      var scratch = List.filled(spare, item(0))
      expected = plain.reordered(items.map(x => seen(x)), sides, order)
      _ = reorder(edit items, sides, order, edit scratch)
      expect items.map(x => seen(x)) == expected
    }
  }
}

fn expect_items_work<T: Plain + Equal>(item: pure fn(Int) -> T) {
  expect_items_arrive(at => item(at), x => x)
}

data Complex { re: F64, im: F64 }

test "items may be of any plain type" {
  expect_items_work(at => u8(at % 251))
  expect_items_work(at => u16(at))
  expect_items_work(at => F32(at))
  expect_items_work(at => Complex { re: F64(at), im: -F64(at) })
  expect_items_work(at => (F64(at), -F64(at)))
  expect_items_work(at => [u8(at % 256), u8(at / 256), 7])
  expect_items_work(at => [at; 40])
  expect_items_work(at => if at % 3 == 0 { none } else { some(at) })
}

test "items may be Bools" {
  var items = [true, true, true, false, false, false], scratch = List<Bool>()
  _ = in_place(edit items, 2, 3, edit scratch)
  expect items == [true, false, true, false, true, false]
}

test "items may be 128-bit integers" {
  base = i128(1) << 100
  var items = List.filled_by(6, at => base + at), scratch = List.filled(3, i128(0))
  _ = in_place(edit items, 2, 3, edit scratch)
  expect items.map(item => item - base) == [0, 3, 1, 4, 2, 5]
}

test "NaN and negative zero arrive unchanged" {
  var items = [F64.from_bits(0x7ff8 << 48), -0.0, 0.0, F64.infinity(), 1.0, 2.0]
  var scratch = List.filled(each(0, 3), 0.0)
  expected = plain.transposed(items.map(x => x.bits()), 2, 3)
  _ = in_place(edit items, 2, 3, edit scratch)
  expect items.map(x => x.bits()) == expected
}

test "NaN and negative zero arrive unchanged by every method" {
  odd = [F64.from_bits(0x7ff8 << 48), -0.0, 0.0]
  expect_items_arrive(at => if at % 7 < 3 { odd[at % 7] } else { F64(at) }, x => x.bits())
}
