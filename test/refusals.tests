// A bad request is refused, says why, and leaves the items and the scratch as they were.
import transpose { WrongSize, in_place, reorder, reorder_plan, useful_reorder_scratch }
import ./checked { preferences }
import ../src/plain

// Makes a call on `size` items, and expects this refusal, with nothing changed.
fn expect_refused<E: Shown>(size: Size, message: Str, call: fn(edit [Int], edit [Int]) fails E) {
  var items = plain.numbered(1, size), scratch = [-1; 30]
  report = {
    call(edit items, edit scratch)
    "accepted"
  } catch e {
    "{e}"
  }

  expect report == message
  expect items == plain.numbered(1, size) and scratch == [-1; 30]
}

test "a slice of the wrong size is refused, and left alone" {
  // The last product would wrap around to 6.
  (rows, columns) = each((2, 2), (3, 3), (0, 6), (1 << 56, 1 << 56), (271, 68_069_166_323_651_482))
  var items = [1, 2, 3, 4, 5, 6], scratch = [0; 6]
  expect in_place(edit items, rows, columns, edit scratch) fails WrongSize { size: 6, .. }
  expect items == [1, 2, 3, 4, 5, 6]
}

test "a matrix's refusal says what was asked for and given, whatever is preferred" {
  (size, message) = each(
    (0, "0 items don't make a matrix of 2 by 3"),
    (1, "1 item doesn't make a matrix of 2 by 3"),
    (2, "2 items don't make a matrix of 2 by 3"),
    (5, "5 items don't make a matrix of 2 by 3"),
    (1001, "1001 items don't make a matrix of 2 by 3"),
  )

  (spare, prefer) = (each(0, 10), each(preferences))
  expect_refused(size, message, (edit items, edit scratch) => {
    _ = in_place(edit items, 2, 3, edit scratch[..spare], prefer)
  })
}

test "a matrix with a side of 0 has no room for an item" {
  expect_refused(1, "1 item doesn't make a matrix of 0 by 5000", (edit items, edit scratch) => {
    expect in_place(edit items, 0, 5000, edit scratch) fails WrongSize {
      rows: 0,
      columns: 5000,
      size: 1,
    }

    _ = in_place(edit items, 0, 5000, edit scratch)
  })
}

test "an array's refusal says why, whatever is preferred" {
  bad_order = "the order doesn't name each axis exactly once"
  (size, sides, order, message) = each<(Size, List<Size>, List<Int>, Text)>(
    (6, [2, 3], [0, 0], bad_order),
    (5, [2, 3], [0, 0], bad_order),
    (23, [2, 3, 4], [0, 0, 1], bad_order),
    (23, [2, 3, 4], [0, 1, 3], bad_order),
    (23, [2, 3, 4], [1, 0], bad_order),
    (23, [2, 3, 4], [0, 1, 2], "23 items don't make an array of 2 by 3 by 4"),
    (25, [2, 3, 4], [2, 1, 0], "25 items don't make an array of 2 by 3 by 4"),
    (1, List.filled(9, 1), [8, 7, 6, 5, 4, 3, 2, 1, 0], "9 axes are more than the limit of 8"),
    (1, List.filled(9, 1), [], "9 axes are more than the limit of 8"),
    (0, [1 << 32, 1 << 32], [1, 0], "an array of 4294967296 by 4294967296 is too large"),
  )

  prefer = each(preferences)
  expect_refused(size, message, (edit items, edit scratch) => {
    _ = reorder(edit items, sides, order, edit scratch, prefer)
  })
}

test "a caller can tell the refusals apart, and a question gets the first three" {
  expect reorder_plan([1; 9], [], 0) fails :too_many_axes(9)
  expect reorder_plan([2, 3], [1, 1], 0) fails :bad_order
  expect reorder_plan([1 << 32; 2], [1, 0], 0) fails :too_large(_)
  expect useful_reorder_scratch([1; 9], []) fails :too_many_axes(9)
  expect useful_reorder_scratch([2, 3], [1, 1]) fails :bad_order
  expect useful_reorder_scratch([1 << 32; 2], [1, 0]) fails :too_large(_)

  var items = [7], scratch = List<Int>()
  expect reorder(edit items, [5], [0], edit scratch) fails :wrong_size(1, _)
}

test "a caller reads the size and the sides from a refusal, with any sides of 1" {
  var items = plain.numbered(1, 23), scratch = List<Int>()
  wrong = ("{reorder(edit items, [2, 1, 3, 4], [3, 2, 1, 0], edit scratch)}") catch e {
    if e is :wrong_size(size, sides) { "{size} for {sides.items()}" } else { "{e}" }
  }

  large = ("{reorder_plan([1 << 30, 1, 1 << 30], [2, 1, 0], 0)}") catch e {
    if e is :too_large(sides) { "{sides.items()}" } else { "{e}" }
  }

  expect wrong == "23 for [2, 1, 3, 4]" and large == "[1073741824, 1, 1073741824]"
}
