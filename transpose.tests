test "a slice of the wrong size is refused, and left alone" {
  // The last product would wrap around to 6.
  (rows, columns) = each((2, 2), (3, 3), (0, 6), (1 << 56, 1 << 56), (271, 68_069_166_323_651_482))
  var items = [1, 2, 3, 4, 5, 6], scratch = [0; 6]
  expect in_place(edit items, rows, columns, edit scratch) fails WrongSize { size: 6, .. }
  expect items == [1, 2, 3, 4, 5, 6]
}

test "a refusal says what was asked for, and what was given" {
  size = each(0, 2, 5, 1001)
  var items = List.filled(size, 7), scratch = List<Int>()
  report = ("{in_place(edit items, 2, 3, edit scratch)}") catch e { "{e}" }
  expect report == "{size} items don't make a matrix of 2 by 3"
}

test "a single item is refused in the singular, and left alone" {
  var items = [7], scratch = List<Int>()
  report = ("{in_place(edit items, 2, 3, edit scratch)}") catch e { "{e}" }
  expect report == "1 item doesn't make a matrix of 2 by 3"
  expect items == [7]
}

test "the words of each message agree with its count" (drawn: Size) {
  count = each(0, 1, 2, 11, 21, 1001, drawn)
  refusal = "{WrongSize { rows: 2, columns: 3, size: count }}"
  report = "{Plan { method: :cycles, scratch: count }}"
  message = each(refusal, report)
  expect message.contains(" item ") == (count == 1)
  if count == 1 {
    expect not message.contains("items") and not message.contains("don't")
  }
}
