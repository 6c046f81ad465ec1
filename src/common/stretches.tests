import ../plain

test "a rotation agrees with the library's" (start: u8, left: u8, right: u8) {
  var items = plain.numbered(1, Int(start) + left + right + 5)
  var expected = copy items, buffer = List.filled(each(0, 3, 100), -1)
  expected[start..][..Int(left) + right].rotate_left(left)
  rotate(edit items, start, left, right, each(Heading.all), edit buffer)
  expect items == expected
}

test "a copy agrees with the library's" (size: u8) {
  var items = List.filled(size, -1)
  copy_all(plain.numbered(1, size), edit items)
  expect items == plain.numbered(1, size)
}
