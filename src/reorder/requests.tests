fn answer(size: Size, sides: [Size], order: [Int]) -> Text {
  check_slice(size, sides, order) catch e { return "{e}" }
  "accepted"
}

test answer {
  24, [2, 3, 4], [2, 0, 1] => "accepted"
  1, [], []                => "accepted"
  23, [2, 3, 4], [0, 1, 2] => "23 items don't make an array of 2 by 3 by 4"
  1, [5], [0]              => "1 item doesn't make an array of 5"
  2, [], []                => "2 items don't make an array with no axes"
  0, [], []                => "0 items don't make an array with no axes"
  1001, [1, 1000], [1, 0]  => "1001 items don't make an array of 1 by 1000"
  1, [0, 7], [0, 1]        => "1 item doesn't make an array of 0 by 7"
  0, [1 << 32; 2], [1, 0]  => "an array of 4294967296 by 4294967296 is too large"
  1, [1; 9], [0]           => "9 axes are more than the limit of 8"
  0, [1 << 32; 2], [1, 1]  => "the order doesn't name each axis exactly once"
  0, [0, 2], [1, 1]        => "the order doesn't name each axis exactly once"
}

test "an order has to name each axis once, and nothing else" {
  order = each<List<Int>>([0, 0, 1], [0, 1, 3], [1, 0], [0, 1, -1], [0, 1, 2, 3], [0, 1, 2, 0], [])
  expect check([2, 3, 4], order) fails :bad_order
}

test "an array may have 2^56 items, and no more" {
  expect check([1 << 28, 1 << 28], [1, 0]) == 1 << 56
  expect check([1 << 28, (1 << 28) + 1], [1, 0]) fails :too_large(_)

  // This product would wrap around to 6.
  expect check([271, 68_069_166_323_651_482], [1, 0]) fails :too_large(_)
}

test "beside a side of 0, the others may be any size" {
  var sides: List<Size> = [1 << 56, 1 << 56, 1 << 56]
  sides[each(0..3)] = 0
  expect check(sides, [2, 1, 0]) == 0
}
