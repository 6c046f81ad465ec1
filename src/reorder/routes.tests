import ../plain

data Request { sides: List<Size>, order: List<Int> }

// Takes an axis out, and renumbers the rest.
fn Request.drop_axis(edit self, axis: Int) {
  _ = @sides.remove(axis)
  @order = @order.filter(a => a != axis).map(a => if a > axis { a - 1 } else { a })
}

// Drops each side of 1, and then joins the axes that are neighbors both before and after.
fn counted(sides: [Size], order: [Int]) -> Request {
  var request = Request { sides, order }
  while request.sides.find(1) is some(axis) { request.drop_axis(axis) }
  for k in reverse 1..request.order.size {
    axis = request.order[k]
    if request.order[k - 1] == axis - 1 {
      request.sides[axis - 1] *= request.sides[axis]
      request.drop_axis(axis)
    }
  }

  request
}

expect counted([2, 1, 5, 3], [3, 0, 2, 1]) == Request { sides: [10, 3], order: [1, 0] }

// The one batch that does a counted request, if there is one that's allowed.
fn single_batch(request: Request) -> Batch? {
  (matrices, rows, columns, run) = match (request.order[..], request.sides[..]) {
    ([1, 0], [a, b]) => (Size(1), a, b, Size(1))
    ([0, 2, 1], [a, b, c]) => (a, b, c, Size(1))
    ([1, 0, 2], [a, b, c]) if c >= 64 => (Size(1), a, b, c)
    ([0, 2, 1, 3], [a, b, c, d]) if d >= 64 => (a, b, c, d)
    else => return none
  }

  Batch { matrices, rows, columns, run }
}

fn expect_rules_kept(sides: [Size], order: [Int]) {
  route = choose(sides, order)
  request = counted(sides, order)
  expect route == choose(request.sides, request.order)
  expect route.size < max(request.sides.size, 1)
  expect route.items().all(batch => batch.run == 1 or batch.run >= 64)
  if single_batch(request) is some(batch) { expect route.items() == [batch] }
}

test "every order of eight axes keeps the rules for steps" {
  set_time_limit(120s)
  sides = each<List<Size>>([2, 2, 2, 2, 2, 2, 2, 2], [64, 3, 1, 70, 2, 8, 8, 65])
  for order in plain.every_order(8) { expect_rules_kept(sides, order) }
}

test "every order of four axes keeps the rules for steps, with sides around the shortest run" {
  choices: List<Size> = [1, 2, 32, 63, 64]
  sides = List.filled_by(4, _ => each(choices))
  for order in plain.every_order(4) { expect_rules_kept(sides, order) }
}

test "any sides keep the rules for steps" (drawn: [u8; 6]) {
  axes = each(0..=6)
  sides: List<Size> = drawn[..axes].map(side => Size(side) + 1)
  for order in plain.every_order(axes) { expect_rules_kept(sides, order) }
}

test "a volume is reversed with long runs, if it has a long side at either end" {
  sides = each<List<Size>>([300, 400, 500], [2, 3, 8_000_000], [8_000_000, 2, 3])
  expect choose(sides, [2, 1, 0]).items().count(batch => batch.run > 1) == 1
}

test "tiny matrices are avoided where there's another way" {
  sides = each<List<Size>>([4, 4_000_000, 3], [4_000_000, 4, 3])
  expect choose(sides, [1, 0, 2]).items().all(batch => batch.rows * batch.columns >= 4_000_000)
}
