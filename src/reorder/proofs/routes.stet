// Why a route takes each item to where the order puts it.
part of routes

// Some axes of an array that isn't empty, whose volume can be counted.
spec fn is_group(sides: [Size], group: [Int]) -> Bool {
  not sides.has(0)
    and volume_of(sides, group) <= 1 << 56
    and every axis in group { 0 <= axis < sides.size }
}

// An order of the axes, which may leave out sides of 1.
spec fn is_arrangement(sides: [Size], order: [Int]) -> Bool {
  is_group(sides, order)
    and volume_of(sides, order) == size_of(sides)
    and order.all_distinct(axis => axis)
}

spec fn are_alike(sides: [Size], from: [Int], to: [Int]) -> Bool {
  is_arrangement(sides, from)
    and is_arrangement(sides, to)
    and from.size == to.size
    and is_permutation(from, to)
}

// If the axes are stored in the order `from`, the route leaves them in the order `to`.
spec fn leads(route: [Batch], sides: [Size], from: [Int], to: [Int]) -> Bool {
  opaque
  (every batch in route { is_allowed(batch, size_of(sides)) }) and every p in 0..size_of(sides) {
    origin(route, position(p, sides, to)) == position(p, sides, from)
  }
}

proof fn part_is_smaller(sides: [Size], group: [Int], start: Int, end: Int) {
  require not sides.has(0), 0 <= start <= end <= group.size

  claim volume_of(sides, group[start..end]) <= volume_of(sides, group)
}

proof fn part_fits(sides: [Size], group: [Int], start: Int, end: Int) {
  require is_group(sides, group), 0 <= start <= end <= group.size

  claim is_group(sides, group[start..end])

  part_is_smaller(sides, group, start, end)
}

proof fn origins_join(first: [Batch], second: [Batch], p: Int) {
  decreases second.size

  claim origin(first + second, p) == origin(first, origin(second, p))

  if second.last() is some(last) {
    origins_join(first, second[..second.size - 1], last.origin(p))
  }
}

proof fn leads_on(
  first: [Batch],
  second: [Batch],
  sides: [Size],
  from: [Int],
  through: [Int],
  to: [Int],
) {
  require leads(first, sides, from, through), leads(second, sides, through, to)

  claim leads(first + second, sides, from, to)

  prove every p in 0..size_of(sides) {
    origin(first + second, position(p, sides, to)) == position(p, sides, from)
  } by {
    origins_join(first, second, position(p, sides, to))
  }
}

spec fn traded(order: [Int], start: Int, middle: Int, end: Int) -> [Int] {
  require 0 <= start <= middle <= end <= order.size

  order[..start] + order[middle..end] + order[start..middle] + order[end..]
}

// The volume and a position, for four groups of axes in a row.
proof fn four_join(p: Int, sides: [Size], a: [Int], b: [Int], c: [Int], d: [Int]) {
  claim volume_of(sides, a + b + c + d)
    == volume_of(sides, a) * (volume_of(sides, b) * volume_of(sides, c) * volume_of(sides, d))
  claim position(p, sides, a + b + c + d)
    == (
      (position(p, sides, a) * volume_of(sides, b) + position(p, sides, b)) * volume_of(sides, c)
        + position(p, sides, c)
    ) * volume_of(sides, d) + position(p, sides, d)

  axes.volumes_join(sides, a, b)
  axes.volumes_join(sides, a + b, c)
  axes.positions_join(p, sides, a, b)
  axes.positions_join(p, sides, a + b, c)
}

spec fn is_batch_of(batch: Batch, sides: [Size], a: [Int], b: [Int], c: [Int], d: [Int]) -> Bool {
  batch.matrices == volume_of(sides, a)
    and batch.rows == volume_of(sides, b)
    and batch.columns == volume_of(sides, c)
    and batch.run == volume_of(sides, d)
}

proof fn item_traded(p: Int, batch: Batch, sides: [Size], a: [Int], b: [Int], c: [Int], d: [Int]) {
  require not sides.has(0), p >= 0, is_batch_of(batch, sides, a, b, c, d)

  claim batch.origin(position(p, sides, a + c + b + d)) == position(p, sides, a + b + c + d)

  four_join(p, sides, a, b, c, d)
  four_join(p, sides, a, c, b, d)
  axes.position_fits(p, sides, a)
  steps.run_moves(
    batch,
    position(p, sides, a),
    position(p, sides, b),
    position(p, sides, c),
    position(p, sides, d),
  )
}

proof fn trade_leads(batch: Batch, sides: [Size], a: [Int], b: [Int], c: [Int], d: [Int]) {
  spec from = a + b + c + d
  spec to = a + c + b + d

  require is_arrangement(sides, from), is_batch_of(batch, sides, a, b, c, d)
  require batch.run == 1 or batch.run >= 64

  claim is_permutation(to, from), is_arrangement(sides, to), leads([batch], sides, from, to)

  axes.volume_ignores_order(sides, to, from)
  axes.volume_is_positive(sides, from)
  four_join(0, sides, a, b, c, d)
  prove is_allowed(batch, size_of(sides))
  prove every p in 0..size_of(sides) {
    origin([batch], position(p, sides, to)) == position(p, sides, from)
  } by {
    item_traded(p, batch, sides, a, b, c, d)
  }
}

spec fn inverse_of(route: [Batch]) -> [Batch] {
  claim result.size == route.size

  last = route.last() else return []
  [last.inverse()] + inverse_of(route[..route.size - 1])
}

proof fn inverse_undoes(route: [Batch], size: Int, p: Int) {
  require every batch in route { is_allowed(batch, size) }, p >= 0
  decreases route.size

  claim origin(inverse_of(route), origin(route, p)) == p

  if route.last() is some(last) {
    rest = route[..route.size - 1]
    steps.inverse_undoes(last, p)
    inverse_undoes(rest, size, last.origin(p))
    origins_join([last.inverse()], inverse_of(rest), origin(route, p))
  }
}

proof fn inverse_is_allowed(route: [Batch], size: Int) {
  require every batch in route { is_allowed(batch, size) }
  decreases route.size

  claim every batch in inverse_of(route) { is_allowed(batch, size) }

  if route.size > 0 { inverse_is_allowed(route[..route.size - 1], size) }
}

proof fn leads_back(route: [Batch], sides: [Size], from: [Int], to: [Int]) {
  require leads(route, sides, from, to), not sides.has(0)

  claim leads(inverse_of(route), sides, to, from)

  inverse_is_allowed(route, size_of(sides))
  prove every p in 0..size_of(sides) {
    origin(inverse_of(route), position(p, sides, from)) == position(p, sides, to)
  } by {
    axes.position_fits(p, sides, to)
    inverse_undoes(route, size_of(sides), position(p, sides, to))
  }
}

spec fn without_ones(sides: [Size], order: [Int]) -> [Int] {
  order.filter(axis => axes.side_of(sides, axis) > 1)
}

proof fn ones_are_ignored(p: Int, sides: [Size], order: [Int]) {
  require not sides.has(0), p >= 0
  decreases order.size

  claim volume_of(sides, without_ones(sides, order)) == volume_of(sides, order)
  claim position(p, sides, without_ones(sides, order)) == position(p, sides, order)

  if order.last() is some(last) {
    rest = order[..order.size - 1]
    ones_are_ignored(p, sides, rest)
  }
}

proof fn are_alike_without_ones(sides: [Size], order: [Int]) {
  spec stored = range_list(0, sides.size)
  spec from = without_ones(sides, stored)
  spec to = without_ones(sides, order)

  require requests.is_valid(sides, order), not sides.has(0)

  claim are_alike(sides, from, to)

  permutation_filter(order, stored, axis => axes.side_of(sides, axis) > 1)
  ones_are_ignored(0, sides, stored)
  prove is_arrangement(sides, from)
  permutation_size(to, from)
  permutation_distinct(to, from, axis => axis)
  permutation_all(to, from, axis => 0 <= axis < sides.size)
  axes.volume_ignores_order(sides, to, from)
}

proof fn arrives(route: [Batch], sides: [Size], order: [Int]) {
  spec stored = range_list(0, sides.size)

  require not sides.has(0)
  require leads(route, sides, without_ones(sides, stored), without_ones(sides, order))

  claim every batch in route { is_allowed(batch, size_of(sides)) }
  claim every p in 0..size_of(sides) { origin(route, position(p, sides, order)) == p } by {
    ones_are_ignored(p, sides, stored)
    ones_are_ignored(p, sides, order)
    axes.starts_in_place(p, sides, sides.size)
  }
}
