// Facts about volumes and positions.
part of axes

pub proof fn volumes_join(sides: [Size], outer: [Int], inner: [Int]) {
  decreases inner.size

  claim volume_of(sides, outer + inner) == volume_of(sides, outer) * volume_of(sides, inner)

  if inner.size > 0 { volumes_join(sides, outer, inner[..inner.size - 1]) }
}

pub proof fn positions_join(p: Int, sides: [Size], outer: [Int], inner: [Int]) {
  decreases inner.size

  claim position(p, sides, outer + inner)
    == position(p, sides, outer) * volume_of(sides, inner) + position(p, sides, inner)

  if inner.size > 0 { positions_join(p, sides, outer, inner[..inner.size - 1]) }
}

pub proof fn volume_is_positive(sides: [Size], axes: [Int]) {
  require not sides.has(0)
  decreases axes.size

  claim volume_of(sides, axes) > 0

  if axes.size > 0 { volume_is_positive(sides, axes[..axes.size - 1]) }
}

pub proof fn position_fits(p: Int, sides: [Size], axes: [Int]) {
  require not sides.has(0), p >= 0
  decreases axes.size

  claim 0 <= position(p, sides, axes) < volume_of(sides, axes)

  if axes.last() is some(last) {
    rest = axes[..axes.size - 1]
    position_fits(p, sides, rest)
  }
}

pub proof fn coordinate_fits(p: Int, sides: [Size], axis: Int) {
  require not sides.has(0), p >= 0

  claim 0 <= coordinate(p, sides, axis) < side_of(sides, axis)
}

// The axes before `end` and those from it on share out the items.
pub proof fn count_splits(sides: [Size], end: Int) {
  require 0 <= end <= sides.size

  claim size_of(sides)
    == volume_of(sides, range_list(0, end)) * volume_of(sides, range_list(end, sides.size))

  volumes_join(sides, range_list(0, end), range_list(end, sides.size))
}

pub proof fn is_empty_if_a_side_is(sides: [Size]) {
  claim (size_of(sides) == 0) == sides.has(0)

  if sides.find(0) is some(axis) {
    count_splits(sides, axis + 1)
  } else {
    volume_is_positive(sides, range_list(0, sides.size))
  }
}

// In the original order, each item is where it began. That's the case of `end == sides.size`.
pub proof fn starts_in_place(p: Int, sides: [Size], end: Int) {
  spec stride = volume_of(sides, range_list(end, sides.size))

  require not sides.has(0), 0 <= p < size_of(sides), 0 <= end <= sides.size
  decreases end

  claim stride > 0 and position(p, sides, range_list(0, end)) == p / stride

  if end > 0 {
    side = side_of(sides, end - 1)
    starts_in_place(p, sides, end - 1)
    volumes_join(sides, [end - 1], range_list(end, sides.size))
    prove volume_of(sides, [end - 1]) == side
    prove p / (side * stride) == p / stride / side
    prove coordinate(p, sides, end - 1) == p / stride % side
  }
}

pub proof fn volume_ignores_order(sides: [Size], a: [Int], b: [Int]) {
  require is_permutation(a, b)
  decreases a.size

  claim volume_of(sides, a) == volume_of(sides, b)

  if a.last() is some(last) {
    at = b.find(last) else 0
    (head, tail) = (b[..at], b[at + 1..])
    volume_ignores_order(sides, a[..a.size - 1], head + tail)
    volumes_join(sides, head, tail)
    volumes_join(sides, head + [last], tail)
  }
}

// An order of the right length that has every axis can have nothing else.
pub proof fn has_no_room_for_more(order: [Int], count: Int) {
  require order.size == count, every axis in 0..count { order.has(axis) }
  decreases count

  claim names_each_once(order, count)

  if count > 0 {
    at = order.find(count - 1) else 0
    rest = order[..at] + order[at + 1..]
    has_no_room_for_more(rest, count - 1)
  }
}

pub proof fn is_an_order(order: [Int], count: Int) {
  require names_each_once(order, count), count >= 0

  claim order.size == count, order.all_distinct(axis => axis)
  claim every axis in order { 0 <= axis < count }
  claim every axis in 0..count { order.has(axis) }
}

// Axis k of the result is the original's axis `order[k]`.
pub spec fn are_new_sides(new_sides: [Size], sides: [Size], order: [Int]) -> Bool {
  new_sides.size == order.size
    and every k in 0..order.size { new_sides[k] == side_of(sides, order[k]) }
}

pub proof fn volume_carries(new_sides: [Size], sides: [Size], order: [Int], start: Int, end: Int) {
  require are_new_sides(new_sides, sides, order), 0 <= start <= end <= order.size
  decreases end

  claim volume_of(new_sides, range_list(start, end)) == volume_of(sides, order[start..end])

  if start < end { volume_carries(new_sides, sides, order, start, end - 1) }
}

// An item is as far along the result's axis k as it was along the original's axis `order[k]`.
pub proof fn coordinate_carries(p: Int, new_sides: [Size], sides: [Size], order: [Int], k: Int) {
  require are_new_sides(new_sides, sides, order), not sides.has(0), p >= 0, 0 <= k < order.size

  claim coordinate(position(p, sides, order), new_sides, k) == coordinate(p, sides, order[k])

  (outer, inner) = (order[..k + 1], order[k + 1..])
  volume_carries(new_sides, sides, order, k + 1, order.size)
  positions_join(p, sides, outer, inner)
  position_fits(p, sides, order[..k])
  grid.cell_is(position(p, sides, outer), position(p, sides, inner), volume_of(sides, inner))
  grid.cell_is(position(p, sides, order[..k]), coordinate(p, sides, order[k]), new_sides[k])
}

pub proof fn position_returns(
  p: Int,
  new_sides: [Size],
  sides: [Size],
  order: [Int],
  back: [Int],
  end: Int,
) {
  require are_new_sides(new_sides, sides, order), not sides.has(0), p >= 0
  require is_inverse(back, order), 0 <= end <= back.size
  decreases end

  claim position(position(p, sides, order), new_sides, back[..end])
    == position(p, sides, range_list(0, end))

  if end > 0 {
    position_returns(p, new_sides, sides, order, back, end - 1)
    coordinate_carries(p, new_sides, sides, order, back[end - 1])
  }
}
