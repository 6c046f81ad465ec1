// Positions in an array whose last axis varies fastest, and what it means to reorder its axes.

part proofs/axes

import ../common/grid { column_of, moved, row_of }

pub spec fn names_each_once(order: [Int], count: Int) -> Bool {
  is_permutation(order, range_list(0, count))
}

pub spec fn side_of(sides: [Size], axis: Int) -> Int { sides.get(axis) else 1 }

// The product of these axes' sides.
pub spec fn volume_of(sides: [Size], axes: [Int]) -> Int {
  claim result >= 0

  last = axes.last() else return 1
  volume_of(sides, axes[..axes.size - 1]) * side_of(sides, last)
}

pub spec fn size_of(sides: [Size]) -> Int { volume_of(sides, range_list(0, sides.size)) }

// How far along an axis the original's item `p` is.
pub spec fn coordinate(p: Int, sides: [Size], axis: Int) -> Int {
  opaque
  stride = volume_of(sides, range_list(axis + 1, sides.size))
  column_of(row_of(p, stride), side_of(sides, axis))
}

// Where the original's item `p` is, once the axes are stored in this order.
pub spec fn position(p: Int, sides: [Size], axes: [Int]) -> Int {
  last = axes.last() else return 0
  position(p, sides, axes[..axes.size - 1]) * side_of(sides, last) + coordinate(p, sides, last)
}

pub spec fn is_reordered<T: Exact>(after: [T], before: [T], sides: [Size], order: [Int]) -> Bool {
  before.size == size_of(sides)
    and after.size == before.size
    and every p in 0..before.size { moved(after, position(p, sides, order), before, p) }
}

// `back` gives each axis's place in `order`.
pub spec fn is_inverse(back: [Int], order: [Int]) -> Bool {
  back.size == order.size
    and every axis, place in back { 0 <= place < order.size and order[place] == axis }
}
