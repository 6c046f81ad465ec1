// Describes a row that's copied a part at a time, where the parts may overlap.
//
// `wanted` is what the row should end up holding. If each part writes only what's wanted, the order
// doesn't matter, and nor does writing an item twice.
import ../common/grid { moved }
import ../common/permutation { Direction }

pub type Wanted<T: Plain> = ProofOnly<List<T>>

// The item at `plain` was copied to `shuffled`, or the other way around to undo that.
pub spec fn is_linked<T: Exact>(
  to: [T],
  from: [T],
  direction: Direction,
  plain: Int,
  shuffled: Int,
) -> Bool {
  if direction is :apply {
    moved(to, shuffled, from, plain)
  } else {
    moved(to, plain, from, shuffled)
  }
}

// Whatever has changed is now what's wanted.
pub spec fn improves<T: Exact>(to: [T], earlier: [T], wanted: [T]) -> Bool {
  to.size == earlier.size
    and to.size == wanted.size
    and every t in 0..to.size { identical(to[t], wanted[t]) or identical(to[t], earlier[t]) }
}

// The `size` items from `start` are what's wanted.
pub spec fn agrees<T: Exact>(to: [T], wanted: [T], start: Int, size: Int) -> Bool {
  every t in start..start + size { moved(to, t, wanted, t) }
}

// Item t of source s is wanted as item s of target t.
pub spec fn can_cross<T: Exact>(
  wanted: [T],
  from: [T],
  sources: [Size],
  read_at: Int,
  targets: [Size],
  write_at: Int,
) -> Bool {
  opaque
  every s in 0..sources.size {
    every t in 0..targets.size {
      moved(wanted, targets[t] + write_at + s, from, sources[s] + read_at + t)
    }
  }
}

pub spec fn has_crossed<T: Exact>(
  to: [T],
  wanted: [T],
  targets: [Size],
  write_at: Int,
  size: Int,
) -> Bool {
  every t in 0..targets.size { agrees(to, wanted, targets[t] + write_at, size) }
}

pub proof fn crossing_wanted<T: Exact>(
  wanted: [T],
  from: [T],
  sources: [Size],
  read_at: Int,
  targets: [Size],
  write_at: Int,
  s: Int,
  t: Int,
) {
  require can_cross(wanted, from, sources, read_at, targets, write_at)
  require 0 <= s < sources.size, 0 <= t < targets.size

  claim moved(wanted, targets[t] + write_at + s, from, sources[s] + read_at + t)
}
