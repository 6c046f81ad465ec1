// Moves runs of neighboring items, so that every cache line that's fetched is used in full.
import ./permutation { Direction }

// How many steps along a cycle a run is fetched before it's needed.
const lookahead = 4

// Past this many items, the processor notices a run and fetches the rest by itself.
const prefetched_items = 128

// A cache line holds this many 8-byte items. The size of a T isn't known here.
const items_per_line = 8

// There are `count` runs of `size` items, and they start `stride` items apart.
pub data Layout { count: Size, size: Size, stride: Size } where size <= stride

// Gives each run what the run `source(run)` had, or undoes that.
pub fn permute<T: Plain>(
  edit items: [T],
  layout: Layout,
  source: pure fn(Int) -> Int,
  direction: Direction,
  edit marks: [u64],
) {
  permute_some(edit items, layout, layout.count, _ => true, source, direction, edit marks)
}

// Like `permute`, but moves only the `members` runs that pass `is_member`.
pub simd fn permute_some<T: Plain>(
  edit items: [T],
  layout: Layout,
  members: Size,
  is_member: pure fn(Int) -> Bool,
  source: pure fn(Int) -> Int,
  direction: Direction,
  edit marks: [u64],
) {
  Layout { count, size, stride } = layout
  if size == 1 {
    // This loop is short enough that the processor overlaps its cache misses without help.
    permutation.each_link(count, members, is_member, source, edit marks, (leader, at, next) => {
      items.swap(partner(leader, at, direction) * stride, next * stride)
    })

    return
  }

  var ahead = 0
  permutation.each_link(count, members, is_member, source, edit marks, (leader, at, next) => {
    if at == leader { ahead = next }
    for _ in 0..if at == leader { lookahead } else { 1 } {
      if ahead == leader { break }
      ahead = source(ahead)
      prefetch(items, ahead * stride, size)
    }

    swap_runs(edit items, partner(leader, at, direction) * stride, next * stride, size)
  })
}

// Swapping each run with the one before it turns a cycle one way, and with the leader, the other.
inline fn partner(leader: Int, at: Int, direction: Direction) -> Int {
  if direction is :apply { at } else { leader }
}

pub inline fn prefetch<T: Plain>(items: [T], start: Int, size: Size) {
  for k in 0..min(size, prefetched_items) by items_per_line { items.prefetch(start + k) }
  items.prefetch(start + size - 1)
}

inline fn swap_runs<T: Plain>(edit items: [T], a: Size, b: Size, size: Size) {
  items.edit_split(max(a, b), (edit front, edit back) => {
    edit earlier = front[min(a, b)..][..size]
    edit later = back[..size]
    for k in 0..size { swap(edit earlier[k], edit later[k]) }
  })
}
