// Moves runs of neighboring items, so that every cache line that's fetched is used in full.
import ./permutation { Direction }

// How many steps along a cycle a run is fetched before it's needed.
const lookahead = 4

// Past this many items, the processor notices a run and fetches the rest by itself.
const prefetched_items = 128

// A cache line holds this many 8-byte items. The size of a T isn't known here.
const items_per_line = 8

// There are `count` runs of `size` items, and they start `stride` items apart.
pub data Layout { count: Size, size: Size, stride: Size } where size <= stride

// Gives each run what the run `source(run)` had, or undoes that.
pub simd fn permute<T: Plain>(
  edit items: [T],
  layout: Layout,
  source: pure fn(Int) -> Int,
  direction: Direction,
  edit marks: [u64],
) {
  Layout { count, size, stride } = layout
  var ahead = 0
  permutation.each_link(count, count, _ => true, source, edit marks, (leader, at, next) => {
    if at == leader { ahead = next }
    for _ in 0..if at == leader { lookahead } else { 1 } {
      if ahead == leader { break }
      ahead = source(ahead)
      prefetch(items, ahead * stride, size)
    }

    // Swapping each run with the next pulls the cycle one way, and with the leader, the other.
    partner = if direction is :apply { at } else { leader }
    swap_runs(edit items, partner * stride, next * stride, size)
  })
}

pub inline fn prefetch<T: Plain>(items: [T], start: Int, size: Size) {
  for k in 0..min(size, prefetched_items) by items_per_line { items.prefetch(start + k) }
  items.prefetch(start + size - 1)
}

inline fn swap_runs<T: Plain>(edit items: [T], a: Size, b: Size, size: Size) {
  items.edit_split(max(a, b), (edit front, edit back) => {
    edit earlier = front[min(a, b)..][..size]
    edit later = back[..size]
    for k in 0..size { swap(edit earlier[k], edit later[k]) }
  })
}
