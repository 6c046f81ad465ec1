// Moves runs of neighboring items, so that every cache line that's fetched is used in full.
//
// Memory is nearly twice as fast when it's read in several places at once. So swaps are gathered in
// bundles, whose runs advance side by side.
part proofs/runs

import cpu/simd512
import ../common/fetch { chunk }
import ../common/grid { cell, column_of, moved, row_of }
import ../common/permutation { Direction, Link, Permutation, Walk, exchanged }
import ../common/stretches { before_swap }

const bundle_size = 8

// Each run moves a chunk in its turn, and is fetched this far ahead.
const lookahead = 2 * chunk

// Where two runs start. The holder is already in the cache, unless the swap begins a cycle.
data Swap { holder: Size = 0, other: Size = 0, is_first: Bool = false }

// The two runs lie within the first `end` items, and don't overlap.
fn Swap.fits(self, size: Size, end: Size) -> Bool {
  max(@holder, @other) + size <= end and (@holder + size <= @other or @other + size <= @holder)
}

// Runs of `size` items lie end to end, except that there's a `gap` after every `per_row` of them.
pub data Layout { size: Size, per_row: Size = 1, gap: Size = 0 } where size > 0, per_row > 0

pub spec fn Layout.start_of(self, run: Int) -> Int {
  opaque
  run * @size + run / @per_row * @gap
}

// The run that has the item at `p`, or -1 if that's in a gap.
pub spec fn Layout.run_of(self, p: Int) -> Int {
  opaque
  width = @per_row * @size + @gap
  x = column_of(p, width)
  if x < @per_row * @size { cell(row_of(p, width), row_of(x, @size), @per_row) } else { -1 }
}

pub spec fn Layout.offset_of(self, p: Int) -> Int {
  opaque
  column_of(column_of(p, @per_row * @size + @gap), @size)
}

// Where the item at `p` comes from, if each of the first `count` runs comes from `source(run)`.
pub spec fn Layout.lifted(self, p: Int, count: Int, source: fn(Int) -> Int) -> Int {
  if 0 <= @run_of(p) < count { @start_of(source(@run_of(p))) + @offset_of(p) } else { p }
}

pub spec fn Layout.is_permuted<T: Exact>(
  self,
  later: [T],
  earlier: [T],
  count: Int,
  source: fn(Int) -> Int,
) -> Bool {
  later.size == earlier.size
    and every p in 0..later.size { moved(later, p, earlier, @lifted(p, count, source)) }
}

inline fn Layout.start(self, run: Size) -> Size {
  claim result == @start_of(run)

  // The runs that are moved never overlap.
  claim every earlier in 0..run { @start_of(earlier) + @size <= result }

  run * @size + if @gap == 0 { 0 } else { run / @per_row * @gap }
}

// Gives each run what its source had, or undoes that.
pub fn permute<T: Plain, P: Permutation>(
  edit items: [T],
  layout: Layout,
  moves: P,
  direction: Direction,
  edit marks: [u64],
) {
  spec count = moves.count()

  require moves.count() * layout.size + max(moves.count() - 1, 0) / layout.per_row * layout.gap
    <= items.size
  claim match direction {
    :apply => layout.is_permuted(items, old items, count, run => moves.source(run))
    :undo => layout.is_permuted(old items, items, count, run => moves.source(run))
  }

  claim never panics
  claim terminates

  // A bundle waits until the next one is known, so that it can fetch the start of that one.
  var waiting = [Swap {}; 2 * bundle_size], waiting_count: Size = 0, walk = Walk(moves, edit marks)
  proof all_located(layout, items.size)
  loop {
    spec pending = waiting[..waiting_count]
    spec planned = after_swaps(items, pending, layout.size)

    invariant waiting_count < waiting.size, walk.is_valid(moves, marks)

    // No swap that's waiting is of two runs that overlap.
    invariant every k in 0..waiting_count { waiting[k].fits(layout.size, items.size) }
    invariant are_of_runs(layout, pending)
    invariant has_reached(planned, old items, layout, moves, walk, direction)
    decreases walk.left

    spec earlier = walk
    spec expected = after_swaps(items, waiting[..waiting_count], layout.size)
    some(link) = walk.next(moves, edit marks) else {
      swap_bundle(edit items, layout, waiting[..waiting_count], waiting[..waiting_count])
      return
    }

    if link.next == link.leader {
      prove has_reached(expected, old items, layout, moves, walk, direction)

      continue
    }

    // Swapping each run with the one before it turns a cycle one way, and with the leader, the
    // other.
    holder = if direction is :apply { link.at } else { link.leader }
    proof {
      in_order(layout, min(holder, link.next), max(holder, link.next))
      in_order(layout, max(holder, link.next), count - 1)
      in_run(layout, holder)
      in_run(layout, link.next)
    }

    swap = Swap {
      holder: layout.start(holder),
      other: layout.start(link.next),
      is_first: link.at == link.leader,
    }

    prove starts_run(layout, swap.holder), starts_run(layout, swap.other)
    proof link_swapped(expected, old items, layout, moves, walk, earlier, link, swap, direction)
    spec so_far = waiting[..waiting_count]
    waiting[waiting_count] = swap
    waiting_count += 1
    prove waiting[..waiting_count][..waiting_count - 1] == so_far
    if waiting_count == waiting.size {
      spec all = waiting[..waiting_count]
      proof in_bundles(items, all, bundle_size, layout.size)
      swap_bundle(edit items, layout, waiting[..bundle_size], waiting[bundle_size..])
      waiting.copy_items(bundle_size, 0, bundle_size)
      waiting_count = bundle_size
      prove waiting[..waiting_count] == all[bundle_size..]
    }
  }
}

// Makes the swaps in order.
simd fn swap_bundle<T: Plain>(edit items: [T], layout: Layout, swaps: [Swap], following: [Swap]) {
  spec is_aligned = are_of_runs(layout, swaps)

  require following.size == swaps.size, every swap in swaps { swap.fits(layout.size, items.size) }
  claim if is_aligned { identical(items, after_swaps(old items, swaps, layout.size)) }
  claim never panics

  simd512.enable()
  size = layout.size
  whole = size / chunk * chunk
  proof all_located(layout, items.size)
  for at in 0..whole by chunk {
    invariant at % chunk == 0,
      if is_aligned { is_partway(items, old items, layout, swaps, 0, at, at) }

    (fetched, ahead) = if at + lookahead < size {
      (swaps, at + lookahead)
    } else {
      (following, at + lookahead - max(size.round_up(chunk), lookahead))
    }

    for k, pair in swaps {
      invariant if is_aligned {
        is_partway(items, old items, layout, swaps, k, at, at + chunk)
      }

      spec earlier = items
      fetch_chunks(items, fetched[k], ahead)
      stretches.swap_chunks<T, chunk>(edit items, pair.holder + at, pair.other + at)
      proof if is_aligned {
        one_more_swap(items, earlier, old items, layout, swaps, k, at, at + chunk)
      }
    }
  }

  if whole == size { return }
  for k, pair in swaps {
    invariant if is_aligned { is_partway(items, old items, layout, swaps, k, whole, size) }

    spec earlier = items
    fetch_chunks(items, following[k], min(whole, chunk))
    stretches.swap_few(edit items, pair.holder + whole, pair.other + whole, size - whole)
    proof if is_aligned {
      one_more_swap(items, earlier, old items, layout, swaps, k, whole, size)
    }
  }
}

inline fn fetch_chunks<T: Plain>(items: [T], pair: Swap, at: Int) {
  fetch.run<T, chunk>(items, pair.other + at)
  if pair.is_first { fetch.run<T, chunk>(items, pair.holder + at) }
}
