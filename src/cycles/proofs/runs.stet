// Why swaps that are made in bundles, a chunk at a time, permute the runs.
part of runs

pub proof fn in_run(layout: Layout, run: Int) {
  spec start = layout.start_of(run)
  spec width = layout.per_row * layout.size + layout.gap

  require run >= 0

  claim start >= 0
  claim every p in start..start + layout.size {
    layout.run_of(p) == run and layout.offset_of(p) == p - start
  } by {
    in_row = run % layout.per_row
    grid.cell_in(in_row, p - start, layout.per_row, layout.size)
    grid.cell_is(run / layout.per_row, in_row * layout.size + (p - start), width)
  }
}

pub proof fn located(layout: Layout, p: Int) {
  require p >= 0

  claim 0 <= layout.offset_of(p) < layout.size
  claim if layout.run_of(p) >= 0 { p == layout.start_of(layout.run_of(p)) + layout.offset_of(p) }
}

pub proof fn in_order(layout: Layout, run: Int, later: Int) {
  require 0 <= run <= later

  claim layout.start_of(run) >= 0
  claim run == later or layout.start_of(run) + layout.size <= layout.start_of(later)
}

spec fn swapped<T: Exact>(items: [T], swap: Swap, size: Int) -> [T] {
  opaque

  claim result.size == items.size
  claim if max(swap.holder, swap.other) + size <= items.size {
    every p in 0..items.size {
      moved(result, p, items, before_swap(p, swap.holder, swap.other, size))
    }
  }

  range_list(0, items.size).map(p => {
    from = before_swap(p, swap.holder, swap.other, size)
    items[if 0 <= from < items.size { from } else { p }]
  })
}

spec fn after_swaps<T: Exact>(items: [T], swaps: [Swap], size: Int) -> [T] {
  claim result.size == items.size

  last = swaps.last() else return items
  swapped(after_swaps(items, swaps[..swaps.size - 1], size), last, size)
}

proof fn in_bundles<T: Exact>(items: [T], swaps: [Swap], count: Int, size: Int) {
  require 0 <= count <= swaps.size
  decreases swaps.size

  claim identical(
    after_swaps(after_swaps(items, swaps[..count], size), swaps[count..], size),
    after_swaps(items, swaps, size),
  )

  if count < swaps.size {
    fewer = swaps[..swaps.size - 1]
    in_bundles(items, fewer, count, size)
  }
}

spec fn starts_run(layout: Layout, start: Int) -> Bool {
  opaque
  every p in start..start + layout.size { layout.offset_of(p) == p - start }
}

spec fn are_of_runs(layout: Layout, swaps: [Swap]) -> Bool {
  every swap in swaps {
    starts_run(layout, swap.holder) and starts_run(layout, swap.other)
  }
}

// All the swaps have been made of each run's items up to `from`, and the first `made` of them of
// its items up to `to`.
spec fn is_partway<T: Exact>(
  items: [T],
  before: [T],
  layout: Layout,
  swaps: [Swap],
  made: Int,
  from: Int,
  to: Int,
) -> Bool {
  items.size == before.size and 0 <= made <= swaps.size and every p in 0..items.size {
    if layout.offset_of(p) < from {
      identical(items[p], after_swaps(before, swaps, layout.size)[p])
    } else if layout.offset_of(p) < to {
      identical(items[p], after_swaps(before, swaps[..made], layout.size)[p])
    } else {
      identical(items[p], before[p])
    }
  }
}

proof fn one_more_swap<T: Exact>(
  items: [T],
  earlier: [T],
  before: [T],
  layout: Layout,
  swaps: [Swap],
  made: Int,
  from: Int,
  to: Int,
) {
  require 0 <= made < swaps.size, 0 <= from <= to <= layout.size, items.size == earlier.size
  require are_of_runs(layout, swaps), swaps[made].fits(layout.size, items.size)
  require is_partway(earlier, before, layout, swaps, made, from, to)
  require every p in 0..items.size {
    moved(
      items,
      p,
      earlier,
      before_swap(p, swaps[made].holder + from, swaps[made].other + from, to - from),
    )
  }

  claim is_partway(items, before, layout, swaps, made + 1, from, to)
}

proof fn all_located(layout: Layout, size: Int) {
  claim every p in 0..size {
    0 <= layout.offset_of(p) < layout.size
      and (layout.run_of(p) < 0 or p == layout.start_of(layout.run_of(p)) + layout.offset_of(p))
  }
}

// Swapping two runs moves an item of one to the same offset in the other, and moves nothing else.
proof fn swap_moves(layout: Layout, a: Int, b: Int, p: Int) {
  spec run = layout.run_of(p)

  require a >= 0, b >= 0, p >= 0

  claim before_swap(p, layout.start_of(a), layout.start_of(b), layout.size)
    == if run < 0 { p } else { layout.start_of(exchanged(run, a, b)) + layout.offset_of(p) }

  in_run(layout, a)
  in_run(layout, b)
  located(layout, p)
}

// The state of `permute`, which runs backward to undo a permutation.
spec fn has_reached<T: Exact, P: Permutation>(
  items: [T],
  before: [T],
  layout: Layout,
  moves: P,
  walk: Walk,
  direction: Direction,
) -> Bool {
  opaque
  (later, earlier) = if direction is :apply { (items, before) } else { (before, items) }
  (every run in 0..moves.count() { 0 <= walk.origin(moves, run) < moves.count() })
    and layout.is_permuted(later, earlier, moves.count(), run => walk.origin(moves, run))
}

proof fn link_swapped<T: Exact, P: Permutation>(
  items: [T],
  before: [T],
  layout: Layout,
  moves: P,
  walk: Walk,
  earlier: Walk,
  link: Link,
  swap: Swap,
  direction: Direction,
) {
  spec holder = if direction is :apply { link.at } else { link.leader }
  spec count = moves.count()

  require has_reached(items, before, layout, moves, earlier, direction),
    walk.took(earlier, moves, link)
  require link.next != link.leader, max(link.leader, max(link.at, link.next)) < count
  require swap.holder == layout.start_of(holder), swap.other == layout.start_of(link.next)
  require swap.fits(layout.size, items.size)

  claim has_reached(swapped(items, swap, layout.size), before, layout, moves, walk, direction)

  unfold has_reached(items, before, layout, moves, earlier, direction)
  after = swapped(items, swap, layout.size)
  prove every run in 0..count { 0 <= walk.origin(moves, run) < count }
  if direction is :apply {
    prove every p in 0..items.size {
      moved(after, p, before, layout.lifted(p, count, run => walk.origin(moves, run)))
    } by {
      swap_moves(layout, holder, link.next, p)
      located(layout, p)
      q = before_swap(p, swap.holder, swap.other, layout.size)
      if layout.run_of(p) >= 0 {
        in_run(layout, exchanged(layout.run_of(p), holder, link.next))
      }

      prove moved(after, p, items, q)
    }
  } else {
    prove every p in 0..items.size {
      moved(before, p, after, layout.lifted(p, count, run => walk.origin(moves, run)))
    } by {
      now = layout.lifted(p, count, run => walk.origin(moves, run))
      located(layout, p)
      if 0 <= layout.run_of(p) < count { in_run(layout, walk.origin(moves, layout.run_of(p))) }
      swap_moves(layout, holder, link.next, now)
    }
  }
}
