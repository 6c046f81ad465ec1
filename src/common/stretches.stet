// Moves stretches of neighboring items, a chunk at a time, as a part of a pass through the slice.
import cpu/simd512
import ./fetch { chunk }

// Which way the pass is going, and so what's worth fetching.
pub type Heading = forward | backward

// Where the item at `p` was, before a call of `rotate`.
pub spec fn before_rotation(p: Int, start: Int, left: Int, right: Int) -> Int {
  if p < start or p >= start + left + right { return p }
  if p < start + right { p + left } else { p - right }
}

// Where the item at `p` was, before the `size` items at `a` traded places with those at `b`.
pub spec fn before_swap(p: Int, a: Int, b: Int, size: Int) -> Int {
  if a <= p < a + size { p - a + b } else if b <= p < b + size { p - b + a } else { p }
}

// Makes the `left` items at `start` trade places with the `right` items that follow them.
pub fn rotate<T: Plain>(
  edit items: [T],
  start: Size,
  left: Size,
  right: Size,
  heading: Heading,
  edit buffer: [T],
) {
  require start + left + right <= items.size
  claim every p in 0..items.size {
    identical(items[p], (old items)[before_rotation(p, start, left, right)])
  }

  claim never panics
  claim terminates

  // Each swap puts as many items in their places as the shorter part has.
  var at: Size = start, first: Size = left, second: Size = right
  while min(first, second) > buffer.size {
    invariant at + first + second <= items.size
    invariant every p in 0..items.size {
      identical(
        items[before_rotation(p, at, first, second)],
        (old items)[before_rotation(p, start, left, right)],
      )
    }

    decreases first + second

    if first <= second {
      swap_stretches(edit items, at, at + first, first, heading)
      at += first
      second -= first
    } else {
      first -= second
      swap_stretches(edit items, at + first, at + first + second, second, heading)
    }
  }

  edit saved = buffer[..min(first, second)]
  if saved.is_empty() { return }
  if first <= second {
    saved.copy_from(items[at..][..first])
    slide(edit items, at + first, at, second)
    items[at + second..][..first].copy_from(saved)
  } else {
    saved.copy_from(items[at + first..][..second])
    slide(edit items, at, at + second, first)
    items[at..][..second].copy_from(saved)
  }
}

simd fn swap_stretches<T: Plain>(
  edit items: [T],
  earlier: Size,
  later: Size,
  size: Size,
  heading: Heading,
) {
  require earlier + size <= later, later + size <= items.size
  claim every p in 0..items.size {
    identical(items[p], (old items)[before_swap(p, earlier, later, size)])
  }

  simd512.enable()
  whole = size / chunk * chunk
  match heading {
    :forward => for at in 0..whole by chunk {
      invariant at % chunk == 0
      invariant every p in 0..items.size {
        identical(items[p], (old items)[before_swap(p, earlier, later, at)])
      }

      fetch.sweep(items, later + at + fetch.window)
      swap_chunks<T, chunk>(edit items, earlier + at, later + at)
    }
    :backward => for k in reverse 0..size / chunk {
      spec done = k * chunk

      invariant every p in 0..items.size {
        identical(items[p], (old items)[before_swap(p, earlier + done, later + done, whole - done)])
      }

      at = k * chunk
      fetch.sweep(items, earlier + at - fetch.window)
      swap_chunks<T, chunk>(edit items, earlier + at, later + at)
    }
  }

  swap_few(edit items, earlier + whole, later + whole, size - whole)
}

// Like `copy_items`, but fetches what lies ahead.
simd fn slide<T: Plain>(edit items: [T], from: Size, to: Size, size: Size) {
  require from + size <= items.size, to + size <= items.size
  claim is_copied(items, old items, from, to, size)

  simd512.enable()
  whole = size / chunk * chunk
  if to < from {
    for at in 0..whole by chunk {
      invariant at % chunk == 0, is_copied(items, old items, from, to, at)

      fetch.sweep(items, from + at + fetch.window)
      copy_chunk(edit items, from + at, to + at)
    }

    items.copy_items(from + whole, to + whole, size - whole)
  } else {
    items.copy_items(from + whole, to + whole, size - whole)
    for k in reverse 0..size / chunk {
      at = k * chunk
      fetch.sweep(items, from + at - fetch.window)
      copy_chunk(edit items, from + at, to + at)
    }
  }
}

spec fn is_copied<T: Exact>(after: [T], before: [T], from: Int, to: Int, size: Int) -> Bool {
  after.size == before.size and 0 <= from <= after.size - size and every p in 0..after.size {
    identical(after[p], before[if to <= p < to + size { p - to + from } else { p }])
  }
}

inline fn copy_chunk<T: Plain>(edit items: [T], from: Size, to: Size) {
  var held = [items[from]; chunk]
  held.copy_from(items[from..][..chunk])
  items[to..][..chunk].copy_from(held)
}

pub inline fn swap_chunks<T: Plain, size>(edit items: [T], a: Size, b: Size) {
  require max(a, b) + size <= items.size, a + size <= b or b + size <= a
  claim every p in 0..items.size { identical(items[p], (old items)[before_swap(p, a, b, size)]) }

  var first = [items[a]; size], second = [items[a]; size]
  first.copy_from(items[a..][..size])
  second.copy_from(items[b..][..size])
  items[a..][..size].copy_from(second)
  items[b..][..size].copy_from(first)
}

// Swaps less than a chunk.
pub inline fn swap_few<T: Plain>(edit items: [T], a: Size, b: Size, size: Size) {
  require max(a, b) + size <= items.size, a + size <= b or b + size <= a
  claim every p in 0..items.size { identical(items[p], (old items)[before_swap(p, a, b, size)]) }

  whole = size / 8 * 8
  for at in 0..whole by 8 {
    invariant at % 8 == 0
    invariant every p in 0..items.size {
      identical(items[p], (old items)[before_swap(p, a, b, at)])
    }

    swap_chunks<T, 8>(edit items, a + at, b + at)
  }

  for at in whole..size {
    invariant every p in 0..items.size {
      identical(items[p], (old items)[before_swap(p, a, b, at)])
    }

    items.swap(a + at, b + at)
  }
}

// Like `copy_from`, but fetches what lies ahead.
pub simd fn copy_all<T: Plain>(from: [T], edit to: [T]) {
  require from.size == to.size
  claim identical(to, from)
  claim never panics

  simd512.enable()
  whole = from.size / chunk * chunk
  for at in 0..whole by chunk {
    fetch.sweep(from, at + fetch.window)
    fetch.sweep(to, at + fetch.window)
    to[at..][..chunk].copy_from(from[at..][..chunk])
  }

  to[whole..].copy_from(from[whole..])
}
