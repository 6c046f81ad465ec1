// Moves stretches of neighboring items, a chunk at a time, as a part of a pass through the slice.
import cpu/simd512
import ./fetch { chunk }

// Which way the pass is going, and so what's worth fetching.
pub type Heading = forward | backward

// Makes the `left` items at `start` trade places with the `right` items that follow them.
pub fn rotate<T: Plain>(
  edit items: [T],
  start: Size,
  left: Size,
  right: Size,
  heading: Heading,
  edit buffer: [T],
) {
  // Each swap puts as many items in their places as the shorter part has.
  var at: Size = start, first: Size = left, second: Size = right
  while min(first, second) > buffer.size {
    if first <= second {
      swap_stretches(edit items, at, at + first, first, heading)
      at += first
      second -= first
    } else {
      first -= second
      swap_stretches(edit items, at + first, at + first + second, second, heading)
    }
  }

  edit saved = buffer[..min(first, second)]
  if saved.is_empty() { return }
  if first <= second {
    saved.copy_from(items[at..][..first])
    slide(edit items, at + first, at, second)
    items[at + second..][..first].copy_from(saved)
  } else {
    saved.copy_from(items[at + first..][..second])
    slide(edit items, at, at + second, first)
    items[at..][..second].copy_from(saved)
  }
}

simd fn swap_stretches<T: Plain>(
  edit items: [T],
  earlier: Size,
  later: Size,
  size: Size,
  heading: Heading,
) {
  simd512.enable()
  whole = size / chunk * chunk
  match heading {
    :forward => for at in 0..whole by chunk {
      fetch.sweep(items, later + at + fetch.window)
      swap_chunks<T, chunk>(edit items, earlier + at, later + at)
    }
    :backward => for at in reverse 0..whole by chunk {
      fetch.sweep(items, earlier + at - fetch.window)
      swap_chunks<T, chunk>(edit items, earlier + at, later + at)
    }
  }

  swap_few(edit items, earlier + whole, later + whole, size - whole)
}

// Like `copy_items`, but fetches what lies ahead.
simd fn slide<T: Plain>(edit items: [T], from: Size, to: Size, size: Size) {
  simd512.enable()
  whole = size / chunk * chunk
  if to < from {
    for at in 0..whole by chunk {
      fetch.sweep(items, from + at + fetch.window)
      copy_chunk(edit items, from + at, to + at)
    }

    items.copy_items(from + whole, to + whole, size - whole)
  } else {
    items.copy_items(from + whole, to + whole, size - whole)
    for at in reverse 0..whole by chunk {
      fetch.sweep(items, from + at - fetch.window)
      copy_chunk(edit items, from + at, to + at)
    }
  }
}

inline fn copy_chunk<T: Plain>(edit items: [T], from: Size, to: Size) {
  var held = [items[from]; chunk]
  held.copy_from(items[from..][..chunk])
  items[to..][..chunk].copy_from(held)
}

pub inline fn swap_chunks<T: Plain, size>(edit items: [T], a: Size, b: Size) {
  var first = [items[a]; size], second = [items[a]; size]
  first.copy_from(items[a..][..size])
  second.copy_from(items[b..][..size])
  items[a..][..size].copy_from(second)
  items[b..][..size].copy_from(first)
}

// Swaps less than a chunk.
pub inline fn swap_few<T: Plain>(edit items: [T], a: Size, b: Size, size: Size) {
  whole = size / 8 * 8
  for at in 0..whole by 8 { swap_chunks<T, 8>(edit items, a + at, b + at) }
  for at in whole..size { items.swap(a + at, b + at) }
}

// Like `copy_from`, but fetches what lies ahead.
pub simd fn copy_all<T: Plain>(from: [T], edit to: [T]) {
  require from.size == to.size

  simd512.enable()
  whole = from.size / chunk * chunk
  for at in 0..whole by chunk {
    fetch.sweep(from, at + fetch.window)
    fetch.sweep(to, at + fetch.window)
    to[at..][..chunk].copy_from(from[at..][..chunk])
  }

  to[whole..].copy_from(from[whole..])
}
