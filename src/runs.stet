// Moves runs of neighboring items, so that every cache line that's fetched is used in full.
//
// Memory is nearly twice as fast when it's read in several places at once. So swaps are gathered in
// batches, whose runs advance side by side.
import cpu/simd512
import ./fetch { chunk }
import ./permutation { Direction }
import ./stretches

const batch_size = 8

// Each run moves a chunk in its turn, and is fetched this far ahead.
const lookahead = 2 * chunk

// Where two runs start. The holder is already in the cache, unless the swap begins a cycle.
data Swap { holder: Size = 0, other: Size = 0, is_first: Bool = false }

// Gives each of `count` runs what the run `source(run)` had, or undoes that. A run is the `size`
// items from `start(run)`.
pub fn permute<T: Plain>(
  edit items: [T],
  count: Size,
  size: Size,
  start: pure fn(Int) -> Int,
  source: pure fn(Int) -> Int,
  direction: Direction,
  edit marks: [u64],
) {
  // A batch waits until the next one is known, so that it can fetch the start of that one.
  var waiting = [Swap {}; 2 * batch_size], waiting_count: Size = 0
  permutation.each_link(count, source, edit marks, (leader, at, next) => {
    if next == leader { return }

    // Swapping each run with the one before it turns a cycle one way, and with the leader, the
    // other.
    holder = if direction is :apply { at } else { leader }
    waiting[waiting_count] = Swap {
      holder: start(holder),
      other: start(next),
      is_first: at == leader,
    }

    waiting_count += 1
    if waiting_count == waiting.size {
      swap_batch(edit items, size, waiting[..batch_size], waiting[batch_size..])
      waiting.copy_items(batch_size, 0, batch_size)
      waiting_count = batch_size
    }
  })

  swap_batch(edit items, size, waiting[..waiting_count], waiting[..waiting_count])
}

// Makes the swaps in order.
simd fn swap_batch<T: Plain>(edit items: [T], size: Size, swaps: [Swap], following: [Swap]) {
  require following.size == swaps.size

  simd512.enable()
  whole = size / chunk * chunk
  for at in 0..whole by chunk {
    (fetched, ahead) = if at + lookahead < size {
      (swaps, at + lookahead)
    } else {
      (following, at + lookahead - max(size.round_up(chunk), lookahead))
    }

    for k, pair in swaps {
      fetch_chunks(items, fetched[k], ahead)
      stretches.swap_chunks<T, chunk>(edit items, pair.holder + at, pair.other + at)
    }
  }

  if whole == size { return }
  for k, pair in swaps {
    fetch_chunks(items, following[k], min(whole, chunk))
    stretches.swap_few(edit items, pair.holder + whole, pair.other + whole, size - whole)
  }
}

inline fn fetch_chunks<T: Plain>(items: [T], pair: Swap, at: Int) {
  fetch.run<T, chunk>(items, pair.other + at)
  if pair.is_first { fetch.run<T, chunk>(items, pair.holder + at) }
}
