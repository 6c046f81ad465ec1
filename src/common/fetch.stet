// Asks for memory before it's needed. Nothing here changes a result.

// How far something is from the start of a slice, which it needn't be in. Unlike a sum of Ints, a
// sum of a few of these needs no check.
pub type Offset = Int where -(1 << 59) <= it <= 1 << 59

// How far apart two things in one slice are.
pub type Distance = Int where -(1 << 56) <= it <= 1 << 56

// Generic code can't ask how large an item is. This many fill a cache line if they have 16 bytes
// each, and asking for smaller ones too often costs little.
const items_per_line = 4

// How many items a loop moves between one fetch and the next.
pub const chunk = 32

// A sweep fetches a window at a time, in this many places at once.
pub const window = 8192
const streams = 8

// Fetches `size` neighboring items, which may be out of range.
pub inline fn run<T: Plain, size>(items: [T], start: Int) {
  for line in 0..size / items_per_line { items.prefetch(start + line * items_per_line) }
}

// Fetches one chunk of the window that holds `position`. A loop that calls this for each chunk in
// turn fetches them all, but in an order that memory serves faster than a straight line.
pub inline fn sweep<T: Plain>(items: [T], position: Int) {
  turn = (position & (window - 1)) / chunk
  run<T, chunk>(
    items,
    (position & ~(window - 1)) + turn % streams * (window / streams) + turn / streams * chunk,
  )
}
