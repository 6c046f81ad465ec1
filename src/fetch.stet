// Asks for memory before it's needed. Nothing here changes a result.

// Generic code can't ask how large an item is. This many fill a cache line if they have 16 bytes
// each, and asking for smaller ones too often costs little.
const items_per_line = 4

// Fetches `size` neighboring items, which may be out of range.
pub inline fn run<T: Plain, size>(items: [T], start: Int) {
  for line in 0..size / items_per_line { items.prefetch(start + line * items_per_line) }
}
