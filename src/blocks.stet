// Transposes 8 by 8 items in registers.
//
// A block is read whole before it's written. So each cache line is visited once, even where the
// rows are a power of two apart and compete for the same few places in the cache.

pub const block = 8

// Nested arrays, or copying item by item, would each be much slower for some types of item.
pub type Block<T: Plain> = [T; block * block]

pub inline fn blank<T: Plain>(item: T) -> Block<T> { [item; block * block] }

// Reads the block whose row r is at `start(r)`.
pub inline fn read<T: Plain>(items: [T], start: fn(Int) -> Int, edit held: Block<T>) {
  for r in 0..block {
    held[r * block..][..block].copy_from(items[start(r)..][..block])
  }
}

// Writes column c of the block as a row at `start(c)`.
pub inline fn write_transposed<T: Plain>(edit items: [T], start: fn(Int) -> Int, held: Block<T>) {
  for c in 0..block {
    edit row = items[start(c)..][..block]
    for r in 0..block { row[r] = held[r * block + c] }
  }
}
