// Transposes 8 by 8 items in registers.
//
// A block is read whole before it's written. So each cache line is visited once, even where the
// rows are a power of two apart and compete for the same few places in the cache.
import ./grid { cell, column_of, moved, row_of }

pub const block = 8

// Nested arrays, or copying item by item, would each be much slower for some types of item.
pub type Block<T: Plain> = [T; block * block]

pub inline fn blank<T: Plain>(item: T) -> Block<T> { [item; block * block] }

// Whether position `p` is in the block whose row k is at `start(k)`.
pub spec fn holds(start: fn(Int) -> Int, p: Int) -> Bool {
  any k in 0..block { start(k) <= p < start(k) + block }
}

// No two of the block's rows overlap.
pub spec fn are_apart(start: fn(Int) -> Int) -> Bool {
  every k in 0..block {
    every j in 0..k { start(j) + block <= start(k) or start(k) + block <= start(j) }
  }
}

pub spec fn is_read<T: Exact>(held: [T], items: [T], start: fn(Int) -> Int) -> Bool {
  every r in 0..block {
    every c in 0..block { moved(held, r * block + c, items, start(r) + c) }
  }
}

pub spec fn is_written<T: Exact>(items: [T], start: fn(Int) -> Int, held: [T]) -> Bool {
  every c in 0..block {
    every r in 0..block { moved(items, start(c) + r, held, r * block + c) }
  }
}

// Reads the block whose row r is at `start(r)`.
pub inline fn read<T: Plain>(items: [T], start: fn(Int) -> Int, edit held: Block<T>) {
  claim is_read(held, items, start)

  for r in 0..block {
    invariant every k in 0..r {
      every c in 0..block { moved(held, k * block + c, items, start(k) + c) }
    }

    held[r * block..][..block].copy_from(items[start(r)..][..block])
  }
}

// Writes column c of the block as a row at `start(c)`.
pub inline fn write_transposed<T: Plain>(edit items: [T], start: fn(Int) -> Int, held: Block<T>) {
  claim if are_apart(start) { is_written(items, start, held) }
  claim every p in 0..items.size { holds(start, p) or identical(items[p], (old items)[p]) }

  for c in 0..block {
    invariant if are_apart(start) {
      every k in 0..c {
        every r in 0..block { moved(items, start(k) + r, held, r * block + k) }
      }
    }

    invariant every p in 0..items.size { holds(start, p) or identical(items[p], (old items)[p]) }

    write_column(edit items[start(c)..][..block], held, c)
  }
}

pub inline fn write_column<T: Plain>(edit row: [T], held: Block<T>, c: Size) {
  require row.size == block, c < block
  claim every r in 0..block { moved(row, r, held, r * block + c) }

  for r in 0..block { row[r] = held[r * block + c] }
}

// Reading a block and then writing it makes item c of row r into item r of row c.
pub proof fn crossed<T: Exact>(
  after: [T],
  target: fn(Int) -> Int,
  held: [T],
  before: [T],
  source: fn(Int) -> Int,
  r: Int,
  c: Int,
) {
  require is_read(held, before, source), is_written(after, target, held)
  require 0 <= r < block, 0 <= c < block

  claim moved(after, target(c) + r, before, source(r) + c)

  prove moved(after, target(c) + r, held, r * block + c)
}

// A position is in row k of a block only if its row and column say so.
pub proof fn in_block(p: Int, row: Int, column: Int, stride: Int) {
  spec r = row_of(p, stride)
  spec c = column_of(p, stride)

  require p >= 0, row >= 0, 0 <= column <= stride - block

  claim holds(k => (row + k) * stride + column, p)
    == (row <= r < row + block and column <= c < column + block)
}

// The block at `row` and `column` of the answer is the mirror image of one in the original.
pub proof fn block_copied<T: Exact>(
  after: [T],
  held: [T],
  before: [T],
  rows: Int,
  columns: Int,
  row: Int,
  column: Int,
  p: Int,
) {
  spec r = row_of(p, rows)
  spec c = column_of(p, rows)

  require 0 <= row <= columns - block, 0 <= column <= rows - block, p >= 0
  require is_read(held, before, k => (column + k) * columns + row)
  require is_written(after, k => (row + k) * rows + column, held)

  claim if row <= r < row + block and column <= c < column + block {
    moved(after, p, before, cell(c, r, columns))
  }

  if row <= r < row + block and column <= c < column + block {
    crossed(
      after,
      k => (row + k) * rows + column,
      held,
      before,
      k => (column + k) * columns + row,
      c - column,
      r - row,
    )
  }
}
