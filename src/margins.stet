// Takes a matrix's last few columns out of its rows, and puts them back, with hardly any memory.
//
// Each row is a body and then a margin. Gathering the margins leaves all the bodies in order, and
// then all the margins. Those that have been gathered roll through the slice as one block, which
// trades places with as many items of the bodies as it has itself, so it stays in order. Any
// margins among those items are gathered first, and join the block.
//
// Progress is counted in items of the bodies. If the margins are gathered up to `at`, the slice
// holds that many items, then the margins of the rows that they complete, and then the rest as it
// was. A caller can go a little way at a time, and work on the items while they're in the cache.
import ./stretches

pub data Row { body: Size, margin: Size } where body > 0

// The size of the margins of the rows that end after `from`, and no later than `to`.
fn Row.block_size(self, from: Size, to: Size) -> Size { (to / @body - from / @body) * @margin }

// Where the item at `at` is, once the margins that lie before `origin` are in their rows.
fn Row.position(self, origin: Size, at: Size) -> Size { at + @block_size(0, origin) }

// A small block can go around through the buffer, so it can pass any number of items at once.
fn Row.is_small(self, block: Size, buffer: Size) -> Bool { block <= min(buffer, @body / 2) }

// Given margins that are gathered up to `from`, gathers them up to `to`.
pub fn gather<T: Plain>(edit items: [T], row: Row, from: Size, to: Size, edit buffer: [T]) {
  if row.margin > 0 { gather_after(edit items, row, 0, from, to, edit buffer) }
}

// Undoes `gather` with the same arguments.
pub fn spread<T: Plain>(edit items: [T], row: Row, from: Size, to: Size, edit buffer: [T]) {
  if row.margin > 0 { spread_after(edit items, row, 0, from, to, edit buffer) }
}

// Only the margins after `origin` make up the block.
fn gather_after<T: Plain>(
  edit items: [T],
  row: Row,
  origin: Size,
  from: Size,
  to: Size,
  edit buffer: [T],
) {
  var at: Size = from
  while at < to {
    block = row.block_size(origin, at)
    in_row = row.body - at % row.body
    stride = if row.is_small(block, buffer.size) { in_row } else { block * max(in_row / block, 1) }
    step = min(stride, to - at)
    if step > in_row {
      // allow(may-not-terminate): a step is at most the block, and so about half of this range.
      gather_after(edit items, row, at, at, at + step, edit buffer)
    }

    stretches.rotate(edit items, row.position(origin, at), block, step, :forward, edit buffer)
    at += step
  }
}

fn spread_after<T: Plain>(
  edit items: [T],
  row: Row,
  origin: Size,
  from: Size,
  to: Size,
  edit buffer: [T],
) {
  var end: Size = to
  while end > from {
    in_row = (end - 1) % row.body + 1
    step = min(stride_back(row, origin, end, in_row, buffer.size), end - from)
    at = end - step
    block = row.block_size(origin, at)
    stretches.rotate(edit items, row.position(origin, at), step, block, :backward, edit buffer)
    if step > in_row {
      // allow(may-not-terminate): a step is at most the block, and so about half of this range.
      spread_after(edit items, row, at, at, end, edit buffer)
    }

    end = at
  }
}

// How far the block should roll back from `end`. That's best if it's a multiple of what's left of
// the block, which drops a margin for each row that it passes.
fn stride_back(row: Row, origin: Size, end: Size, in_row: Size, buffer: Size) -> Int {
  block = row.block_size(origin, end - 1)
  if row.is_small(block, buffer) { return in_row }
  if block <= in_row { return in_row / block * block }

  rows_before = origin / row.body
  rows_kept = row.position(origin, end) / (row.body + row.margin) - rows_before
  max(rows_kept * row.margin, in_row)
}
