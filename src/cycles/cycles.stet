// The `:cycles` method, which begins by choosing a buffer.
//
// A small matrix is copied through one on the stack. A larger one goes to cuts.stet, with the
// caller's scratch or the stack's buffer, whichever has more room.
import ../common/grid { is_transposed }
import ../common/permutation
import ./buffered
import ./cuts

// The most items that a buffer on the stack holds. A matrix is small if it has no more.
pub const stack_items = 512

// Each of a piece's columns becomes a run. Runs of this length are about as fast as any.
const max_piece_rows = 256

// A common factor of the sides gives runs of that length with no scratch. Shorter runs than this
// are hardly better than single items.
const min_useful_factor = 4

// How much of the spare scratch to ask for. That's room for a piece of a tall matrix, unless a
// common factor gives runs as long, or the stack's buffer has as much room.
pub fn useful_scratch(rows: Size, columns: Size, spare: Size) -> Size {
  require rows > 0, columns > 0

  short = min(rows, columns)
  piece_rows = min(spare / short, max_piece_rows)
  if piece_rows * short <= stack_items { return 0 }
  common = rows.gcd(columns)
  free_run = if common >= min_useful_factor { common } else { 1 }
  if piece_rows > free_run { piece_rows * short } else { 0 }
}

pub fn transpose<T: Plain>(edit items: [T], rows: Size, columns: Size, edit scratch: [T]) {
  require items.size == rows * columns, rows > 0, columns > 0
  claim is_transposed(items, old items, rows, columns)
  claim never panics except ["deep recursion"]
  claim terminates

  if items.size <= stack_items {
    transpose_small(edit items, rows, columns)
  } else {
    transpose_large(edit items, rows, columns, edit scratch)
  }
}

// An array has to be filled before it's used, and for wide items that costs as much as moving them.
// So the buffer should be little larger than the matrix. But an array's size is fixed by the build,
// and each size gets its own copy of the code, so there are only a dozen to choose from.
inline fn transpose_small<T: Plain>(edit items: [T], rows: Size, columns: Size) {
  require items.size == rows * columns, rows > 0, columns > 0, items.size <= stack_items
  claim is_transposed(items, old items, rows, columns)
  claim never panics

  match items.size {
    0..=8 => through_stack<T, 8>(edit items, rows, columns)
    9..=16 => through_stack<T, 16>(edit items, rows, columns)
    17..=32 => through_stack<T, 32>(edit items, rows, columns)
    33..=48 => through_stack<T, 48>(edit items, rows, columns)
    49..=64 => through_stack<T, 64>(edit items, rows, columns)
    65..=96 => through_stack<T, 96>(edit items, rows, columns)
    97..=128 => through_stack<T, 128>(edit items, rows, columns)
    129..=192 => through_stack<T, 192>(edit items, rows, columns)
    193..=256 => through_stack<T, 256>(edit items, rows, columns)
    257..=320 => through_stack<T, 320>(edit items, rows, columns)
    321..=384 => through_stack<T, 384>(edit items, rows, columns)
    else => through_stack<T, stack_items>(edit items, rows, columns)
  }
}

// Being `simd` also keeps this from being inlined, which would add its buffer to the stack of every
// other call.
simd fn through_stack<T: Plain, room>(edit items: [T], rows: Size, columns: Size) {
  require items.size == rows * columns, rows > 0, columns > 0, items.size <= room
  claim is_transposed(items, old items, rows, columns)
  claim never panics

  var stack = [items[0]; room]
  buffered.transpose(edit items, rows, columns, edit stack)
}

// This is `simd` too, or a small matrix would need stack for this buffer as well as its own.
simd fn transpose_large<T: Plain>(edit items: [T], rows: Size, columns: Size, edit scratch: [T]) {
  require items.size == rows * columns, rows > 0, columns > 0
  claim is_transposed(items, old items, rows, columns)
  claim never panics except ["deep recursion"]
  claim terminates

  var marks = [u64(0); permutation.mark_words]
  if scratch.size > stack_items {
    cuts.transpose(edit items, rows, columns, edit scratch, edit marks)
  } else {
    var stack = [items[0]; stack_items]
    cuts.transpose(edit items, rows, columns, edit stack, edit marks)
  }
}
