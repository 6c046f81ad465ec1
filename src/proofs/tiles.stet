// Why swapping blocks transposes a square.
part of tiles

proof fn in_square(r: Int, c: Int, size: Int, side: Int, stride: Int) {
  require 0 <= r < side, 0 <= c < side, side <= stride, size >= (side - 1) * stride + side

  claim cell(r, c, stride) == r * stride + c, 0 <= r * stride + c < size
  claim row_of(r * stride + c, stride) == r, column_of(r * stride + c, stride) == c
}

pub proof fn whole_square<T: Exact>(after: [T], before: [T], side: Int) {
  require side > 0,
    after.size == side * side,
    has_traded(after, before, side, (_, far) => far < side)

  claim is_transposed(after, before, side, side)
}

// The rows of a block start at these positions, which are inside the square and far enough apart.
proof fn block_in_square(row: Int, column: Int, size: Int, side: Int, stride: Int) {
  require 0 <= row <= side - block, 0 <= column <= side - block
  require side <= stride, size >= (side - 1) * stride + side

  claim every k in 0..block { 0 <= (row + k) * stride + column <= size - block }
}
