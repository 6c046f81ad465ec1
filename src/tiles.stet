// Transposes a square by swapping each tile above the diagonal with its mirror image below it.
part proofs/tiles

import cpu/simd512
import ./common/blocks { Block, block }
import ./common/fetch { Offset }
import ./common/grid { cell, column_of, is_transposed, moved, row_of }

// A tile is tall, so that the rows of its mirror image are long enough to be fetched quickly, and
// few enough to stay in the cache even if they're a power of two apart.
const tile_rows = 512
const tile_columns = 32

// The item at row r and column c has traded places with the one at row c and column r, wherever
// `done` says so of the lesser number and the greater. No other item has moved.
pub spec fn has_traded<T: Exact>(
  after: [T],
  before: [T],
  stride: Int,
  done: fn(Int, Int) -> Bool,
) -> Bool {
  after.size == before.size and every p in 0..after.size {
    (r, c) = (row_of(p, stride), column_of(p, stride))
    moved(after, p, before, if done(min(r, c), max(r, c)) { cell(c, r, stride) } else { p })
  }
}

// The square's rows start `stride` items apart, so it may be part of a wider matrix. It fetches
// its own tiles, unless it's told to fetch the square that's `ahead` items from it.
pub simd fn transpose<T: Plain>(edit items: [T], side: Size, stride: Size, ahead: Offset? = none) {
  require side <= stride, items.size >= (side - 1) * stride + side
  claim if stride > 0 { has_traded(items, old items, stride, (_, far) => far < side) }
  claim never panics

  simd512.enable()
  whole = side / block * block
  if whole > 0 { transpose_tiles(edit items, whole, stride, ahead) }

  // The last few columns don't fill a block.
  for row in 0..side {
    for column in max(whole, row + 1)..side {
      invariant has_traded(items, old items, stride, (near, far) => {
        far < whole or (near < row and far < side) or (near == row and far < min(column, side))
      })

      proof {
        in_square(row, column, items.size, side, stride)
        in_square(column, row, items.size, side, stride)
      }

      items.swap(row * stride + column, column * stride + row)
    }
  }
}

inline fn transpose_tiles<T: Plain>(edit items: [T], side: Size, stride: Size, ahead: Offset?) {
  require 0 < side <= stride, side % block == 0, items.size >= (side - 1) * stride + side
  claim has_traded(items, old items, stride, (_, far) => far < side)

  var upper = blocks.blank(items[0]), lower = blocks.blank(items[0])
  for top in 0..side by tile_rows {
    invariant top % block == 0
    invariant has_traded(items, old items, stride, (near, far) => near < top and far < side)

    bottom = min(top + tile_rows, side)
    for left in top..side by tile_columns {
      invariant left % block == 0
      invariant has_traded(items, old items, stride, (near, far) => {
        far < side and (near < top or (near < bottom and far < left))
      })

      right = min(left + tile_columns, side)
      (next_top, next_left) = if right < side { (top, right) } else { (bottom, bottom) }
      for row in top..bottom by block {
        invariant row % block == 0
        invariant has_traded(items, old items, stride, (near, far) => {
          far < side
            and (near < top or (near < bottom and far < left) or (near < row and far < right))
        })

        (above, below, per_column) = if ahead is some(distance) {
          (row * stride + distance, row + distance, Int(stride))
        } else {
          // Fetch a part of the next tile and of its mirror, each in the order of its rows.
          done = (row - top) / block * tile_columns
          mirror_row = next_left + done / tile_rows * block
          (
            (next_top + row - top) * stride + next_left - left,
            mirror_row * stride + next_top + done % tile_rows - left,
            1,
          )
        }

        for column in max(left, row)..right by block {
          invariant column % block == 0
          invariant has_traded(items, old items, stride, (near, far) => {
            far < side
              and (near < top
                or (near < bottom and far < left)
                or (near < row and far < right)
                or (near < row + block and far < min(column, right)))
          })

          for k in 0..block {
            fetch.run<T, block>(items, above + k * stride + column)
            fetch.run<T, block>(items, below + k * stride + column * per_column)
          }

          swap_blocks(edit items, side, stride, row, column, edit upper, edit lower)
        }
      }
    }
  }
}

inline fn swap_blocks<T: Plain>(
  edit items: [T],
  side: Size,
  stride: Size,
  row: Int,
  column: Int,
  edit upper: Block<T>,
  edit lower: Block<T>,
) {
  require side <= stride, items.size >= (side - 1) * stride + side
  require 0 <= row, column == row or column >= row + block, column + block <= side
  claim has_traded(items, old items, stride, (near, far) => {
    row <= near < row + block and column <= far < column + block
  })

  proof {
    block_in_square(row, column, items.size, side, stride)
    block_in_square(column, row, items.size, side, stride)
  }

  // A block on the diagonal is its own mirror image, so both are read first.
  blocks.read(items, k => (row + k) * stride + column, edit upper)
  blocks.read(items, k => (column + k) * stride + row, edit lower)
  blocks.write_transposed(edit items, k => (column + k) * stride + row, upper)
  spec halfway = items
  blocks.write_transposed(edit items, k => (row + k) * stride + column, lower)
  prove blocks.are_apart(k => (row + k) * stride + column),
    blocks.are_apart(k => (column + k) * stride + row)
  prove every p in 0..items.size {
    (r, c) = (row_of(p, stride), column_of(p, stride))
    is_in = row <= min(r, c) < row + block and column <= max(r, c) < column + block
    moved(items, p, old items, if is_in { cell(c, r, stride) } else { p })
  } by {
    blocks.in_block(p, row, column, stride)
    blocks.in_block(p, column, row, stride)
    blocks.block_copied(halfway, upper, old items, stride, stride, column, row, p)
    blocks.block_copied(items, lower, old items, stride, stride, row, column, p)
  }
}
