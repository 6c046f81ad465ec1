// Shuffles the items within each column of a matrix.
//
// Walking down one column would use a single item of each cache line, so columns are shuffled side
// by side, in strips. The columns of a strip differ only by a small rotation. One pass down the
// strip takes out that difference, and then the strip's rows can move whole.
import ./fetch
import ./permutation { Direction }
import ./runs

// Narrower strips spend their time changing pages, and wider ones outgrow the cache.
const max_width = 64

// With less scratch than this, the strips are narrower.
pub const full_speed_scratch = max_width * max_width

// A strip has `count` rows of `size` items, which start `stride` items apart.
data Layout { count: Size, size: Size, stride: Size }

// Gives row r of column c the item from row `(order(r) + c / period) % rows`, or undoes that.
// `order` has to be a permutation of the rows, modulo their number.
pub fn shuffle<T: Plain>(
  edit items: [T],
  rows: Size,
  columns: Size,
  order: pure fn(Int) -> Int,
  period: Size,
  direction: Direction,
  edit scratch: [T],
) {
  require items.size == rows * columns, rows > 0, period > 0, scratch.size > 0

  // Rotating a strip sets aside fewer rows than it has columns, and fewer than the matrix has.
  width = min(max_width, max(scratch.size.isqrt(), scratch.size / rows))
  var marks = [u64(0); permutation.mark_words], all_lifts = [0; max_width]
  var left: Size = 0
  while left < columns {
    // Columns that all move alike make one strip, however many they are.
    size = min(max(period, width), columns - left)
    edit lifts = all_lifts[..if period >= width { 1 } else { size }]
    count_groups(edit lifts, left, period, rows)
    shared = left / period

    edit strip = items[left..]
    layout = Layout { count: rows, size, stride: columns }
    match direction {
      :apply => {
        rotate_up(edit strip, layout, lifts, edit scratch)
        runs.permute(
          edit strip,
          rows,
          size,
          r => r * columns,
          r => (order(r) + shared) % rows,
          :apply,
          edit marks,
        )
      }
      :undo => {
        // To rotate the columns down, move all of them too far, and then rotate them up again.
        most = highest(lifts)
        for edit lift in lifts { lift = most - lift }
        runs.permute(
          edit strip,
          rows,
          size,
          r => r * columns,
          r => (order(r) + shared + most) % rows,
          :undo,
          edit marks,
        )
        rotate_up(edit strip, layout, lifts, edit scratch)
      }
    }

    left += size
  }
}

// Sets `lifts[k]` to `((left + k) / period - left / period) % rows`. With only a few rows, it would
// take longer to divide for each column than to move it.
fn count_groups(edit lifts: [Int], left: Size, period: Size, rows: Size) {
  var groups = 0, in_group = left % period
  for edit lift in lifts {
    lift = groups
    in_group += 1
    if in_group == period {
      in_group = 0
      groups = if groups + 1 == rows { 0 } else { groups + 1 }
    }
  }
}

fn highest(lifts: [Int]) -> Int { lifts.max() else panic("a strip has at least one column") }

// How many rows a pass down a strip fetches ahead.
const lookahead = 6

// Rotates the strip's column k up by `lifts[k]` rows.
fn rotate_up<T: Plain>(edit strip: [T], layout: Layout, lifts: [Int], edit scratch: [T]) {
  depth = highest(lifts)
  if depth == 0 { return }

  // The top rows are overwritten first, and needed last.
  Layout { count: rows, size: width, stride } = layout
  for r in 0..depth {
    scratch.chunk(r, width).copy_from(strip[r * stride..][..width])
  }

  var all_offsets = [0; max_width]
  edit offsets = all_offsets[..width]
  for k, lift in lifts { offsets[k] = lift * stride + k }
  for r in 0..rows - depth {
    edit rest = strip[r * stride..]
    fetch.run<T, max_width>(rest, (depth + lookahead) * stride)
    for k, offset in offsets { rest[k] = rest[offset] }
  }

  for r in rows - depth..rows {
    for k, lift in lifts {
      from = r + lift
      strip[r * stride + k] = if from < rows {
        strip[from * stride + k]
      } else {
        scratch[(from - rows) * width + k]
      }
    }
  }
}
