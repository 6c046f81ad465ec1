// Shuffles the items of one row of a wide matrix, as it's copied to another.
//
// The columns make `gcd(rows, columns)` groups. In row r, the item in column c goes to column
// `(c * rows + r + group) % columns`.
//
// So neighbors in the plain row, which make a lane, land `rows` apart. Neighbors in the shuffled
// row, which make a step, come from different lanes. Step i of lane k is at `lanes.at(k) + i` in
// the plain row, and at `(i * rows + r + k) % columns` in the shuffled one. Two rectangles of steps
// and lanes cover the whole row, and they're transposed a block at a time.
import cpu/simd512
import ./blocks { block }
import ./fetch { Offset }
import ./modular { Multiplier }
import ./orders { Order, wrapped }
import ./permutation { Direction }
import ./weaves

// A rectangle is tall enough with this many steps.
const min_steps = 32

// How many steps, and how many lanes, are worked on at a time.
const tile_steps = 128
const tile_lanes = 64

// A row of this size is quicker to copy than to cut into blocks.
const max_short_row = tile_steps

// A row of this size stays in the cache, along with the next one.
const max_cached_row = 64 * 1024

// In a longer row, lanes are fetched this far ahead.
const lanes_ahead = 2 * block

// The steps from `first` to `end` of the first `lanes` lanes.
data Patch { first: Size, end: Size, lanes: Size }

// `strides` has how far each of the first few steps is from step 0.
pub type Shuffle {
  rows: Size,
  columns: Size,
  groups: Size,
  lanes: Order,
  stride: Multiplier,
  strides: [Size; tile_steps],
  patches: [Patch; 2],
}

pub fn Shuffle.new(rows: Size, columns: Size) -> Shuffle {
  require 0 < rows <= columns

  groups = rows.gcd(columns)
  width = columns / groups
  lanes = Order(groups, width, 0, modular.inverse(rows / groups, width), width)
  stride = Multiplier(rows, columns)
  var strides: [Size; tile_steps] = [0; tile_steps]
  for i in 1..min(tile_steps, width) { strides[i] = stride.times(i) }
  Shuffle { rows, columns, groups, lanes, stride, strides, patches: cover(rows, columns) }
}

// This is Euclid's algorithm. `up` steps move `up_gap` columns to the right, and `down` steps move
// `down_gap` columns to the left. Among the first `up + down` steps, those are the only two gaps.
fn cover(rows: Size, columns: Size) -> [Patch; 2] {
  var up: Size = 1, up_gap: Size = rows, down: Size = 0, down_gap: Size = columns
  while max(up, down) < min_steps and down_gap > 0 {
    if down_gap >= up_gap {
      (down, down_gap) = (down + down_gap / up_gap * up, down_gap % up_gap)
    } else {
      // A gap of 0 is left to the other branch, whose steps come first.
      times = (up_gap - 1) / down_gap
      (up, up_gap) = (up + times * down, up_gap - times * down_gap)
    }
  }

  [
    Patch { first: 0, end: down, lanes: up_gap },
    Patch { first: down, end: down + up, lanes: down_gap },
  ]
}

// What to fetch along with each block. It's the next row if that fits in the cache, from the given
// position on. Otherwise it's a later block of both rows.
type Fetch = row(Offset) | later_lanes | later_steps

// The next row to be copied starts `ahead` items after `from`.
pub fn Shuffle.copy_row<T: Plain>(
  self,
  r: Size,
  direction: Direction,
  from: [T],
  edit to: [T],
  ahead: Offset,
) {
  require from.size == @columns, to.size == @columns, r < @rows

  if @columns <= max_short_row {
    @copy_in_order(r, direction, from, edit to)
  } else {
    @copy_patches(r, direction, from, edit to, ahead)
  }
}

fn Shuffle.copy_in_order<T: Plain>(self, r: Size, direction: Direction, from: [T], edit to: [T]) {
  width = @columns / @groups
  for group in 0..@groups {
    for i, stride in @strides[..width] {
      plain = group * width + i
      shuffled = wrapped(stride + wrapped(r + group, @columns), @columns)
      match direction {
        :apply => { to[shuffled] = from[plain] }
        :undo => { to[plain] = from[shuffled] }
      }
    }
  }
}

simd fn Shuffle.copy_patches<T: Plain>(
  self,
  r: Size,
  direction: Direction,
  from: [T],
  edit to: [T],
  ahead: Offset,
) {
  next_row: Offset? = if @columns <= max_cached_row { ahead } else { none }
  var all_starts: [Size; tile_steps] = [0; tile_steps], woven: Size = 0, copied: Size = 0

  // If there are only a few lanes, their steps fill the shuffled row in order.
  if weaves.can_weave(@rows) and @patches[0].lanes == @rows {
    @lanes.fill(0, edit all_starts[..@rows])
    woven = (@columns - r) / @rows
    weaves.weave(from, edit to, all_starts[..@rows], r, woven, direction, next_row)
  }

  for patch in @patches {
    begin = max(patch.first, woven)
    fetching: Fetch = if patch.end - begin > tile_steps { :later_steps } else { :later_lanes }
    for next in begin..patch.end by tile_steps {
      // A block that would be cut short overlaps the one before it.
      first = max(min(next, patch.end - block), begin)
      edit steps = all_starts[..min(tile_steps, patch.end - first)]
      var left: Size = 0
      while left < patch.lanes {
        // One of the steps may wrap around the end of the row, and then the lanes are split there.
        right = min(patch.lanes, left + @find_steps(first, r + left, edit steps))
        if weaves.can_weave(steps.size) and steps.size * patch.lanes == @columns {
          // These are all the steps, so their lanes fill the plain row in order.
          at = left * steps.size
          weaves.weave(from, edit to, steps, at, right - left, direction.opposite(), next_row)
        } else {
          what: Fetch = if next_row is some(start) { :row(start + copied) } else { fetching }
          @copy_lanes(left, right, first, steps, direction, from, edit to, what)
          copied += (right - left) * steps.size
        }

        left = right
      }
    }
  }
}

// Finds where the steps from `first` on start in the shuffled row, if step 0 starts at `origin`.
// Returns how many items they all have before the row ends.
inline fn Shuffle.find_steps(self, first: Size, origin: Size, edit steps: [Size]) -> Size {
  require steps.size <= tile_steps

  start: Size = wrapped(@stride.times(first) + wrapped(origin, @columns), @columns)
  var last: Size = 0
  for i, edit step in steps {
    step = wrapped(start + @strides[i], @columns)
    last = max(last, step)
  }

  @columns - last
}

// Copies the steps from `first` on of the lanes from `left` to `right`.
simd fn Shuffle.copy_lanes<T: Plain>(
  self,
  left: Size,
  right: Size,
  first: Size,
  steps: [Size],
  direction: Direction,
  from: [T],
  edit to: [T],
  what: Fetch,
) {
  simd512.enable()
  var all_starts: [Size; tile_lanes + lanes_ahead] = [0; tile_lanes + lanes_ahead]
  var held = blocks.blank(from[0]), fetched: Offset = if what is :row(start) { start } else { 0 }
  (lanes_on, steps_on, shuffled_on): (Size, Size, Size) = if what is :later_steps {
    (0, tile_steps, @stride.times(tile_steps))
  } else {
    (lanes_ahead, 0, lanes_ahead)
  }

  for next in left..right by tile_lanes {
    origin: Size = max(min(next, right - block), left)
    count: Size = min(tile_lanes, right - origin)
    @lanes.fill(
      origin,
      edit all_starts[..count + if what is :later_lanes { lanes_ahead } else { 0 }],
    )
    if min(count, steps.size) < block {
      copy_items(all_starts[..count], first, steps, origin - left, direction, from, edit to)
      continue
    }

    for next_k in 0..count by block {
      k = min(next_k, count - block)
      lanes = all_starts[k..][..block]
      later_lanes = all_starts[k + lanes_on..][..block]
      in_step: Size = origin - left + k
      for next_i in 0..steps.size by block {
        i = min(next_i, steps.size - block)
        own = steps[i..][..block]
        in_lane: Size = first + i
        if what is :row(_) {
          fetch.sweep(from, fetched)
          fetch.sweep(from, fetched + fetch.chunk)
          fetched += 2 * fetch.chunk
        } else {
          plain = if direction is :apply { from } else { to }
          shuffled = if direction is :apply { to } else { from }
          for start in later_lanes { fetch.run<T, block>(plain, start + in_lane + steps_on) }
          for start in own { fetch.run<T, block>(shuffled, start + in_step + shuffled_on) }
        }

        (sources, read_at) = if direction is :apply { (lanes, in_lane) } else { (own, in_step) }
        (targets, write_at) = if direction is :apply { (own, in_step) } else { (lanes, in_lane) }
        blocks.read(from, n => sources[n] + read_at, edit held)
        blocks.write_transposed(edit to, n => targets[n] + write_at, held)
      }
    }
  }
}

// For lanes or steps that are too few to fill a block.
fn copy_items<T: Plain>(
  lanes: [Size],
  in_lane: Size,
  steps: [Size],
  in_step: Size,
  direction: Direction,
  from: [T],
  edit to: [T],
) {
  match direction {
    :apply => copy_crossing(lanes, in_lane, steps, in_step, from, edit to)
    :undo => copy_crossing(steps, in_step, lanes, in_lane, from, edit to)
  }
}

// Item t of source s becomes item s of target t. The inner loop is the longer one.
inline fn copy_crossing<T: Plain>(
  sources: [Size],
  read_at: Size,
  targets: [Size],
  write_at: Size,
  from: [T],
  edit to: [T],
) {
  if sources.size > targets.size {
    for t, target in targets {
      for s, edit item in to[target + write_at..][..sources.size] {
        item = from[sources[s] + read_at + t]
      }
    }
  } else {
    for s, source in sources {
      for t, item in from[source + read_at..][..targets.size] {
        to[targets[t] + write_at + s] = item
      }
    }
  }
}
