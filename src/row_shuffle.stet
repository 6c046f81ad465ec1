// Shuffles the items of one row of a wide matrix, as it's copied to another.
//
// The columns make `gcd(rows, columns)` groups. In row r, the item in column c goes to column
// `(c * rows + r + group) % columns`.
//
// So neighbors in the plain row, which make a lane, land `rows` apart. Neighbors in the shuffled
// row, which make a step, come from different lanes. Step i of lane k is at `lanes.at(k) + i` in
// the plain row, and at `(i * rows + r + k) % columns` in the shuffled one. Two rectangles of steps
// and lanes cover the whole row, and they're transposed a block at a time.

part proofs/row_shuffle

import cpu/simd512
import ./blocks { Block, block }
import ./copies { Wanted, agrees, can_cross, has_crossed, improves, is_linked }
import ./fetch { Distance, Offset }
import ./grid { moved }
import ./modular { Multiplier, is_multiple, quotient_of }
import ./sequences { Sequence, wrapped }
import ./permutation { Direction }
import ./weaves

// A rectangle is tall enough with this many steps.
const min_steps = 32

// How many steps, and how many lanes, are worked on at a time.
const tile_steps = 128
const tile_lanes = 64

// A row of this size is quicker to copy than to cut into blocks.
const max_short_row = tile_steps

// A row of this size stays in the cache, along with the next one.
const max_cached_row = 64 * 1024

// In a longer row, lanes are fetched this far ahead.
const lanes_ahead = 2 * block

// The steps from `first` to `end` of the first `lanes` lanes.
data Patch { first: Size, end: Size, lanes: Size }

// `strides` has how far each of the first few steps is from step 0.
pub type Shuffle {
  rows: Size,
  columns: Size,
  groups: Size,
  lanes: Sequence,
  stride: Multiplier,
  strides: [Size; tile_steps],
  patches: [Patch; 2],
} where 0 < rows <= columns <= Size.max_items(), groups > 0
  claim @rows * @columns <= Size.max_items()
  claim are_groups(@rows, @columns, @groups),
    @lanes.inverts(@groups, @columns / @groups, @rows / @groups)
  claim @stride.is_for(@rows, @columns), is_cover(@patches, @rows, @columns)
  claim every i in 0..min(tile_steps, @columns / @groups) { @strides[i] == i * @rows % @columns }

pub spec fn Shuffle.is_for(self, rows: Int, columns: Int) -> Bool {
  @rows == rows and @columns == columns
}

// Where the item in column c of row r goes.
pub spec fn Shuffle.column_for(self, r: Int, c: Int) -> Int {
  opaque
  (c * @rows + r + c / (@columns / @groups)) % @columns
}

pub spec fn Shuffle.is_copied<T: Exact>(
  self,
  to: [T],
  from: [T],
  r: Int,
  direction: Direction,
) -> Bool {
  every c in 0..@columns { is_linked(to, from, direction, c, @column_for(r, c)) }
}

pub fn Shuffle.new(rows: Size, columns: Size) -> Shuffle {
  require 0 < rows <= columns, rows * columns <= Size.max_items()
  claim result.is_for(rows, columns)
  claim never panics

  groups = rows.gcd(columns)
  width = columns / groups
  proof modular.reduced(rows, columns)
  lanes = Sequence(groups, width, 0, modular.inverse(rows / groups, width), width)
  stride = Multiplier(rows, columns)
  var strides: [Size; tile_steps] = [0; tile_steps]
  for i in 1..min(tile_steps, width) {
    invariant every k in 0..i { strides[k] == k * rows % columns }

    strides[i] = stride.times(i)
  }

  Shuffle { rows, columns, groups, lanes, stride, strides, patches: cover(rows, columns) }
}

// This is Euclid's algorithm. `up` steps move `up_gap` columns to the right, and `down` steps move
// `down_gap` columns to the left. Among the first `up + down` steps, those are the only two gaps.
fn cover(rows: Size, columns: Size) -> [Patch; 2] {
  require 0 < rows <= columns <= Size.max_items()
  claim is_cover(result, rows, columns)
  claim never panics
  claim terminates

  var up: Size = 1, up_gap: Size = rows, down: Size = 0, down_gap: Size = columns
  while max(up, down) < min_steps and down_gap > 0 {
    invariant if down == 0 {
      up == 1 and up_gap == rows and down_gap == columns
    } else {
      down_gap < rows
    }

    decreases up_gap + down_gap

    if down_gap >= up_gap {
      proof fewer_down(rows, columns, up, up_gap, down, down_gap, down_gap / up_gap)
      (down, down_gap) = (down + down_gap / up_gap * up, down_gap % up_gap)
    } else {
      // A gap of 0 is left to the other branch, whose steps come first.
      times = (up_gap - 1) / down_gap
      proof fewer_up(rows, columns, up, up_gap, down, down_gap, times)
      (up, up_gap) = (up + times * down, up_gap - times * down_gap)
    }
  }

  [
    Patch { first: 0, end: down, lanes: up_gap },
    Patch { first: down, end: down + up, lanes: down_gap },
  ]
}

// What to fetch along with each block. It's the next row if that fits in the cache, from the given
// position on. Otherwise it's a later block of both rows.
type Fetch = row(Offset) | later_lanes | later_steps

// The next row to be copied starts `ahead` items after `from`.
pub fn Shuffle.copy_row<T: Plain>(
  self,
  r: Size,
  direction: Direction,
  from: [T],
  edit to: [T],
  ahead: Distance,
) {
  require from.size == @columns, to.size == @columns, r < @rows
  claim @is_copied(to, from, r, direction)
  claim never panics
  claim terminates

  if @columns <= max_short_row {
    @copy_in_order(r, direction, from, edit to)
  } else {
    @copy_patches(r, direction, from, edit to, ahead)
  }
}

fn Shuffle.copy_in_order<T: Plain>(self, r: Size, direction: Direction, from: [T], edit to: [T]) {
  spec wanted = @wanted(r, direction, from)

  require from.size == @columns, to.size == @columns, r < @rows, @columns <= max_short_row
  claim @is_copied(to, from, r, direction)
  claim never panics

  width = @columns / @groups
  for group in 0..@groups {
    for i, stride in @strides[..width] {
      invariant @has_columns(to, wanted, r, direction, group * width + i)

      proof {
        in_group(self, r, group, i)
        column_wanted(self, r, direction, from, group * width + i)
      }

      plain = group * width + i
      shuffled = wrapped(stride + wrapped(r + group, @columns), @columns)
      match direction {
        :apply => { to[shuffled] = from[plain] }
        :undo => { to[plain] = from[shuffled] }
      }
    }
  }

  proof columns_copied(self, to, from, r, direction)
}

simd fn Shuffle.copy_patches<T: Plain>(
  self,
  r: Size,
  direction: Direction,
  from: [T],
  edit to: [T],
  ahead: Distance,
) {
  spec wanted = @wanted(r, direction, from)

  require from.size == @columns, to.size == @columns, r < @rows
  claim @is_copied(to, from, r, direction)
  claim never panics
  claim terminates

  next_row: Distance? = if @columns <= max_cached_row { ahead } else { none }
  var all_starts: [Size; tile_steps] = [0; tile_steps], woven: Size = 0, copied: Size = 0

  // If there are only a few lanes, their steps fill the shuffled row in order.
  if weaves.can_weave(@rows) and @patches[0].lanes == @rows {
    @lanes.fill(0, edit all_starts[..@rows])
    woven = (@columns - r) / @rows
    proof few_lanes(self, r, direction, from, all_starts[..@rows])

    // allow(slow-guard): there are at most four lanes.
    weaves.weave(
      from,
      edit to,
      all_starts[..@rows],
      r,
      woven,
      direction,
      next_row,
      proof_only(wanted),
    )
    proof lanes_woven(self, to, wanted, r, direction, all_starts[..@rows])
  }

  for n, patch in @patches {
    invariant copied <= n << 50, woven <= @patches[0].end
    invariant @has_cells(to, wanted, r, direction, (i, _) => {
      i < woven or (n > 0 and i < @patches[0].end) or n > 1
    })

    begin = max(patch.first, woven)
    proof patch_fits(self, n)
    spec earlier = to
    spec before = copied
    fetching: Fetch = if patch.end - begin > tile_steps { :later_steps } else { :later_lanes }
    for next in begin..patch.end by tile_steps {
      invariant copied <= before + (next - begin) * patch.lanes, improves(to, earlier, wanted)
      invariant @has_cells(to, wanted, r, direction, (i, _) => begin <= i < min(next, patch.end))

      // A block that would be cut short overlaps the one before it.
      first = max(min(next, patch.end - block), begin)
      edit steps = all_starts[..min(tile_steps, patch.end - first)]
      @copy_steps(
        r,
        n,
        first,
        edit steps,
        direction,
        from,
        edit to,
        next_row,
        fetching,
        edit copied,
      )
    }
  }

  proof cells_copied(self, to, from, r, direction)
}

// Copies every lane of patch n, for as many steps from `first` on as `steps` has room for.
inline fn Shuffle.copy_steps<T: Plain>(
  self,
  r: Size,
  n: Size,
  first: Size,
  edit steps: [Size],
  direction: Direction,
  from: [T],
  edit to: [T],
  next_row: Distance?,
  fetching: Fetch,
  edit copied: Size,
) {
  spec wanted = @wanted(r, direction, from)

  require from.size == @columns, to.size == @columns, r < @rows, n < 2, 0 < steps.size <= tile_steps
  require @patches[n].first <= first, first + steps.size <= @patches[n].end
  require copied <= 1 << 52, fetching is not :row(_)
  claim @has_cells(to, wanted, r, direction, (i, _) => first <= i < first + steps.size)
  claim improves(to, old to, wanted), copied <= old copied + tile_steps * @patches[n].lanes
  claim never panics
  claim terminates

  lanes = @patches[n].lanes
  proof patch_fits(self, n)
  var left: Size = 0
  while left < lanes {
    invariant left <= lanes, copied <= old copied + tile_steps * left, improves(to, old to, wanted)
    invariant @has_cells(
      to,
      wanted,
      r,
      direction,
      (i, k) => first <= i < first + steps.size and k < left,
    )
    decreases lanes - left

    proof cell_is(self, r, first + steps.size - 1, left)

    // One of the steps may wrap around the end of the row, and then the lanes are split there.
    right = min(lanes, left + @find_steps(first, r + left, edit steps))
    if weaves.can_weave(steps.size) and steps.size * lanes == @columns {
      // These are all the steps, so their lanes fill the plain row in order.
      proof few_steps(self, r, direction, from, steps, n, first, left, right)
      at = left * steps.size
      weaves.weave(
        from,
        edit to,
        steps,
        at,
        right - left,
        direction.opposite(),
        next_row,
        proof_only(wanted),
      )
      proof steps_woven(self, to, wanted, r, direction, steps, left, right)
    } else {
      what: Fetch = if next_row is some(start) { :row(start + copied) } else { fetching }
      @copy_lanes(r, left, right, first, steps, direction, from, edit to, what)
      copied += (right - left) * steps.size
    }

    left = right
  }
}

// Finds where the steps from `first` on start in the shuffled row, if step 0 starts at `origin`.
// Returns how many items they all have before the row ends.
inline fn Shuffle.find_steps(self, first: Size, origin: Size, edit steps: [Size]) -> Size {
  require steps.size <= tile_steps, steps.size <= @columns / @groups, origin < 2 * @columns
  claim result > 0, steps.all(step => step + result <= @columns)
  claim every i in 0..steps.size { steps[i] == @step_at(first + i, origin) }
  claim never panics

  proof first_step(self, first, origin)
  start: Size = wrapped(@stride.times(first) + wrapped(origin, @columns), @columns)
  var last: Size = 0
  for i, edit step in steps {
    invariant last < @columns
    invariant every k in 0..i { steps[k] == @step_at(first + k, origin) and steps[k] <= last }

    proof later_step(self, first, origin, i)
    step = wrapped(start + @strides[i], @columns)
    last = max(last, step)
  }

  @columns - last
}

// Whether the step and the lane are in one of the patches.
fn Shuffle.has_cell(self, step: Int, lane: Int) -> Bool {
  0 <= step < @patches[1].end
    and 0 <= lane < @patches[if step < @patches[0].end { 0 } else { 1 }].lanes
}

// Copies the steps from `first` on of the lanes from `left` to `right`.
simd fn Shuffle.copy_lanes<T: Plain>(
  self,
  r: Size,
  left: Size,
  right: Size,
  first: Size,
  steps: [Size],
  direction: Direction,
  from: [T],
  edit to: [T],
  what: Fetch,
) {
  spec wanted = @wanted(r, direction, from)
  spec is_sound = @are_steps(steps, r, first, left, right - left)
  spec end = first + steps.size

  require from.size == @columns,
    to.size == @columns,
    r < @rows,
    left < right,
    0 < steps.size <= tile_steps
  require @has_cell(first, right - 1), @has_cell(first + steps.size - 1, right - 1)
  require steps.all(step => step + (right - left) <= @columns)
  require if what is :row(start) { start <= 1 << 58 }
  claim if is_sound {
    @has_cells(to, wanted, r, direction, (i, k) => first <= i < end and left <= k < right)
      and improves(to, old to, wanted)
  }

  claim never panics

  simd512.enable()
  var all_starts: [Size; tile_lanes + lanes_ahead] = [0; tile_lanes + lanes_ahead]
  var held = blocks.blank(from[0]), fetched: Offset = if what is :row(start) { start } else { 0 }
  (lanes_on, steps_on, shuffled_on): (Size, Size, Size) = if what is :later_steps {
    (0, tile_steps, @stride.times(tile_steps))
  } else {
    (lanes_ahead, 0, lanes_ahead)
  }

  proof {
    patch_fits(self, 0)
    patch_fits(self, 1)
  }

  for next in left..right by tile_lanes {
    invariant fetched <= (1 << 58) + 256 * next
    invariant if is_sound {
      @has_cells(
        to,
        wanted,
        r,
        direction,
        (i, k) => first <= i < end and left <= k < min(next, right),
      ) and improves(to, old to, wanted)
    }

    origin: Size = max(min(next, right - block), left)
    count: Size = min(tile_lanes, right - origin)
    @lanes.fill(
      origin,
      edit all_starts[..count + if what is :later_lanes { lanes_ahead } else { 0 }],
    )
    prove @are_lanes(all_starts[..count], origin)
    proof lanes_fit(self, all_starts[..count], origin, end - 1)
    spec earlier = to
    if min(count, steps.size) < block {
      @copy_items(
        r,
        origin,
        all_starts[..count],
        first,
        steps,
        origin - left,
        direction,
        from,
        edit to,
      )
      continue
    }

    for next_k in 0..count by block {
      invariant fetched <= (1 << 58) + 256 * next + 128 * next_k
      invariant if is_sound {
        @has_cells(
          to,
          wanted,
          r,
          direction,
          (i, k) => first <= i < end and origin <= k < origin + min(next_k, count),
        ) and improves(to, earlier, wanted)
      }

      k = min(next_k, count - block)
      lanes = all_starts[k..][..block]
      later_lanes = all_starts[k + lanes_on..][..block]
      in_step: Size = origin - left + k
      spec so_far = to
      prove @are_lanes(lanes, origin + k)
      for next_i in 0..steps.size by block {
        invariant next_i % block == 0, fetched <= (1 << 58) + 256 * next + 128 * next_k + 8 * next_i
        invariant if is_sound {
          @has_cells(to, wanted, r, direction, (step, lane) => {
            first <= step < min(first + next_i, end) and origin + k <= lane < origin + k + block
          }) and improves(to, so_far, wanted)
        }

        i = min(next_i, steps.size - block)
        own = steps[i..][..block]
        in_lane: Size = first + i
        if what is :row(_) {
          fetch.sweep(from, fetched)
          fetch.sweep(from, fetched + fetch.chunk)
          fetched += 2 * fetch.chunk
        } else {
          plain = if direction is :apply { from } else { to }
          shuffled = if direction is :apply { to } else { from }
          for start in later_lanes { fetch.run<T, block>(plain, start + in_lane + steps_on) }
          for start in own { fetch.run<T, block>(shuffled, start + in_step + shuffled_on) }
        }

        prove if is_sound { @are_steps(own, r, in_lane, left, right - left) }
        @copy_block(
          r,
          origin + k,
          lanes,
          in_lane,
          own,
          in_step,
          direction,
          from,
          edit to,
          edit held,
        )
      }
    }
  }
}

// Copies a block of the lanes from `lane` on, and the steps from `in_lane` on.
inline fn Shuffle.copy_block<T: Plain>(
  self,
  r: Size,
  lane: Size,
  lanes: [Size],
  in_lane: Size,
  steps: [Size],
  in_step: Size,
  direction: Direction,
  from: [T],
  edit to: [T],
  edit held: Block<T>,
) {
  spec wanted = @wanted(r, direction, from)
  spec is_sound = @is_rectangle(r, lane, lanes, in_lane, steps, in_step) and from.size == @columns

  require lanes.size == block, steps.size == block, to.size == from.size
  claim if is_sound {
    @has_cells(
      to,
      wanted,
      r,
      direction,
      (i, k) => in_lane <= i < in_lane + block and lane <= k < lane + block,
    ) and improves(to, old to, wanted)
  }

  proof if is_sound {
    rectangle_wanted(self, r, direction, from, lane, lanes, in_lane, steps, in_step)
  }

  (sources, read_at) = if direction is :apply { (lanes, in_lane) } else { (steps, in_step) }
  (targets, write_at) = if direction is :apply { (steps, in_step) } else { (lanes, in_lane) }
  cross_block(sources, read_at, targets, write_at, from, edit to, edit held, proof_only(wanted))
  proof if is_sound {
    rectangle_copied(self, to, wanted, r, direction, lane, lanes, in_lane, steps, in_step)
  }
}

// For lanes or steps that are too few to fill a block.
fn Shuffle.copy_items<T: Plain>(
  self,
  r: Size,
  lane: Size,
  lanes: [Size],
  in_lane: Size,
  steps: [Size],
  in_step: Size,
  direction: Direction,
  from: [T],
  edit to: [T],
) {
  spec wanted = @wanted(r, direction, from)
  spec is_sound = @is_rectangle(r, lane, lanes, in_lane, steps, in_step) and from.size == @columns

  require to.size == from.size
  claim if is_sound {
    @has_cells(
      to,
      wanted,
      r,
      direction,
      (i, k) => in_lane <= i < in_lane + steps.size and lane <= k < lane + lanes.size,
    ) and improves(to, old to, wanted)
  }

  proof if is_sound {
    rectangle_wanted(self, r, direction, from, lane, lanes, in_lane, steps, in_step)
  }

  match direction {
    :apply => cross_items(lanes, in_lane, steps, in_step, from, edit to, proof_only(wanted))
    :undo => cross_items(steps, in_step, lanes, in_lane, from, edit to, proof_only(wanted))
  }

  proof if is_sound {
    rectangle_copied(self, to, wanted, r, direction, lane, lanes, in_lane, steps, in_step)
  }
}

// Item t of source s becomes item s of target t.
inline fn cross_block<T: Plain>(
  sources: [Size],
  read_at: Size,
  targets: [Size],
  write_at: Size,
  from: [T],
  edit to: [T],
  edit held: Block<T>,
  wanted: Wanted<T>,
) {
  spec is_sound =
    can_cross(wanted, from, sources, read_at, targets, write_at) and wanted.size == (old to).size

  require sources.size == block, targets.size == block
  claim if is_sound {
    has_crossed(to, wanted, targets, write_at, block) and improves(to, old to, wanted)
  }

  blocks.read(from, n => sources[n] + read_at, edit held)
  for t in 0..block {
    invariant if is_sound {
      (every n in 0..t { agrees(to, wanted, targets[n] + write_at, block) })
        and improves(to, old to, wanted)
    }

    spec start = targets[t] + write_at
    blocks.write_column(edit to[targets[t] + write_at..][..block], held, t)
    prove if is_sound { agrees(to, wanted, start, block) } by {
      prove every p in start..start + block { moved(to, p, wanted, p) } by {
        copies.crossing_wanted(wanted, from, sources, read_at, targets, write_at, p - start, t)
        prove moved(to[start..][..block], p - start, held, (p - start) * block + t)
        prove moved(held, (p - start) * block + t, from, sources[p - start] + read_at + t)
      }
    }
  }
}

// The same, for any number of sources and targets. The inner loop is the longer one.
inline fn cross_items<T: Plain>(
  sources: [Size],
  read_at: Size,
  targets: [Size],
  write_at: Size,
  from: [T],
  edit to: [T],
  wanted: Wanted<T>,
) {
  spec is_sound =
    can_cross(wanted, from, sources, read_at, targets, write_at) and wanted.size == (old to).size

  claim if is_sound {
    has_crossed(to, wanted, targets, write_at, sources.size) and improves(to, old to, wanted)
  }

  if sources.size > targets.size {
    for t, target in targets {
      invariant if is_sound {
        (every n in 0..t { agrees(to, wanted, targets[n] + write_at, sources.size) })
          and improves(to, old to, wanted)
      }

      edit row = to[target + write_at..][..sources.size]
      for s, edit item in row {
        invariant if is_sound {
          every n in 0..s { moved(row, n, wanted, target + write_at + n) }
        }

        proof if is_sound {
          copies.crossing_wanted(wanted, from, sources, read_at, targets, write_at, s, t)
        }

        item = from[sources[s] + read_at + t]
      }

      prove if is_sound { agrees(to, wanted, target + write_at, sources.size) }
    }
  } else {
    for s, source in sources {
      invariant if is_sound {
        has_crossed(to, wanted, targets, write_at, s) and improves(to, old to, wanted)
      }

      for t, item in from[source + read_at..][..targets.size] {
        invariant if is_sound {
          has_crossed(to, wanted, targets, write_at, s)
            and improves(to, old to, wanted)
            and every n in 0..t {
              moved(to, targets[n] + write_at + s, wanted, targets[n] + write_at + s)
            }
        }

        proof if is_sound {
          copies.crossing_wanted(wanted, from, sources, read_at, targets, write_at, s, t)
        }

        to[targets[t] + write_at + s] = item
      }
    }
  }
}
