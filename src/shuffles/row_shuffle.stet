// Shuffles the items of one row of a wide matrix, as it's copied to another.
//
// The columns make `gcd(rows, columns)` groups. In row r, the item in column c goes to column
// `(c * rows + r + group) % columns`.
//
// So neighbors in the plain row, which make a lane, land `rows` apart. Neighbors in the shuffled
// row, which make a rung, come from different lanes. Rung i of lane k is at `lanes.at(k) + i` in
// the plain row, and at `(i * rows + r + k) % columns` in the shuffled one. Two rectangles of rungs
// and lanes cover the whole row, and they're transposed a block at a time.

part proofs/row_shuffle

import cpu/simd512
import ../common/blocks { Block, block }
import ../common/fetch { Distance, Offset }
import ../common/grid { moved }
import ../common/modular { Multiplier, is_multiple, quotient_of }
import ../common/permutation { Direction }
import ./copies { Wanted, agrees, can_cross, has_crossed, improves, is_linked }
import ./row_fetch { Fetch, Lead, lanes_ahead }
import ./sequences { Sequence, wrapped }
import ./weaves

// A rectangle is tall enough with this many rungs.
const min_rungs = 32

// How many rungs, and how many lanes, are worked on at a time.
const tile_rungs = 128
const tile_lanes = 64

// A row of this size is quicker to copy than to cut into blocks.
const max_short_row = tile_rungs

// A row of this size stays in the cache, along with the next one.
const max_cached_row = 64 * 1024

// The rungs from `first` to `end` of the first `lanes` lanes.
data Patch { first: Size, end: Size, lanes: Size }

// `strides` has how far each of the first few rungs is from rung 0.
pub type Shuffle {
  rows: Size,
  columns: Size,
  groups: Size,
  lanes: Sequence,
  stride: Multiplier,
  strides: [Size; tile_rungs],
  patches: [Patch; 2],
} where 0 < rows <= columns <= Size.max_items(), groups > 0
  claim @rows * @columns <= Size.max_items()
  claim are_groups(@rows, @columns, @groups),
    @lanes.inverts(@groups, @columns / @groups, @rows / @groups)
  claim @stride.is_for(@rows, @columns), is_cover(@patches, @rows, @columns)
  claim every i in 0..min(tile_rungs, @columns / @groups) { @strides[i] == i * @rows % @columns }

pub spec fn Shuffle.is_for(self, rows: Int, columns: Int) -> Bool {
  @rows == rows and @columns == columns
}

// Where the item in column c of row r goes.
pub spec fn Shuffle.column_for(self, r: Int, c: Int) -> Int {
  opaque
  (c * @rows + r + c / (@columns / @groups)) % @columns
}

pub spec fn Shuffle.is_copied<T: Exact>(
  self,
  to: [T],
  from: [T],
  r: Int,
  direction: Direction,
) -> Bool {
  every c in 0..@columns { is_linked(to, from, direction, c, @column_for(r, c)) }
}

pub fn Shuffle.new(rows: Size, columns: Size) -> Shuffle {
  require 0 < rows <= columns, rows * columns <= Size.max_items()
  claim result.is_for(rows, columns)
  claim never panics

  groups = rows.gcd(columns)
  width = columns / groups
  proof modular.reduced(rows, columns)
  lanes = Sequence(groups, width, 0, modular.inverse(rows / groups, width), width)
  stride = Multiplier(rows, columns)
  var strides: [Size; tile_rungs] = [0; tile_rungs]
  for i in 1..min(tile_rungs, width) {
    invariant every k in 0..i { strides[k] == k * rows % columns }

    strides[i] = stride.times(i)
  }

  Shuffle { rows, columns, groups, lanes, stride, strides, patches: cover(rows, columns) }
}

// This is Euclid's algorithm. Going on by `up` rungs moves `up_gap` columns to the right, and by
// `down` rungs, `down_gap` columns to the left. The first `up + down` rungs have no other gaps.
fn cover(rows: Size, columns: Size) -> [Patch; 2] {
  require 0 < rows <= columns <= Size.max_items()
  claim is_cover(result, rows, columns)
  claim never panics
  claim terminates

  var up: Size = 1, up_gap: Size = rows, down: Size = 0, down_gap: Size = columns
  while max(up, down) < min_rungs and down_gap > 0 {
    invariant if down == 0 {
      up == 1 and up_gap == rows and down_gap == columns
    } else {
      down_gap < rows
    }

    decreases up_gap + down_gap

    if down_gap >= up_gap {
      proof fewer_down(rows, columns, up, up_gap, down, down_gap, down_gap / up_gap)
      (down, down_gap) = (down + down_gap / up_gap * up, down_gap % up_gap)
    } else {
      // A gap of 0 is left to the other branch, whose rungs come first.
      times = (up_gap - 1) / down_gap
      proof fewer_up(rows, columns, up, up_gap, down, down_gap, times)
      (up, up_gap) = (up + times * down, up_gap - times * down_gap)
    }
  }

  [
    Patch { first: 0, end: down, lanes: up_gap },
    Patch { first: down, end: down + up, lanes: down_gap },
  ]
}

// The next row to be copied starts `ahead` items after `from`.
pub fn Shuffle.copy_row<T: Plain>(
  self,
  r: Size,
  direction: Direction,
  from: [T],
  edit to: [T],
  ahead: Distance,
) {
  require from.size == @columns, to.size == @columns, r < @rows
  claim @is_copied(to, from, r, direction)
  claim never panics
  claim terminates

  if @columns <= max_short_row {
    @copy_in_order(r, direction, from, edit to)
  } else {
    @copy_patches(r, direction, from, edit to, ahead)
  }
}

fn Shuffle.copy_in_order<T: Plain>(self, r: Size, direction: Direction, from: [T], edit to: [T]) {
  spec wanted = @wanted(r, direction, from)

  require from.size == @columns, to.size == @columns, r < @rows, @columns <= max_short_row
  claim @is_copied(to, from, r, direction)
  claim never panics

  width = @columns / @groups
  for group in 0..@groups {
    for i, stride in @strides[..width] {
      invariant @has_columns(to, wanted, r, direction, group * width + i)

      proof {
        in_group(self, r, group, i)
        column_wanted(self, r, direction, from, group * width + i)
      }

      plain = group * width + i
      shuffled = wrapped(stride + wrapped(r + group, @columns), @columns)
      match direction {
        :apply => { to[shuffled] = from[plain] }
        :undo => { to[plain] = from[shuffled] }
      }
    }
  }

  proof columns_copied(self, to, from, r, direction)
}

// The next row is worth fetching if it will stay in the cache. Otherwise it's the blocks that come
// next in a patch of this many rungs.
inline fn Shuffle.choose_fetch(self, ahead: Distance, rungs: Int) -> Fetch {
  if @columns <= max_cached_row { return :next_row(ahead) }
  if rungs > tile_rungs {
    :later_block(Lead { lanes: 0, rungs: tile_rungs, shuffled: @stride.times(tile_rungs) })
  } else {
    :later_block(Lead { lanes: lanes_ahead, rungs: 0, shuffled: lanes_ahead })
  }
}

simd fn Shuffle.copy_patches<T: Plain>(
  self,
  r: Size,
  direction: Direction,
  from: [T],
  edit to: [T],
  ahead: Distance,
) {
  spec wanted = @wanted(r, direction, from)

  require from.size == @columns, to.size == @columns, r < @rows
  claim @is_copied(to, from, r, direction)
  claim never panics
  claim terminates

  var all_starts: [Size; tile_rungs] = [0; tile_rungs], woven: Size = 0

  // If there are only a few lanes, their rungs fill the shuffled row in order.
  if weaves.can_weave(@rows) and @patches[0].lanes == @rows {
    @lanes.fill(0, edit all_starts[..@rows])
    woven = (@columns - r) / @rows
    proof few_lanes(self, r, direction, from, all_starts[..@rows])

    // allow(slow-guard): there are at most four lanes.
    weaves.weave(
      from,
      edit to,
      all_starts[..@rows],
      r,
      woven,
      direction,
      @choose_fetch(ahead, woven),
      proof_only(wanted),
    )
    proof lanes_woven(self, to, wanted, r, direction, all_starts[..@rows])
  }

  for n, patch in @patches {
    invariant woven <= @patches[0].end
    invariant @has_cells(to, wanted, r, direction, (i, _) => {
      i < woven or (n > 0 and i < @patches[0].end) or n > 1
    })

    begin = max(patch.first, woven)
    proof patch_fits(self, n)
    spec earlier = to
    what = @choose_fetch(ahead, patch.end - begin)
    for next in begin..patch.end by tile_rungs {
      invariant improves(to, earlier, wanted)
      invariant @has_cells(to, wanted, r, direction, (i, _) => begin <= i < min(next, patch.end))

      // A block that would be cut short overlaps the one before it.
      first = max(min(next, patch.end - block), begin)
      edit rungs = all_starts[..min(tile_rungs, patch.end - first)]
      @copy_rungs(r, n, first, edit rungs, direction, from, edit to, what)
    }
  }

  proof cells_copied(self, to, from, r, direction)
}

// Copies every lane of patch n, for as many rungs from `first` on as `rungs` has room for.
inline fn Shuffle.copy_rungs<T: Plain>(
  self,
  r: Size,
  n: Size,
  first: Size,
  edit rungs: [Size],
  direction: Direction,
  from: [T],
  edit to: [T],
  what: Fetch,
) {
  spec wanted = @wanted(r, direction, from)

  require from.size == @columns, to.size == @columns, r < @rows, n < 2, 0 < rungs.size <= tile_rungs
  require @patches[n].first <= first, first + rungs.size <= @patches[n].end
  claim @has_cells(to, wanted, r, direction, (i, _) => first <= i < first + rungs.size)
  claim improves(to, old to, wanted)
  claim never panics
  claim terminates

  lanes = @patches[n].lanes
  proof patch_fits(self, n)
  var left: Size = 0
  while left < lanes {
    invariant left <= lanes, improves(to, old to, wanted)
    invariant @has_cells(
      to,
      wanted,
      r,
      direction,
      (i, k) => first <= i < first + rungs.size and k < left,
    )
    decreases lanes - left

    proof cell_is(self, r, first + rungs.size - 1, left)

    // One of the rungs may wrap around the end of the row, and then the lanes are split there.
    right = min(lanes, left + @find_rungs(first, r + left, edit rungs))
    if weaves.can_weave(rungs.size) and rungs.size * lanes == @columns {
      // These are all the rungs, so their lanes fill the plain row in order.
      proof few_rungs(self, r, direction, from, rungs, n, first, left, right)
      at = left * rungs.size
      weaves.weave(
        from,
        edit to,
        rungs,
        at,
        right - left,
        direction.opposite(),
        what,
        proof_only(wanted),
      )
      proof rungs_woven(self, to, wanted, r, direction, rungs, left, right)
    } else {
      @copy_lanes(r, left, right, first, rungs, direction, from, edit to, what)
    }

    left = right
  }
}

// Finds where the rungs from `first` on start in the shuffled row, if rung 0 starts at `origin`.
// Returns how many items they all have before the row ends.
inline fn Shuffle.find_rungs(self, first: Size, origin: Size, edit rungs: [Size]) -> Size {
  require rungs.size <= tile_rungs, rungs.size <= @columns / @groups, origin < 2 * @columns
  claim result > 0, rungs.all(rung => rung + result <= @columns)
  claim every i in 0..rungs.size { rungs[i] == @rung_at(first + i, origin) }
  claim never panics

  proof first_rung(self, first, origin)
  start: Size = wrapped(@stride.times(first) + wrapped(origin, @columns), @columns)
  var last: Size = 0
  for i, edit rung in rungs {
    invariant last < @columns
    invariant every k in 0..i { rungs[k] == @rung_at(first + k, origin) and rungs[k] <= last }

    proof later_rung(self, first, origin, i)
    rung = wrapped(start + @strides[i], @columns)
    last = max(last, rung)
  }

  @columns - last
}

// Whether the rung and the lane are in one of the patches.
fn Shuffle.has_cell(self, rung: Int, lane: Int) -> Bool {
  0 <= rung < @patches[1].end
    and 0 <= lane < @patches[if rung < @patches[0].end { 0 } else { 1 }].lanes
}

// How many items are copied before a lane's, in the `count` rungs from `first` on.
inline fn Shuffle.copied_before(self, first: Size, count: Size, lane: Size) -> Size {
  require @has_cell(first, lane), count <= tile_rungs
  claim never panics

  proof earlier_rungs_fit(self, first)
  in_first = min(first, @patches[0].end)
  in_first * @patches[0].lanes + (first - in_first) * @patches[1].lanes + lane * count
}

// Copies the rungs from `first` on of the lanes from `left` to `right`, a tile at a time.
simd fn Shuffle.copy_lanes<T: Plain>(
  self,
  r: Size,
  left: Size,
  right: Size,
  first: Size,
  rungs: [Size],
  direction: Direction,
  from: [T],
  edit to: [T],
  what: Fetch,
) {
  spec wanted = @wanted(r, direction, from)
  spec is_sound = @are_rungs(rungs, r, first, left, right - left)
  spec end = first + rungs.size

  require from.size == @columns,
    to.size == @columns,
    r < @rows,
    left < right,
    0 < rungs.size <= tile_rungs
  require @has_cell(first, right - 1), @has_cell(first + rungs.size - 1, right - 1)
  require rungs.all(rung => rung + (right - left) <= @columns)
  claim if is_sound {
    @has_cells(to, wanted, r, direction, (i, k) => first <= i < end and left <= k < right)
      and improves(to, old to, wanted)
  }

  claim never panics

  simd512.enable()
  var all_starts: [Size; tile_lanes + lanes_ahead] = [0; tile_lanes + lanes_ahead]
  var held = blocks.blank(from[0])
  copied = @copied_before(first, rungs.size, left)
  proof {
    patch_fits(self, 0)
    patch_fits(self, 1)
  }

  for next in left..right by tile_lanes {
    invariant if is_sound {
      @has_cells(
        to,
        wanted,
        r,
        direction,
        (i, k) => first <= i < end and left <= k < min(next, right),
      ) and improves(to, old to, wanted)
    }

    // A block that would be cut short overlaps the one before it.
    origin: Size = max(min(next, right - block), left)
    count: Size = min(tile_lanes, right - origin)
    @lanes.fill(origin, edit all_starts[..count + what.extra_lanes()])
    prove @are_lanes(all_starts[..count], origin)
    proof lanes_fit(self, all_starts[..count], origin, end - 1)
    in_rung: Size = origin - left
    if min(count, rungs.size) < block {
      @copy_items(r, origin, all_starts[..count], first, rungs, in_rung, direction, from, edit to)
    } else {
      @copy_tile(
        r,
        origin,
        all_starts[..count + lanes_ahead],
        first,
        rungs,
        in_rung,
        direction,
        from,
        edit to,
        edit held,
        what,
        copied + (next - left) * rungs.size.round_up(block),
      )
    }
  }
}

// Copies the lanes from `lane` on, and the rungs from `in_lane` on, a block at a time. `starts` has
// where those lanes start, and then room for `lanes_ahead` more.
inline fn Shuffle.copy_tile<T: Plain>(
  self,
  r: Size,
  lane: Size,
  starts: [Size],
  in_lane: Size,
  rungs: [Size],
  in_rung: Size,
  direction: Direction,
  from: [T],
  edit to: [T],
  edit held: Block<T>,
  what: Fetch,
  copied: Offset,
) {
  spec wanted = @wanted(r, direction, from)
  spec end = in_lane + rungs.size
  spec own_lanes = starts[..starts.size - lanes_ahead]
  spec is_sound =
    @is_rectangle(r, lane, own_lanes, in_lane, rungs, in_rung) and from.size == @columns

  require block <= starts.size - lanes_ahead <= tile_lanes, block <= rungs.size <= tile_rungs
  require to.size == from.size
  proved require in_rung <= lane, lane + own_lanes.size <= @rows
  proved require every k in 0..own_lanes.size { starts[k] + end <= from.size }
  proved require every rung in rungs { rung + in_rung + own_lanes.size <= from.size }
  claim if is_sound {
    @has_cells(
      to,
      wanted,
      r,
      direction,
      (i, k) => in_lane <= i < end and lane <= k < lane + own_lanes.size,
    ) and improves(to, old to, wanted)
  }

  claim never panics

  count = starts.size - lanes_ahead
  for next_k in 0..count by block {
    invariant if is_sound {
      @has_cells(
        to,
        wanted,
        r,
        direction,
        (i, k) => in_lane <= i < end and lane <= k < lane + min(next_k, count),
      ) and improves(to, old to, wanted)
    }

    k = min(next_k, count - block)
    lanes = starts[k..][..block]
    spec so_far = to
    prove if is_sound { @are_lanes(lanes, lane + k) }
    for next_i in 0..rungs.size by block {
      invariant next_i % block == 0
      invariant if is_sound {
        @has_cells(to, wanted, r, direction, (rung, other) => {
          in_lane <= rung < min(in_lane + next_i, end) and lane + k <= other < lane + k + block
        }) and improves(to, so_far, wanted)
      }

      i = min(next_i, rungs.size - block)
      own = rungs[i..][..block]

      // A block that overlaps another counts in full, so that each fetches something new.
      done = copied + next_k * rungs.size.round_up(block) + next_i * block
      what.for_block(done, starts[k..], in_lane + i, own, in_rung + k, direction, from, to)
      prove if is_sound {
        @are_rungs(own, r, in_lane + i, lane - in_rung, in_rung + count)
      }

      @copy_block(
        r,
        lane + k,
        lanes,
        in_lane + i,
        own,
        in_rung + k,
        direction,
        from,
        edit to,
        edit held,
      )
    }
  }
}

// Copies a block of the lanes from `lane` on, and the rungs from `in_lane` on.
inline fn Shuffle.copy_block<T: Plain>(
  self,
  r: Size,
  lane: Size,
  lanes: [Size],
  in_lane: Size,
  rungs: [Size],
  in_rung: Size,
  direction: Direction,
  from: [T],
  edit to: [T],
  edit held: Block<T>,
) {
  spec wanted = @wanted(r, direction, from)
  spec is_sound = @is_rectangle(r, lane, lanes, in_lane, rungs, in_rung) and from.size == @columns

  require lanes.size == block, rungs.size == block, to.size == from.size
  claim if is_sound {
    @has_cells(
      to,
      wanted,
      r,
      direction,
      (i, k) => in_lane <= i < in_lane + block and lane <= k < lane + block,
    ) and improves(to, old to, wanted)
  }

  proof if is_sound {
    rectangle_wanted(self, r, direction, from, lane, lanes, in_lane, rungs, in_rung)
  }

  (sources, read_at) = if direction is :apply { (lanes, in_lane) } else { (rungs, in_rung) }
  (targets, write_at) = if direction is :apply { (rungs, in_rung) } else { (lanes, in_lane) }
  cross_block(sources, read_at, targets, write_at, from, edit to, edit held, proof_only(wanted))
  proof if is_sound {
    rectangle_copied(self, to, wanted, r, direction, lane, lanes, in_lane, rungs, in_rung)
  }
}

// For lanes or rungs that are too few to fill a block.
fn Shuffle.copy_items<T: Plain>(
  self,
  r: Size,
  lane: Size,
  lanes: [Size],
  in_lane: Size,
  rungs: [Size],
  in_rung: Size,
  direction: Direction,
  from: [T],
  edit to: [T],
) {
  spec wanted = @wanted(r, direction, from)
  spec is_sound = @is_rectangle(r, lane, lanes, in_lane, rungs, in_rung) and from.size == @columns

  require to.size == from.size
  claim if is_sound {
    @has_cells(
      to,
      wanted,
      r,
      direction,
      (i, k) => in_lane <= i < in_lane + rungs.size and lane <= k < lane + lanes.size,
    ) and improves(to, old to, wanted)
  }

  proof if is_sound {
    rectangle_wanted(self, r, direction, from, lane, lanes, in_lane, rungs, in_rung)
  }

  match direction {
    :apply => cross_items(lanes, in_lane, rungs, in_rung, from, edit to, proof_only(wanted))
    :undo => cross_items(rungs, in_rung, lanes, in_lane, from, edit to, proof_only(wanted))
  }

  proof if is_sound {
    rectangle_copied(self, to, wanted, r, direction, lane, lanes, in_lane, rungs, in_rung)
  }
}

// Item t of source s becomes item s of target t.
inline fn cross_block<T: Plain>(
  sources: [Size],
  read_at: Size,
  targets: [Size],
  write_at: Size,
  from: [T],
  edit to: [T],
  edit held: Block<T>,
  wanted: Wanted<T>,
) {
  spec is_sound =
    can_cross(wanted, from, sources, read_at, targets, write_at) and wanted.size == (old to).size

  require sources.size == block, targets.size == block
  claim if is_sound {
    has_crossed(to, wanted, targets, write_at, block) and improves(to, old to, wanted)
  }

  blocks.read(from, n => sources[n] + read_at, edit held)
  for t in 0..block {
    invariant if is_sound {
      (every n in 0..t { agrees(to, wanted, targets[n] + write_at, block) })
        and improves(to, old to, wanted)
    }

    spec start = targets[t] + write_at
    blocks.write_column(edit to[targets[t] + write_at..][..block], held, t)
    prove if is_sound { agrees(to, wanted, start, block) } by {
      prove every p in start..start + block { moved(to, p, wanted, p) } by {
        copies.crossing_wanted(wanted, from, sources, read_at, targets, write_at, p - start, t)
        prove moved(to[start..][..block], p - start, held, (p - start) * block + t)
        prove moved(held, (p - start) * block + t, from, sources[p - start] + read_at + t)
      }
    }
  }
}

// The same, for any number of sources and targets. The inner loop is the longer one.
inline fn cross_items<T: Plain>(
  sources: [Size],
  read_at: Size,
  targets: [Size],
  write_at: Size,
  from: [T],
  edit to: [T],
  wanted: Wanted<T>,
) {
  spec is_sound =
    can_cross(wanted, from, sources, read_at, targets, write_at) and wanted.size == (old to).size

  claim if is_sound {
    has_crossed(to, wanted, targets, write_at, sources.size) and improves(to, old to, wanted)
  }

  if sources.size > targets.size {
    for t, target in targets {
      invariant if is_sound {
        (every n in 0..t { agrees(to, wanted, targets[n] + write_at, sources.size) })
          and improves(to, old to, wanted)
      }

      edit row = to[target + write_at..][..sources.size]
      for s, edit item in row {
        invariant if is_sound {
          every n in 0..s { moved(row, n, wanted, target + write_at + n) }
        }

        proof if is_sound {
          copies.crossing_wanted(wanted, from, sources, read_at, targets, write_at, s, t)
        }

        item = from[sources[s] + read_at + t]
      }

      prove if is_sound { agrees(to, wanted, target + write_at, sources.size) }
    }
  } else {
    for s, source in sources {
      invariant if is_sound {
        has_crossed(to, wanted, targets, write_at, s) and improves(to, old to, wanted)
      }

      for t, item in from[source + read_at..][..targets.size] {
        invariant if is_sound {
          has_crossed(to, wanted, targets, write_at, s)
            and improves(to, old to, wanted)
            and every n in 0..t {
              moved(to, targets[n] + write_at + s, wanted, targets[n] + write_at + s)
            }
        }

        proof if is_sound {
          copies.crossing_wanted(wanted, from, sources, read_at, targets, write_at, s, t)
        }

        to[targets[t] + write_at + s] = item
      }
    }
  }
}
