// Why the two patches cover a row exactly, and copying them shuffles it.
//
// A cell is one rung of one lane.
part of row_shuffle

spec fn are_groups(rows: Size, columns: Size, groups: Int) -> Bool {
  groups > 0
    and groups == rows.gcd(columns)
    and rows / groups > 0
    and columns / groups > 0
    and rows == groups * (rows / groups)
    and columns == groups * (columns / groups)
}

// Going on by `up` rungs moves `up_gap` to the right, and by `down`, `down_gap` to the left.
// Patches of those sizes have as many cells as the row has items.
spec fn is_basis(rows: Int, columns: Int, up: Int, up_gap: Int, down: Int, down_gap: Int) -> Bool {
  up > 0
    and down >= 0
    and 0 < up_gap <= rows
    and down_gap >= 0
    and up * down_gap + down * up_gap == columns
    and is_multiple(up * rows - up_gap, columns)
    and is_multiple(down * rows + down_gap, columns)
}

spec fn is_cover(patches: [Patch; 2], rows: Int, columns: Int) -> Bool {
  (down, up) = (patches[0].end, patches[1].end - patches[0].end)
  patches[0].first == 0
    and patches[1].first == down
    and down > 0
    and patches[1].lanes < rows
    and (patches[0].lanes < rows or up == 1)
    and is_basis(rows, columns, up, patches[0].lanes, down, patches[1].lanes)
}

proof fn fewer_down(
  rows: Int,
  columns: Int,
  up: Int,
  up_gap: Int,
  down: Int,
  down_gap: Int,
  times: Int,
) {
  require is_basis(rows, columns, up, up_gap, down, down_gap), times > 0, times * up_gap <= down_gap

  claim is_basis(rows, columns, up, up_gap, down + times * up, down_gap - times * up_gap)
  claim 0 < times * up
}

proof fn fewer_up(
  rows: Int,
  columns: Int,
  up: Int,
  up_gap: Int,
  down: Int,
  down_gap: Int,
  times: Int,
) {
  require is_basis(rows, columns, up, up_gap, down, down_gap), times > 0, times * down_gap < up_gap

  claim is_basis(rows, columns, up + times * down, up_gap - times * down_gap, down, down_gap)
}

// A slice has at most 2^48 items, so the shorter side is at most 2^24.
proof fn patch_fits(shuffle: Shuffle, n: Int) {
  require 0 <= n < 2

  claim shuffle.columns <= Size.max_items(), shuffle.patches[n].lanes <= shuffle.rows <= 1 << 24
  claim 0
    <= (shuffle.patches[n].end - shuffle.patches[n].first) * shuffle.patches[n].lanes
    <= shuffle.columns
  claim shuffle.patches[n].first < shuffle.patches[n].end
}

// Each patch's rungs before this one have no more cells than the row has items.
proof fn earlier_rungs_fit(shuffle: Shuffle, rung: Int) {
  spec patches = shuffle.patches
  spec in_first = min(rung, patches[0].end)

  require 0 <= rung < patches[1].end

  claim 0 <= in_first * patches[0].lanes <= shuffle.columns
  claim 0 <= (rung - in_first) * patches[1].lanes <= shuffle.columns

  patch_fits(shuffle, 0)
}

// No cell but the first lands on the row's first item. Nor does one that a lane has passed.
proof fn never_returns(shuffle: Shuffle, rung: Int, lane: Int, laps: Int) {
  spec down = shuffle.patches[0].end
  spec up = shuffle.patches[1].end - down
  spec up_gap = shuffle.patches[0].lanes
  spec down_gap = shuffle.patches[1].lanes

  require rung > 0, lane >= 0, rung * shuffle.rows + lane == laps * shuffle.columns

  claim not (rung < down and lane < up_gap), not (rung < down + up and lane < down_gap)

  Shuffle { rows, columns, .. } = shuffle
  a = quotient_of(up * rows - up_gap, columns)
  b = quotient_of(down * rows + down_gap, columns)
  determinant(rows, columns, up, up_gap, down, down_gap, a, b)
  (ups, downs) = (rung * b - down * laps, up * laps - rung * a)
  signs(rung, lane, up, up_gap, down, down_gap, ups, downs)
}

proof fn determinant(
  rows: Int,
  columns: Int,
  up: Int,
  up_gap: Int,
  down: Int,
  down_gap: Int,
  a: Int,
  b: Int,
) {
  require columns > 0, up * down_gap + down * up_gap == columns
  require up * rows - up_gap == a * columns, down * rows + down_gap == b * columns

  claim up * b - down * a == 1, rows == b * up_gap + a * down_gap
}

proof fn signs(
  rung: Int,
  lane: Int,
  up: Int,
  up_gap: Int,
  down: Int,
  down_gap: Int,
  ups: Int,
  downs: Int,
) {
  require rung > 0, lane >= 0, up > 0, up_gap > 0, down > 0, down_gap >= 0
  require rung == ups * up + downs * down, lane == downs * down_gap - ups * up_gap

  claim not (rung < down and lane < up_gap), not (rung < down + up and lane < down_gap)
}

// Where a rung starts in the shuffled row, if rung 0 starts at `origin`.
spec fn Shuffle.rung_at(self, rung: Int, origin: Int) -> Int {
  opaque
  (rung * @rows + origin) % @columns
}

proof fn first_rung(shuffle: Shuffle, first: Int, origin: Int) {
  spec sum = first * shuffle.stride.by() % shuffle.columns + origin % shuffle.columns

  require first >= 0, 0 <= origin < 2 * shuffle.columns

  claim origin % shuffle.columns
    == if origin >= shuffle.columns { origin - shuffle.columns } else { origin }
  claim shuffle.rung_at(first, origin)
    == if sum >= shuffle.columns { sum - shuffle.columns } else { sum }

  modular.product_is(shuffle.stride, shuffle.rows, shuffle.columns, first)
  sequences.sum_wraps(first * shuffle.rows, origin, shuffle.columns)
}

proof fn later_rung(shuffle: Shuffle, first: Int, origin: Int, i: Int) {
  spec sum = shuffle.rung_at(first, origin) + i * shuffle.rows % shuffle.columns

  require first >= 0, origin >= 0, i >= 0

  claim shuffle.rung_at(first + i, origin)
    == if sum >= shuffle.columns { sum - shuffle.columns } else { sum }
  claim 0 <= shuffle.rung_at(first + i, origin) < shuffle.columns

  sequences.sum_wraps(first * shuffle.rows + origin, i * shuffle.rows, shuffle.columns)
}

proof fn later_lane(shuffle: Shuffle, rung: Int, origin: Int, more: Int) {
  require rung >= 0, origin >= 0, more >= 0, shuffle.rung_at(rung, origin) + more < shuffle.columns

  claim shuffle.rung_at(rung, origin + more) == shuffle.rung_at(rung, origin) + more
}

// Rung i of a group's first lane.
proof fn in_group(shuffle: Shuffle, r: Int, group: Int, i: Int) {
  spec width = shuffle.columns / shuffle.groups
  spec columns = shuffle.columns
  spec sum = i * shuffle.rows % columns
    + if r + group >= columns { r + group - columns } else { r + group }

  require 0 <= r < shuffle.rows, 0 <= group < shuffle.groups, 0 <= i < width

  claim 0 <= group * width <= group * width + i < columns, shuffle.groups <= shuffle.rows
  claim shuffle.column_for(r, group * width + i) == if sum >= columns { sum - columns } else { sum }

  height = shuffle.rows / shuffle.groups
  grid.cell_in(group, i, shuffle.groups, width)
  total = i * shuffle.rows + r + group
  sequences.sum_wraps(i * shuffle.rows, r + group, columns)
  prove (r + group) % columns == if r + group >= columns { r + group - columns } else { r + group }
  modular.remainder_is(
    (group * width + i) * shuffle.rows + r + group,
    group * height + total / columns,
    columns,
    total % columns,
  )
}

// A cell is where its lane says in the plain row, and where its rung says in the shuffled one.
proof fn cell_is(shuffle: Shuffle, r: Int, rung: Int, lane: Int) {
  spec start = shuffle.lanes.index_of(lane)
  spec width = shuffle.columns / shuffle.groups

  require r >= 0, shuffle.is_cell(rung, lane)

  claim rung < width, 0 <= start <= start + rung < shuffle.columns
  claim shuffle.column_for(r, start + rung) == shuffle.rung_at(rung, r + lane)

  Shuffle { rows, columns, groups, .. } = shuffle
  (height, group) = (rows / groups, lane % groups)
  sequences.gathered_from(shuffle.lanes, groups, width, height, lane)
  unfold sequences.scattered(start, groups, width, height)
  prove start * groups * height == start * rows, lane % columns == lane
  laps = (group + start * rows) / columns
  rest = (group + 1) * width - start
  never_returns(shuffle, rest, lane - group, (group + 1) * height - laps)
  grid.cell_in(group, start + rung - group * width, groups, width)
  total = rung * rows + r + lane
  modular.remainder_is(
    (start + rung) * rows + r + group,
    laps + total / columns,
    columns,
    total % columns,
  )
}

spec fn Shuffle.is_cell(self, rung: Int, lane: Int) -> Bool {
  0 <= rung < @patches[1].end
    and 0 <= lane < if rung < @patches[0].end { @patches[0].lanes } else { @patches[1].lanes }
}

// The rung and the lane that land y columns to the right of the first cell.
spec fn Shuffle.cell_at(self, y: Int) -> (Int, Int) {
  if y <= 0 { return (0, 0) }
  (rung, lane) = @cell_at(y - 1)
  (down, up) = (@patches[0].end, @patches[1].end - @patches[0].end)
  if @is_cell(rung, lane + 1) { return (rung, lane + 1) }
  if rung >= down { return (rung - down, 0) }
  (if @patches[1].lanes == 0 { (rung + up) % down } else { rung + up }, 0)
}

proof fn covered(shuffle: Shuffle, y: Int) {
  spec rung = shuffle.cell_at(y).0
  spec lane = shuffle.cell_at(y).1

  require y >= 0

  claim shuffle.is_cell(rung, lane), is_multiple(rung * shuffle.rows + lane - y, shuffle.columns)

  Shuffle { rows, columns, patches, .. } = shuffle
  if y == 0 {
    modular.multiple(0, 0, columns)
    return
  }

  covered(shuffle, y - 1)
  (i, k) = shuffle.cell_at(y - 1)
  (down, up) = (patches[0].end, patches[1].end - patches[0].end)
  laps = quotient_of(i * rows + k - (y - 1), columns)
  a = quotient_of(up * rows - patches[0].lanes, columns)
  b = quotient_of(down * rows + patches[1].lanes, columns)
  if shuffle.is_cell(i, k + 1) {
    modular.multiple(rung * rows + lane - y, laps, columns)
  } else if i >= down {
    modular.multiple(rung * rows + lane - y, laps - b, columns)
  } else if patches[1].lanes > 0 {
    modular.multiple(rung * rows + lane - y, laps + a, columns)
  } else {
    times = (i + up) / down
    prove rung * rows == (i + up - times * down) * rows,
      times * (down * rows) == times * (b * columns)
    modular.multiple(rung * rows + lane - y, laps + a - times * b, columns)
  }
}

// What `copy_row` should leave in the row that it writes.
spec fn Shuffle.wanted<T: Exact>(self, r: Int, direction: Direction, from: [T]) -> [T] {
  opaque

  claim result.size == from.size

  range_list(0, from.size).map(t => {
    source = if direction is :apply { @lanes.index_of(t - r + @columns) } else { @column_for(r, t) }
    from[if 0 <= source < from.size { source } else { t }]
  })
}

// The lanes' sequence finds the column that an item came from.
proof fn came_from(shuffle: Shuffle, r: Int, c: Int) {
  spec column = shuffle.column_for(r, c)

  require 0 <= r < shuffle.rows, 0 <= c < shuffle.columns

  claim 0 <= column < shuffle.columns, shuffle.lanes.index_of(column - r + shuffle.columns) == c

  Shuffle { rows, columns, groups, .. } = shuffle
  (height, width) = (rows / groups, columns / groups)
  sequences.gathers(shuffle.lanes, groups, width, height, c, column - r + columns)
}

proof fn column_wanted<T: Exact>(
  shuffle: Shuffle,
  r: Int,
  direction: Direction,
  from: [T],
  c: Int,
) {
  require 0 <= r < shuffle.rows, 0 <= c < shuffle.columns, from.size == shuffle.columns

  claim is_linked(shuffle.wanted(r, direction, from), from, direction, c, shuffle.column_for(r, c))

  came_from(shuffle, r, c)
  unfold shuffle.wanted(r, direction, from)
}

// The items of the plain row's first `count` columns are copied.
spec fn Shuffle.has_columns<T: Exact>(
  self,
  to: [T],
  wanted: [T],
  r: Int,
  direction: Direction,
  count: Int,
) -> Bool {
  every c in 0..count {
    t = if direction is :apply { @column_for(r, c) } else { c }
    moved(to, t, wanted, t)
  }
}

proof fn columns_copied<T: Exact>(
  shuffle: Shuffle,
  to: [T],
  from: [T],
  r: Int,
  direction: Direction,
) {
  require 0 <= r < shuffle.rows, from.size == shuffle.columns
  require shuffle.has_columns(to, shuffle.wanted(r, direction, from), r, direction, shuffle.columns)

  claim every c in 0..shuffle.columns {
    is_linked(to, from, direction, c, shuffle.column_for(r, c))
  } by {
    column_wanted(shuffle, r, direction, from, c)
  }
}

// Where a cell's item is written.
spec fn Shuffle.target(self, r: Int, direction: Direction, rung: Int, lane: Int) -> Int {
  opaque
  if direction is :apply { @rung_at(rung, r + lane) } else { @lanes.index_of(lane) + rung }
}

// The items of the cells that pass `done` are copied.
spec fn Shuffle.has_cells<T: Exact>(
  self,
  to: [T],
  wanted: [T],
  r: Int,
  direction: Direction,
  done: fn(Int, Int) -> Bool,
) -> Bool {
  every rung in 0..@patches[1].end {
    every lane in 0..@rows {
      t = @target(r, direction, rung, lane)
      if @is_cell(rung, lane) and done(rung, lane) { moved(to, t, wanted, t) }
    }
  }
}

proof fn cells_copied<T: Exact>(
  shuffle: Shuffle,
  to: [T],
  from: [T],
  r: Int,
  direction: Direction,
) {
  spec wanted = shuffle.wanted(r, direction, from)

  require 0 <= r < shuffle.rows, from.size == shuffle.columns
  require shuffle.has_cells(to, wanted, r, direction, (_, _) => true)

  claim every c in 0..shuffle.columns {
    is_linked(to, from, direction, c, shuffle.column_for(r, c))
  } by {
    column = shuffle.column_for(r, c)
    y = column - r + shuffle.columns
    (rung, lane) = shuffle.cell_at(y)
    covered(shuffle, y)
    laps = quotient_of(rung * shuffle.rows + lane - y, shuffle.columns)
    modular.remainder_is(rung * shuffle.rows + r + lane, laps + 1, shuffle.columns, column)
    cell_is(shuffle, r, rung, lane)
    came_from(shuffle, r, shuffle.lanes.index_of(lane) + rung)
    t = shuffle.target(r, direction, rung, lane)
    prove moved(to, t, wanted, t), t == if direction is :apply { column } else { c }
  }
}

// `lanes` has where the lanes from `first` on start in the plain row.
spec fn Shuffle.are_lanes(self, lanes: [Size], first: Int) -> Bool {
  every k in 0..lanes.size { lanes[k] == @lanes.index_of(first + k) }
}

// `rungs` has where lane `lane` is in the rungs from `first` on, which have room for `count` lanes.
spec fn Shuffle.are_rungs(self, rungs: [Size], r: Int, first: Int, lane: Int, count: Int) -> Bool {
  every i in 0..rungs.size {
    rungs[i] == @rung_at(first + i, r + lane) and rungs[i] + count <= @columns
  }
}

spec fn Shuffle.is_rectangle(
  self,
  r: Int,
  lane: Int,
  lanes: [Size],
  in_lane: Int,
  rungs: [Size],
  in_rung: Int,
) -> Bool {
  0 <= r < @rows
    and 0 <= in_rung <= lane
    and @is_cell(in_lane, lane + lanes.size - 1)
    and @is_cell(in_lane + rungs.size - 1, lane + lanes.size - 1)
    and @are_lanes(lanes, lane)
    and @are_rungs(rungs, r, in_lane, lane - in_rung, in_rung + lanes.size)
}

proof fn lanes_fit(shuffle: Shuffle, lanes: [Size], first: Int, rung: Int) {
  require first >= 0, shuffle.are_lanes(lanes, first), shuffle.is_cell(rung, first + lanes.size - 1)

  claim every k in 0..lanes.size { lanes[k] + rung < shuffle.columns } by {
    cell_is(shuffle, 0, rung, first + k)
  }
}

proof fn cell_wanted<T: Exact>(
  shuffle: Shuffle,
  r: Int,
  direction: Direction,
  from: [T],
  rung: Int,
  lane: Int,
) {
  spec plain = shuffle.lanes.index_of(lane) + rung

  require 0 <= r < shuffle.rows, from.size == shuffle.columns, shuffle.is_cell(rung, lane)

  claim is_linked(
    shuffle.wanted(r, direction, from),
    from,
    direction,
    plain,
    shuffle.rung_at(rung, r + lane),
  )

  cell_is(shuffle, r, rung, lane)
  column_wanted(shuffle, r, direction, from, plain)
}

proof fn rectangle_wanted<T: Exact>(
  shuffle: Shuffle,
  r: Int,
  direction: Direction,
  from: [T],
  lane: Int,
  lanes: [Size],
  in_lane: Int,
  rungs: [Size],
  in_rung: Int,
) {
  spec wanted = shuffle.wanted(r, direction, from)

  require shuffle.is_rectangle(r, lane, lanes, in_lane, rungs, in_rung),
    from.size == shuffle.columns

  claim match direction {
    :apply => can_cross(wanted, from, lanes, in_lane, rungs, in_rung)
    :undo => can_cross(wanted, from, rungs, in_rung, lanes, in_lane)
  }

  prove every k in 0..lanes.size {
    every i in 0..rungs.size {
      is_linked(wanted, from, direction, lanes[k] + in_lane + i, rungs[i] + in_rung + k)
    }
  } by {
    cell_wanted(shuffle, r, direction, from, in_lane + i, lane + k)
    later_lane(shuffle, in_lane + i, r + lane - in_rung, in_rung + k)
  }

  unfold can_cross(wanted, from, lanes, in_lane, rungs, in_rung)
  unfold can_cross(wanted, from, rungs, in_rung, lanes, in_lane)
}

proof fn rectangle_copied<T: Exact>(
  shuffle: Shuffle,
  to: [T],
  wanted: [T],
  r: Int,
  direction: Direction,
  lane: Int,
  lanes: [Size],
  in_lane: Int,
  rungs: [Size],
  in_rung: Int,
) {
  require shuffle.is_rectangle(r, lane, lanes, in_lane, rungs, in_rung)
  require match direction {
    :apply => has_crossed(to, wanted, rungs, in_rung, lanes.size)
    :undo => has_crossed(to, wanted, lanes, in_lane, rungs.size)
  }

  claim every i in in_lane..in_lane + rungs.size {
    every k in lane..lane + lanes.size {
      moved(to, shuffle.target(r, direction, i, k), wanted, shuffle.target(r, direction, i, k))
    }
  } by {
    prove rungs[i - in_lane] == shuffle.rung_at(i, r + lane - in_rung),
      lanes[k - lane] == shuffle.lanes.index_of(k)
    later_lane(shuffle, i, r + lane - in_rung, in_rung + k - lane)
  }
}

// With every lane in the first patch, the rungs that don't wrap lie end to end.
proof fn unwrapped(shuffle: Shuffle, r: Int, rung: Int, lane: Int) {
  require shuffle.patches[0].lanes == shuffle.rows, 0 <= r < shuffle.rows
  require 0 <= rung < (shuffle.columns - r) / shuffle.rows, 0 <= lane < shuffle.rows

  claim rung < shuffle.patches[0].end,
    shuffle.rung_at(rung, r + lane) == r + rung * shuffle.rows + lane
  claim 0 <= rung * shuffle.rows + lane < (shuffle.columns - r) / shuffle.rows * shuffle.rows

  if rung >= shuffle.patches[0].end {
    grid.product_grows(
      shuffle.patches[0].end + 1,
      (shuffle.columns - r) / shuffle.rows,
      shuffle.rows,
    )
  }
}

proof fn few_lanes<T: Exact>(
  shuffle: Shuffle,
  r: Int,
  direction: Direction,
  from: [T],
  lanes: [Size],
) {
  spec length = (shuffle.columns - r) / shuffle.rows
  spec wanted = shuffle.wanted(r, direction, from)

  require shuffle.patches[0].lanes == shuffle.rows,
    0 <= r < shuffle.rows,
    from.size == shuffle.columns
  require lanes.size == shuffle.rows, shuffle.are_lanes(lanes, 0)

  claim length <= shuffle.patches[0].end, every start in lanes { start + length <= from.size }
  claim weaves.is_wanted(wanted, from, lanes, r, length, direction)

  if length > 0 { unwrapped(shuffle, r, length - 1, 0) }
  lanes_fit(shuffle, lanes, 0, max(length - 1, 0))
  prove every k in 0..lanes.size {
    every i in 0..length {
      is_linked(wanted, from, direction, lanes[k] + i, r + i * lanes.size + k)
    }
  } by {
    unwrapped(shuffle, r, i, k)
    cell_wanted(shuffle, r, direction, from, i, k)
  }
}

proof fn lanes_woven<T: Exact>(
  shuffle: Shuffle,
  to: [T],
  wanted: [T],
  r: Int,
  direction: Direction,
  lanes: [Size],
) {
  spec length = (shuffle.columns - r) / shuffle.rows

  require shuffle.patches[0].lanes == shuffle.rows, 0 <= r < shuffle.rows
  require lanes.size == shuffle.rows, shuffle.are_lanes(lanes, 0)
  require weaves.is_woven(to, wanted, lanes, r, length, direction)

  claim every i in 0..length {
    every k in 0..shuffle.rows {
      moved(to, shuffle.target(r, direction, i, k), wanted, shuffle.target(r, direction, i, k))
    }
  } by {
    unwrapped(shuffle, r, i, k)
  }
}

// A patch that's the whole row is the first one, and its lanes are the groups.
proof fn whole_patch(shuffle: Shuffle, n: Int, count: Int) {
  require 0 <= n < 2, 0 < count <= shuffle.patches[n].end - shuffle.patches[n].first
  require count * shuffle.patches[n].lanes == shuffle.columns

  claim n == 0, count == shuffle.patches[0].end
  claim shuffle.patches[0].lanes == shuffle.groups, count == shuffle.columns / shuffle.groups

  Shuffle { rows, columns, groups, patches, .. } = shuffle
  (down, up) = (patches[0].end, patches[1].end - patches[0].end)
  (up_gap, down_gap) = (patches[0].lanes, patches[1].lanes)
  grid.product_grows(count, patches[n].end - patches[n].first, patches[n].lanes)
  grid.product_grows(1, down, up_gap)
  grid.product_grows(1, up, down_gap)
  prove n == 0, down_gap == 0, count == down
  a = quotient_of(up * rows - up_gap, columns)
  b = quotient_of(down * rows + down_gap, columns)
  modular.multiple(rows, b, up_gap)
  prove up * rows == up * (groups * (rows / groups)),
    a * columns == a * (groups * (columns / groups))
  modular.multiple(up_gap, up * (rows / groups) - a * (columns / groups), groups)
  prove up_gap == groups
}

// `rungs` has every rung, from lane `left` on.
spec fn Shuffle.has_all_rungs(self, rungs: [Size], r: Int, left: Int, right: Int) -> Bool {
  0 <= r < @rows
    and 0 <= left < right <= @groups
    and @groups == @patches[0].lanes
    and rungs.size == @patches[0].end
    and rungs.size == @columns / @groups
    and @are_rungs(rungs, r, 0, left, right - left)
}

proof fn few_rungs<T: Exact>(
  shuffle: Shuffle,
  r: Int,
  direction: Direction,
  from: [T],
  rungs: [Size],
  n: Int,
  first: Int,
  left: Int,
  right: Int,
) {
  spec wanted = shuffle.wanted(r, direction, from)
  spec at = left * rungs.size

  require 0 <= r < shuffle.rows, from.size == shuffle.columns, 0 <= n < 2, rungs.size > 0
  require shuffle.patches[n].first <= first, first + rungs.size <= shuffle.patches[n].end
  require 0 <= left < right <= shuffle.patches[n].lanes,
    rungs.size * shuffle.patches[n].lanes == shuffle.columns
  require shuffle.are_rungs(rungs, r, first, left, right - left)

  claim first == 0,
    shuffle.has_all_rungs(rungs, r, left, right),
    at + (right - left) * rungs.size <= from.size
  claim weaves.is_wanted(wanted, from, rungs, at, right - left, direction.opposite())

  whole_patch(shuffle, n, rungs.size)
  prove every i in 0..rungs.size {
    every k in 0..right - left {
      is_linked(wanted, from, direction.opposite(), rungs[i] + k, at + k * rungs.size + i)
    }
  } by {
    sequences.gathered_from(
      shuffle.lanes,
      shuffle.groups,
      rungs.size,
      shuffle.rows / shuffle.groups,
      left + k,
    )
    cell_wanted(shuffle, r, direction, from, i, left + k)
    later_lane(shuffle, i, r + left, k)
  }
}

proof fn rungs_woven<T: Exact>(
  shuffle: Shuffle,
  to: [T],
  wanted: [T],
  r: Int,
  direction: Direction,
  rungs: [Size],
  left: Int,
  right: Int,
) {
  require shuffle.has_all_rungs(rungs, r, left, right)
  require weaves.is_woven(to, wanted, rungs, left * rungs.size, right - left, direction.opposite())

  claim every i in 0..rungs.size {
    every k in left..right {
      moved(to, shuffle.target(r, direction, i, k), wanted, shuffle.target(r, direction, i, k))
    }
  } by {
    sequences.gathered_from(
      shuffle.lanes,
      shuffle.groups,
      rungs.size,
      shuffle.rows / shuffle.groups,
      k,
    )
    later_lane(shuffle, i, r + left, k - left)
    grid.cell_in(k - left, i, right - left, rungs.size)
  }
}
