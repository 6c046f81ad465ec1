// Why rolling the block gathers the margins.
part of margins

pub proof fn margins_grow(row: Row, from: Int, to: Int) {
  require 0 <= from <= to

  claim 0 == row.margins_before(0) <= row.margins_before(from) <= row.margins_before(to)

  prove from / row.body <= to / row.body
}

// The items before a position are those of the bodies, and those of the margins.
pub proof fn counted(row: Row, q: Int) {
  spec bodies = row.bodies_before(q)

  require q >= 0

  claim if row.is_in_body(q) {
    bodies >= 0 and q - bodies == row.margins_before(bodies)
  } else {
    bodies > 0 and row.margins_before(bodies - 1) <= q - bodies < row.margins_before(bodies)
  }

  r = q / (row.body + row.margin)
  if row.is_in_body(q) {
    prove bodies / row.body == r
  } else {
    prove bodies == (r + 1) * row.body
    prove bodies / row.body == r + 1, (bodies - 1) / row.body == r
  }
}

pub proof fn at_cell(row: Row, r: Int, c: Int) {
  spec q = r * (row.body + row.margin) + c

  require r >= 0, 0 <= c < row.body + row.margin

  claim row.is_in_body(q) == (c < row.body), row.bodies_before(q) == r * row.body + min(c, row.body)

  modular.remainder_is(q, r, row.body + row.margin, c)
}

// Where an item of the bodies belongs.
pub proof fn in_body(row: Row, at: Int) {
  spec q = at + row.margins_before(at)

  require at >= 0

  claim q >= at, row.is_in_body(q), row.bodies_before(q) == at

  at_cell(row, at / row.body, at % row.body)
  prove q == at / row.body * (row.body + row.margin) + at % row.body
}

pub proof fn whole_rows(row: Row, count: Int) {
  require count >= 0

  claim row.margins_before(count * row.body) == count * row.margin,
    count * row.body / row.body == count
}

// Where row r and column c goes, if the margins of the first `count` rows are gathered.
pub proof fn item_gathered<T: Exact>(
  row: Row,
  later: [T],
  earlier: [T],
  count: Int,
  r: Int,
  c: Int,
) {
  spec q = r * (row.body + row.margin) + c
  spec place = if r >= count {
    q
  } else if c < row.body {
    r * row.body + c
  } else {
    count * row.body + r * row.margin + c - row.body
  }

  require row.is_gathered(later, earlier, 0, 0, count * row.body)
  require r >= 0, 0 <= c < row.body + row.margin, 0 <= q < later.size

  claim grid.moved(later, place, earlier, q)

  at_cell(row, r, c)
  margins_grow(row, 0, 0)
  grid.product_grows(0, r, row.body)
  if r >= count {
    grid.product_grows(count, r, row.body)
  } else {
    grid.product_grows(r + 1, count, row.body)
  }

  prove row.place(0, 0, q) == q, row.place(0, count * row.body, q) == place
}

// Puts the margins before a position in order with those before `at`.
pub proof fn compared(row: Row, q: Int, at: Int) {
  spec bodies = row.bodies_before(q)

  require q >= 0, at >= 0

  claim 0 <= bodies <= q, row.margins_before(at) >= 0
  claim if row.is_in_body(q) {
    if bodies < at {
      q - bodies <= row.margins_before(at)
    } else {
      q - bodies >= row.margins_before(at)
    }
  } else {
    if bodies <= at {
      q - bodies < row.margins_before(at)
    } else {
      q - bodies >= row.margins_before(at)
    }
  }

  counted(row, q)
  margins_grow(row, min(at, bodies), max(at, bodies))
  if bodies > at { margins_grow(row, at, bodies - 1) }
}

pub proof fn stays_inside(row: Row, origin: Int, at: Int, to: Int, size: Int) {
  require 0 <= origin <= at <= to, to + row.margins_before(to) <= size

  claim every q in 0..size { 0 <= row.place(origin, at, q) < size } by {
    compared(row, q, origin)
    compared(row, q, at)
    margins_grow(row, at, to)
  }
}

proof fn no_margins(row: Row, from: Int, to: Int, size: Int) {
  claim if row.margin == 0 {
    every q in 0..size { row.place(0, from, q) == q and row.place(0, to, q) == q }
  } by {
    prove every q in 0..size { row.is_in_body(q) and row.bodies_before(q) == q }
    prove row.margins_before(0) == 0
  }
}

// A step that passes no margin has none to gather.
proof fn within_a_row<T: Exact>(row: Row, items: [T], at: Int, end: Int) {
  require 0 <= at < end,
    end - at <= row.body - at % row.body or end - at <= (end - 1) % row.body + 1

  claim row.is_gathered(items, items, at, at, end)

  prove (end - 1) / row.body == at / row.body
  prove row.margins_before(end - 1) == row.margins_before(at)
  prove every q in 0..items.size { row.place(at, end, q) == q } by {
    counted(row, q)
    bodies = row.bodies_before(q)
    compared(row, q, at)
    compared(row, q, end - 1)
  }
}

// Gathering the margins from `at` to `end`, and rolling the block past those bodies, extends it.
proof fn rolled<T: Exact>(
  row: Row,
  later: [T],
  joined: [T],
  earlier: [T],
  origin: Int,
  at: Int,
  end: Int,
) {
  spec start = at + row.margins_before(origin)
  spec block = row.margins_before(at) - row.margins_before(origin)

  require 0 <= origin <= at <= end, end + row.margins_before(end) <= later.size
  require row.is_gathered(joined, earlier, at, at, end), later.size == joined.size
  require every p in 0..later.size {
    0 <= before_rotation(p, start, block, end - at) < later.size
      and identical(later[p], joined[before_rotation(p, start, block, end - at)])
  }

  claim row.is_gathered(later, earlier, origin, at, end)

  stays_inside(row, origin, at, end, later.size)
  stays_inside(row, origin, end, end, later.size)
  prove every q in 0..later.size {
    identical(later[row.place(origin, end, q)], earlier[row.place(origin, at, q)])
  } by {
    was = row.place(origin, at, q)
    now = row.place(origin, end, q)
    roll_moves(row, origin, at, end, q)
    prove row.place(at, at, was) == was
    prove identical(joined[row.place(at, end, was)], earlier[was])
    prove identical(later[now], joined[before_rotation(now, start, block, end - at)])
  }
}

proof fn roll_moves(row: Row, origin: Int, at: Int, end: Int, q: Int) {
  spec start = at + row.margins_before(origin)
  spec block = row.margins_before(at) - row.margins_before(origin)

  require 0 <= origin <= at <= end, q >= 0

  claim before_rotation(row.place(origin, end, q), start, block, end - at)
    == row.place(at, end, row.place(origin, at, q))

  was = row.place(origin, at, q)
  compared(row, q, origin)
  compared(row, q, at)
  compared(row, q, end)
  margins_grow(row, origin, at)
  margins_grow(row, at, end)
  if was != q {
    prove 0 <= was < at + row.margins_before(at)
    compared(row, was, at)
    prove row.place(at, end, was) == was
  }
}

proof fn in_two_legs<T: Exact>(
  row: Row,
  last: [T],
  middle: [T],
  first: [T],
  origin: Int,
  from: Int,
  at: Int,
  to: Int,
) {
  require row.is_gathered(middle, first, origin, from, at)
  require row.is_gathered(last, middle, origin, at, to)

  claim row.is_gathered(last, first, origin, from, to)
}

proof fn rows_kept_fit(row: Row, origin: Int, end: Int, kept: Int) {
  require 0 <= origin < end
  require kept == (end + row.margins_before(origin)) / (row.body + row.margin) - origin / row.body

  claim kept * row.margin <= (end - 1) % row.body + 1
    or row.is_shorter(kept * row.margin, end - origin)
  claim 0 <= kept * row.margin

  before = origin / row.body
  prove end + row.margins_before(origin) >= before * (row.body + row.margin)
  prove kept >= 0
  prove (kept + before) * (row.body + row.margin) <= end + before * row.margin
  prove kept * (row.body + row.margin) <= end - before * row.body
  if kept > 0 { prove kept * row.body >= row.body }
  if row.margin <= row.body { prove kept * row.margin <= kept * row.body }
  if kept > 0 and row.margin > 0 and end - origin <= row.body {
    prove (before + 1) * row.body <= end - 1 < (before + 2) * row.body
    prove (end - 1) / row.body == before + 1
  }
}

proof fn goes_shallower(row: Row, step: Int, range: Int, whole: Int) {
  require step > 0, row.is_shorter(step, range), range <= whole

  claim 0 <= row.depth(step) < row.depth(whole)

  if row.margin <= row.body { halving.takes_fewer(step - row.body, whole - row.body) }
}

proof fn step_is_shorter(row: Row, origin: Int, at: Int, step: Int, to: Int) {
  require 0 <= origin < at, at + step <= to, step > row.body - at % row.body
  require step <= row.margins_before(at) - row.margins_before(origin)

  claim 0 <= row.depth(step) < row.depth(to - origin)

  passed = at / row.body - origin / row.body
  prove step <= passed * row.margin, passed > 0
  prove row.body <= passed * row.body < at - origin + row.body
  prove passed * row.body == at - at % row.body - origin + origin % row.body
  if row.margin <= row.body { prove passed * row.margin <= passed * row.body }
  goes_shallower(row, step, to - origin, to - origin)
}
