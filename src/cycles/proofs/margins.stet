// Why rolling the pile gathers the margins.
part of margins

pub proof fn margins_grow(row: Row, from: Int, to: Int) {
  require 0 <= from <= to

  claim 0 == row.margins_before(0) <= row.margins_before(from) <= row.margins_before(to)
}

pub proof fn at_cell(row: Row, r: Int, c: Int) {
  spec q = r * (row.body + row.margin) + c

  require r >= 0, 0 <= c < row.body + row.margin

  claim row.is_in_body(q) == (c < row.body), row.bodies_before(q) == r * row.body + min(c, row.body)
}

// Where an item of the bodies belongs.
pub proof fn in_body(row: Row, at: Int) {
  spec q = at + row.margins_before(at)

  require at >= 0

  claim q >= at, row.is_in_body(q), row.bodies_before(q) == at
}

pub proof fn whole_rows(row: Row, count: Int) {
  require count >= 0

  claim row.margins_before(count * row.body) == count * row.margin,
    count * row.body / row.body == count
}

// Where row r and column c goes, if the margins of the first `count` rows are gathered.
pub proof fn item_gathered<T: Exact>(
  row: Row,
  later: [T],
  earlier: [T],
  count: Int,
  r: Int,
  c: Int,
) {
  spec q = r * (row.body + row.margin) + c
  spec place = if r >= count {
    q
  } else if c < row.body {
    r * row.body + c
  } else {
    count * row.body + r * row.margin + c - row.body
  }

  require row.is_gathered(later, earlier, 0, 0, count * row.body)
  require r >= 0, 0 <= c < row.body + row.margin, 0 <= q < later.size

  claim grid.moved(later, place, earlier, q)

  at_cell(row, r, c)
}

// Puts the margins before a position in order with those before `at`.
pub proof fn compared(row: Row, q: Int, at: Int) {
  spec bodies = row.bodies_before(q)

  require q >= 0, at >= 0

  claim 0 <= bodies <= q, row.margins_before(at) >= 0
  claim if row.is_in_body(q) {
    if bodies < at {
      q - bodies <= row.margins_before(at)
    } else {
      q - bodies >= row.margins_before(at)
    }
  } else {
    if bodies <= at {
      q - bodies < row.margins_before(at)
    } else {
      q - bodies >= row.margins_before(at)
    }
  }
}

pub proof fn stays_inside(row: Row, origin: Int, at: Int, to: Int, size: Int) {
  require 0 <= origin <= at <= to, to + row.margins_before(to) <= size

  claim every q in 0..size { 0 <= row.place(origin, at, q) < size }
}

// A roll that passes no margin has none to gather.
proof fn within_a_row<T: Exact>(row: Row, items: [T], at: Int, end: Int) {
  require 0 <= at < end,
    end - at <= row.body - at % row.body or end - at <= (end - 1) % row.body + 1

  claim row.is_gathered(items, items, at, at, end)
}

// Gathering the margins from `at` to `end`, and rolling the pile past those bodies, extends it.
proof fn rolled<T: Exact>(
  row: Row,
  later: [T],
  joined: [T],
  earlier: [T],
  origin: Int,
  at: Int,
  end: Int,
) {
  spec start = at + row.margins_before(origin)
  spec pile = row.margins_before(at) - row.margins_before(origin)

  require 0 <= origin <= at <= end, end + row.margins_before(end) <= later.size
  require row.is_gathered(joined, earlier, at, at, end), later.size == joined.size
  require every p in 0..later.size {
    0 <= before_rotation(p, start, pile, end - at) < later.size
      and identical(later[p], joined[before_rotation(p, start, pile, end - at)])
  }

  claim row.is_gathered(later, earlier, origin, at, end)

  prove every q in 0..later.size {
    identical(later[row.place(origin, end, q)], earlier[row.place(origin, at, q)])
  } by {
    roll_moves(row, origin, at, end, q)
  }
}

proof fn roll_moves(row: Row, origin: Int, at: Int, end: Int, q: Int) {
  spec start = at + row.margins_before(origin)
  spec pile = row.margins_before(at) - row.margins_before(origin)

  require 0 <= origin <= at <= end, q >= 0

  claim before_rotation(row.place(origin, end, q), start, pile, end - at)
    == row.place(at, end, row.place(origin, at, q))

  compared(row, q, origin)
  compared(row, q, at)
}

proof fn in_two_legs<T: Exact>(
  row: Row,
  last: [T],
  middle: [T],
  first: [T],
  origin: Int,
  from: Int,
  at: Int,
  to: Int,
) {
  require row.is_gathered(middle, first, origin, from, at)
  require row.is_gathered(last, middle, origin, at, to)

  claim row.is_gathered(last, first, origin, from, to)
}

proof fn rows_kept_fit(row: Row, origin: Int, end: Int, kept: Int) {
  require 0 <= origin < end
  require kept == (end + row.margins_before(origin)) / (row.body + row.margin) - origin / row.body

  claim kept * row.margin <= (end - 1) % row.body + 1
    or row.is_shorter(kept * row.margin, end - origin)
  claim 0 <= kept * row.margin
}

proof fn goes_shallower(row: Row, roll: Int, range: Int, whole: Int) {
  require roll > 0, row.is_shorter(roll, range), range <= whole

  claim 0 <= row.depth(roll) < row.depth(whole)

  if row.margin <= row.body { halving.takes_fewer(roll - row.body, whole - row.body) }
}

proof fn roll_is_shorter(row: Row, origin: Int, at: Int, roll: Int, to: Int) {
  require 0 <= origin < at, at + roll <= to, roll > row.body - at % row.body
  require roll <= row.margins_before(at) - row.margins_before(origin)

  claim 0 <= row.depth(roll) < row.depth(to - origin)

  goes_shallower(row, roll, to - origin, to - origin)
}
