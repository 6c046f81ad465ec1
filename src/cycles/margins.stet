// Takes a matrix's last few columns out of its rows, and puts them back, with hardly any memory.
//
// Each row is a body and then a margin. Gathering the margins leaves all the bodies in order, and
// then all the margins. Those that have been gathered roll through the slice as one pile, which
// trades places with as many items of the bodies as it has itself, so it stays in order. Any
// margins among those items are gathered first, and join the pile.
//
// Progress is counted in items of the bodies. If the margins are gathered up to `at`, the slice
// holds that many items, then the margins of the rows that they complete, and then the rest as it
// was. A caller can go a little way at a time, and work on the items while they're in the cache.
part proofs/margins

import ../common/grid
import ../common/modular
import ../common/stretches { before_rotation }
import ./halving { halvings }

pub data Row { body: Size, margin: Size } where body > 0

// The size of the margins of the rows that the first `at` items of the bodies complete.
pub spec fn Row.margins_before(self, at: Int) -> Int {
  opaque
  at / @body * @margin
}

// How many items of the bodies come before position `q`, while the margins are in their rows.
pub spec fn Row.bodies_before(self, q: Int) -> Int {
  opaque
  q / (@body + @margin) * @body + min(q % (@body + @margin), @body)
}

pub spec fn Row.is_in_body(self, q: Int) -> Bool {
  opaque
  q % (@body + @margin) < @body
}

// Where the item that belongs at `q` is, if the margins after `origin` are gathered up to `at`.
pub spec fn Row.place(self, origin: Int, at: Int, q: Int) -> Int {
  bodies = @bodies_before(q)
  if @is_in_body(q) {
    if origin <= bodies < at { bodies + @margins_before(origin) } else { q }
  } else {
    if origin < bodies <= at { at + q - bodies } else { q }
  }
}

// A limit on how deep the recursion goes for a range of this size. It's at most 57 if the margin
// is no wider than the body, as every cut's is.
spec fn Row.depth(self, range: Int) -> Int {
  if @margin <= @body { halvings(range - @body) } else { range }
}

spec fn Row.is_shorter(self, roll: Int, range: Int) -> Bool {
  roll < range and (@margin > @body or (range > @body and 2 * roll <= range + @body))
}

// `later` has the margins after `origin` gathered up to `to`, where `earlier` has them up to
// `from`.
pub spec fn Row.is_gathered<T: Exact>(
  self,
  later: [T],
  earlier: [T],
  origin: Int,
  from: Int,
  to: Int,
) -> Bool {
  later.size == earlier.size and every q in 0..later.size {
    (now, was) = (@place(origin, to, q), @place(origin, from, q))
    0 <= now < later.size and 0 <= was < later.size and identical(later[now], earlier[was])
  }
}

// The size of the margins of the rows that end after `from`, and no later than `to`.
fn Row.pile_size(self, from: Size, to: Size) -> Size {
  claim result == @margins_before(to) - @margins_before(from)

  (to / @body - from / @body) * @margin
}

// Where the item at `at` is, once the margins that lie before `origin` are in their rows.
fn Row.position(self, origin: Size, at: Size) -> Size { at + @pile_size(0, origin) }

// A small pile can go around through the buffer, so it can pass any number of items at once.
fn Row.is_small(self, pile: Size, buffer: Size) -> Bool { pile <= min(buffer, @body / 2) }

// Given margins that are gathered up to `from`, gathers them up to `to`.
pub fn gather<T: Plain>(edit items: [T], row: Row, from: Size, to: Size, edit buffer: [T]) {
  require from <= to, to + to / row.body * row.margin <= items.size
  claim row.is_gathered(items, old items, 0, from, to)
  claim never panics except ["deep recursion"]
  claim terminates

  if row.margin > 0 { gather_after(edit items, row, 0, from, to, edit buffer) }
}

// Undoes `gather` with the same arguments.
pub fn spread<T: Plain>(edit items: [T], row: Row, from: Size, to: Size, edit buffer: [T]) {
  require from <= to, to + to / row.body * row.margin <= items.size
  claim row.is_gathered(old items, items, 0, from, to)
  claim never panics except ["deep recursion"]
  claim terminates

  if row.margin > 0 { spread_after(edit items, row, 0, from, to, edit buffer) }
}

// Only the margins after `origin` make up the pile.
fn gather_after<T: Plain>(
  edit items: [T],
  row: Row,
  origin: Size,
  from: Size,
  to: Size,
  edit buffer: [T],
) {
  require origin <= from <= to, to + to / row.body * row.margin <= items.size
  decreases row.depth(to - origin)
  claim row.is_gathered(items, old items, origin, from, to)
  claim never panics except ["deep recursion"]
  claim terminates

  proof stays_inside(row, origin, from, to, items.size)
  var at: Size = from
  while at < to {
    invariant from <= at <= to, row.is_gathered(items, old items, origin, from, at)
    decreases to - at

    proof {
      margins_grow(row, 0, origin)
      margins_grow(row, origin, at)
      margins_grow(row, at, to)
    }

    spec started = items
    pile = row.pile_size(origin, at)
    in_row = row.body - at % row.body
    stride = if row.is_small(pile, buffer.size) { in_row } else { pile * max(in_row / pile, 1) }
    roll = min(stride, to - at)
    prove roll > 0, roll <= in_row or (at > origin and roll <= pile)
    proof {
      margins_grow(row, at, at + roll)
      margins_grow(row, at + roll, to)
    }

    if roll > in_row {
      proof roll_is_shorter(row, origin, at, roll, to)

      // allow(deep-input): `Row.depth` is the limit.
      gather_after(edit items, row, at, at, at + roll, edit buffer)
    } else {
      proof within_a_row(row, items, at, at + roll)
    }

    spec joined = items
    stretches.rotate(edit items, row.position(origin, at), pile, roll, :forward, edit buffer)
    proof rolled(row, items, joined, started, origin, at, at + roll)
    proof in_two_legs(row, items, started, old items, origin, from, at, at + roll)
    at += roll
  }
}

fn spread_after<T: Plain>(
  edit items: [T],
  row: Row,
  origin: Size,
  from: Size,
  to: Size,
  edit buffer: [T],
) {
  require origin <= from <= to, to + to / row.body * row.margin <= items.size
  decreases row.depth(to - origin)
  claim row.is_gathered(old items, items, origin, from, to)
  claim never panics except ["deep recursion"]
  claim terminates

  proof stays_inside(row, origin, to, to, items.size)
  var end: Size = to
  while end > from {
    invariant from <= end <= to, row.is_gathered(old items, items, origin, end, to)
    decreases end

    proof margins_grow(row, end, to)
    spec started = items
    in_row = (end - 1) % row.body + 1
    roll = min(stride_back(row, origin, end, in_row, buffer.size), end - from)
    at = end - roll
    proof {
      margins_grow(row, 0, origin)
      margins_grow(row, origin, at)
      margins_grow(row, at, end)
    }

    pile = row.pile_size(origin, at)
    stretches.rotate(edit items, row.position(origin, at), roll, pile, :backward, edit buffer)
    spec joined = items
    if roll > in_row {
      proof goes_shallower(row, roll, end - origin, to - origin)

      // allow(deep-input): `Row.depth` is the limit.
      spread_after(edit items, row, at, at, end, edit buffer)
    } else {
      proof within_a_row(row, items, at, end)
    }

    proof rolled(row, started, joined, items, origin, at, end)
    proof in_two_legs(row, old items, started, items, origin, at, end, to)
    end = at
  }
}

// How far the pile should roll back from `end`. That's best if it's a multiple of what's left of
// the pile, which drops a margin for each row that it passes.
fn stride_back(row: Row, origin: Size, end: Size, in_row: Size, buffer: Size) -> Int {
  require origin < end, in_row > 0, end + end / row.body * row.margin <= 1 << 56
  claim result > 0
  claim result <= max(in_row, (end - 1) % row.body + 1) or row.is_shorter(result, end - origin)
  claim never panics

  pile = row.pile_size(origin, end - 1)
  if row.is_small(pile, buffer) { return in_row }
  if pile <= in_row { return in_row / pile * pile }

  rows_before = origin / row.body
  rows_kept = row.position(origin, end) / (row.body + row.margin) - rows_before
  proof rows_kept_fit(row, origin, end, rows_kept)
  max(rows_kept * row.margin, in_row)
}
