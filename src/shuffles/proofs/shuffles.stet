// Why the three phases of the shuffles put each item in its place.
part of shuffles

proof fn negated(factor: Int, inverse: Int, modulus: Int) {
  require 0 <= inverse < modulus, modular.is_multiple(factor * inverse - 1, modulus)

  claim modular.is_multiple(-factor * ((modulus - inverse) % modulus) - 1, modulus)
}

proof fn places_invert(shape: Shape, at: Int) {
  require 0 <= at < shape.rows

  claim 0 <= shape.place_of(at) < shape.rows, shape.row_at(shape.place_of(at)) == at
  claim 0 <= shape.row_at(at) < shape.rows, shape.place_of(shape.row_at(at)) == at

  Shape { rows, groups, height, width, .. } = shape
  sequences.gathered_from(shape.places, groups, height, -width, at + rows - 1)
  row_is(shape, shape.place_of(at))
  prove (at + rows - 1) % rows == if at == 0 { rows - 1 } else { at - 1 }

  position = shape.row_at(at) + rows - 1
  sequences.gathers(shape.places, groups, height, -width, at, position)
}

proof fn row_is(shape: Shape, place: Int) {
  spec before = sequences.scattered(place, shape.groups, shape.height, -shape.width)

  claim 0 <= before < shape.rows
  claim shape.row_at(place) == if before == shape.rows - 1 { 0 } else { before + 1 }

  number = place / shape.height - place * shape.columns
  if before == shape.rows - 1 {} else {
    modular.remainder_is(1 + number, number.floor_div(shape.rows), shape.rows, before + 1)
  }
}

proof fn places_differ(shape: Shape) {
  claim every r in 0..shape.rows {
    every s in 0..shape.rows { r == s or shape.place_of(r) != shape.place_of(s) }
  } by {
    places_invert(shape, r)
    places_invert(shape, s)
  }
}

spec fn Shape.row<T: Exact>(self, items: [T], r: Int) -> [T] {
  start = r * @columns
  if 0 <= start <= items.size - @columns { items[start..start + @columns] } else { [] }
}

proof fn row_fits(shape: Shape, r: Int) {
  require 0 <= r < shape.rows

  claim 0 <= r * shape.columns <= shape.rows * shape.columns - shape.columns
}

proof fn rows_in_order(shape: Shape, r: Int, later: Int) {
  require r < later

  claim r * shape.columns + shape.columns <= later * shape.columns
}

proof fn others_stay<T: Exact>(shape: Shape, after: [T], before: [T], at: Int) {
  require after.size == before.size
  require every p in 0..after.size {
    0 <= p - at * shape.columns < shape.columns or identical(after[p], before[p])
  }

  claim every r in 0..shape.rows {
    r == at or identical(shape.row(after, r), shape.row(before, r))
  }
}

// The column where phase 1 puts the item of row r and column c.
spec fn Shape.column_for(self, r: Int, c: Int) -> Int { (c * @rows + r + c / @width) % @columns }

spec fn Shape.is_copied<T: Exact>(self, to: [T], from: [T], r: Int, direction: Direction) -> Bool {
  opaque
  every c in 0..@columns { copies.is_linked(to, from, direction, c, @column_for(r, c)) }
}

proof fn row_copied<T: Exact>(
  shape: Shape,
  shuffle: Shuffle,
  to: [T],
  from: [T],
  r: Int,
  direction: Direction,
) {
  require shuffle.is_for(shape.rows, shape.columns), shuffle.is_copied(to, from, r, direction)

  claim shape.is_copied(to, from, r, direction)

  prove shape.columns / shape.groups == shape.width
}

// Row `at` holds what it should after phase 1.
spec fn Moves.has_written<T: Exact>(self, items: [T], before: [T], at: Int) -> Bool {
  source = Permutation.source(self, at)
  r = if @direction is :apply { source } else { at }
  @shape.is_copied(@shape.row(items, at), @shape.row(before, source), r, @direction)
}

// The visited rows are written, the others are as they were, and an open cycle's leader is saved.
spec fn Moves.has_reached<T: Exact>(self, items: [T], before: [T], saved: [T], walk: Walk) -> Bool {
  (every at in 0..@shape.rows {
    if walk.has_visited(at) {
      @has_written(items, before, at)
    } else {
      identical(@shape.row(items, at), @shape.row(before, at))
    }
  })
    and if walk.open_ends() is some((leader, _)) {
      identical(saved, @shape.row(before, leader))
    } else {
      true
    }
}

spec fn Shape.is_shuffled<T: Exact>(self, later: [T], earlier: [T]) -> Bool {
  every r in 0..@rows {
    every c in 0..@columns {
      moved(later, cell(@place_of(r), @column_for(r, c), @columns), earlier, cell(r, c, @columns))
    }
  }
}

proof fn all_moved<T: Exact>(items: [T], before: [T], moves: Moves) {
  spec shape = moves.shape
  spec later = if moves.direction is :apply { items } else { before }
  spec earlier = if moves.direction is :apply { before } else { items }

  require items.size == shape.rows * shape.columns, before.size == items.size
  require every at in 0..shape.rows { moves.has_written(items, before, at) }

  claim every r in 0..shape.rows {
    every c in 0..shape.columns {
      moved(
        later,
        cell(shape.place_of(r), shape.column_for(r, c), shape.columns),
        earlier,
        cell(r, c, shape.columns),
      )
    }
  } by {
    (place, x) = (shape.place_of(r), shape.column_for(r, c))
    places_invert(shape, r)
    grid.cell_is(r, c, shape.columns)
    prove moves.has_written(items, before, if moves.direction is :apply { place } else { r })
  }
}

// Where the item at `p` was before its group was shifted.
spec fn Shape.before_shift(self, p: Int, direction: Direction) -> Int {
  size = @height * @columns
  k = row_of(p, size)
  left = if direction is :apply { k } else { size - k }
  before_rotation(p, k * size, left, size - left)
}

// The groups from `first` to `end` are shifted, and the others are as they were.
spec fn Shape.has_shifted<T: Exact>(
  self,
  after: [T],
  before: [T],
  direction: Direction,
  first: Int,
  end: Int,
) -> Bool {
  after.size == before.size and every p in 0..after.size {
    k = row_of(p, @height * @columns)
    moved(after, p, before, if max(first, 1) <= k < end { @before_shift(p, direction) } else { p })
  }
}

proof fn group_shifted<T: Exact>(
  after: [T],
  earlier: [T],
  before: [T],
  shape: Shape,
  direction: Direction,
  k: Int,
) {
  spec size = shape.height * shape.columns
  spec left = if direction is :apply { k } else { size - k }
  spec first = if direction is :apply { 0 } else { k }
  spec end = if direction is :apply { k + 1 } else { shape.groups }

  require 0 < k < shape.groups, after.size == earlier.size, after.size == shape.rows * shape.columns
  require match direction {
    :apply => shape.has_shifted(earlier, before, direction, 0, k)
    :undo => shape.has_shifted(earlier, before, direction, k + 1, shape.groups)
  }

  require every p in 0..after.size {
    moved(after, p, earlier, before_rotation(p, k * size, left, size - left))
  }

  claim shape.has_shifted(after, before, direction, first, end)

  prove every p in 0..after.size { (row_of(p, size) == k) == (k * size <= p < k * size + size) }

  prove every p in 0..after.size {
    if row_of(p, size) == k {
      moved(after, p, before, shape.before_shift(p, direction))
    } else {
      identical(after[p], earlier[p])
    }
  } by {
    q = before_rotation(p, k * size, left, size - left)
    prove moved(after, p, earlier, q)
  }
}

// Before phase 3, an item is k further on than it ends, within its group k.
proof fn item_shifted<T: Exact>(
  later: [T],
  earlier: [T],
  shape: Shape,
  direction: Direction,
  k: Int,
  i: Int,
) {
  spec size = shape.height * shape.columns
  spec j = if i + k < size { i + k } else { i + k - size }

  require 0 <= k < shape.groups, 0 <= i < size, later.size == shape.rows * shape.columns
  require match direction {
    :apply => shape.has_shifted(later, earlier, direction, 0, shape.groups)
    :undo => shape.has_shifted(earlier, later, direction, 0, shape.groups)
  }

  claim 0 <= j < size, moved(later, k * size + i, earlier, k * size + j)

  grid.cell_is(k, i, size)
  grid.cell_is(k, j, size)
}

// That position is in the column where phase 1 put the item, and in the row that it's reflected to.
proof fn item_meets(shape: Shape, r: Int, c: Int, laps: Int, q: Int) {
  spec size = shape.height * shape.columns
  spec k = c / shape.width
  spec x = shape.column_for(r, c)
  spec place = q / shape.columns

  require 0 <= r < shape.rows, 0 <= c < shape.columns, 0 <= k < shape.groups
  require q == c * shape.rows + r + k - laps * size, k * size <= q < k * size + size

  claim 0 <= place < shape.rows, 0 <= x < shape.columns, q == cell(place, x, shape.columns)
  claim column_shuffle.partner(shape.row_at(place), x, shape.rows) == r
  claim column_shuffle.partner(r, x, shape.rows) == shape.row_at(place)

  Shape { rows, columns, height, width, .. } = shape
  modular.remainder_is(c * rows + r + k, place + laps * height, columns, q % columns)
  modular.remainder_is(place, k, height, (q - k * size) / columns)

  s = shape.row_at(place)
  times = c - laps * width + (1 + k - place * columns).floor_div(rows)
  modular.remainder_is(x + 1 - s, times, rows, r)
}

proof fn phases_join<T: Exact>(
  answer: [T],
  reflected: [T],
  shuffled: [T],
  original: [T],
  shape: Shape,
  direction: Direction,
) {
  spec rows = shape.rows
  spec columns = shape.columns

  require answer.size == rows * columns,
    original.size == answer.size,
    shape.is_shuffled(shuffled, original)
  require match direction {
    :apply => column_shuffle.is_reflected(reflected, shuffled, rows, columns, shape.places)
      and shape.has_shifted(answer, reflected, direction, 0, shape.groups)
    :undo => column_shuffle.is_reflected(shuffled, reflected, rows, columns, shape.places)
      and shape.has_shifted(reflected, answer, direction, 0, shape.groups)
  }

  claim is_transposed(answer, original, rows, columns)

  size = shape.height * columns
  prove every p in 0..answer.size { moved(answer, p, original, origin_of(p, rows, columns)) } by {
    (r, c) = (column_of(p, rows), row_of(p, rows))
    grid.position_in(p, columns, rows)
    k = c / shape.width
    i = c % shape.width * rows + r
    prove c * rows == (k * shape.width + c % shape.width) * rows,
      k * size == k * (shape.width * rows)
    item_shifted(answer, reflected, shape, direction, k, i)

    laps = if i + k < size { 0 } else { 1 }
    q = p + k - laps * size
    prove moved(answer, p, reflected, q)
    item_meets(shape, r, c, laps, q)
    places_invert(shape, q / columns)
  }
}
