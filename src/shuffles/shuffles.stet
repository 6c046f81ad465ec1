// Transposes a rectangle by shuffling within its rows, then its columns, then its rows again.
//
// The idea is from Catanzaro, Keller and Garland, "A Decomposition for In-place Matrix
// Transposition" (2014). Read the slice as the same wide grid throughout. An item from row r and
// column c has to reach position `c * rows + r`, which is some other row and column of that grid.
// 1. Each row is shuffled so that every item is in its final column. If the sides have a common
//    factor, several items are bound for the same column, so those of group k go k further.
// 2. Each column is shuffled so that every item is in its final row. That's a reflection, and a
//    move of rows that's the same in every column, which phase 1 does as it writes its rows.
// 3. The rows of group k are shifted back by k, each one into the end of the one above.

part proofs/shuffles

import ../common/grid { cell, column_of, is_transposed, moved, origin_of, row_of }
import ../common/modular { quotient_of }
import ../common/permutation { Direction, Link, Permutation, Walk }
import ../common/stretches { before_rotation }
import ./column_shuffle
import ./copies
import ./row_shuffle { Shuffle }
import ./sequences { Sequence }

pub fn transpose<T: Plain>(edit items: [T], rows: Size, columns: Size, edit scratch: [T]) {
  proved require scratch.size >= max(rows, columns)
  require items.size == rows * columns, rows > 0, columns > 0
  claim is_transposed(items, old items, rows, columns)
  claim never panics
  claim terminates

  // A tall matrix is the transpose of a wide one, so it takes that one's phases backward. Either
  // way, the long side lies along the rows, where it's read in order.
  short = min(rows, columns)
  long = max(rows, columns)
  edit saved = scratch[..long]
  shape = Shape(short, long)
  proof places_differ(shape)
  if rows <= columns {
    shuffle_rows(edit items, shape, :apply, edit saved)
    spec shuffled = items
    column_shuffle.reflect(edit items, short, long, shape.places)
    spec reflected = items
    shift_groups(edit items, shape, :apply, edit saved)
    proof phases_join(items, reflected, shuffled, old items, shape, :apply)
  } else {
    shift_groups(edit items, shape, :undo, edit saved)
    spec reflected = items
    column_shuffle.reflect(edit items, short, long, shape.places)
    spec shuffled = items
    shuffle_rows(edit items, shape, :undo, edit saved)
    proof {
      phases_join(old items, reflected, shuffled, items, shape, :undo)
      grid.undoes(old items, items, short, long)
    }
  }
}

// A wide matrix, whose rows make `groups` groups of `height`, and its columns as many of `width`.
//
// The reflection takes each row to be stored where `place_of` says. If phase 1 puts it there,
// every item ends in its final row.
type Shape { rows: Size, columns: Size, groups: Size, height: Size, width: Size, places: Sequence }
  where 0 < rows <= columns,
    rows * columns <= Size.max_items() and groups > 0,
    height > 0,
    width > 0,
    rows == groups * height,
    columns == groups * width
  claim @groups == @rows.gcd(@columns)
  claim @places.inverts(@groups, @height, -@width), @places.limit() == @rows

fn Shape.new(rows: Size, columns: Size) -> Shape {
  require 0 < rows <= columns, rows * columns <= Size.max_items()
  claim result.rows == rows, result.columns == columns
  claim never panics

  groups = rows.gcd(columns)
  (height, width) = (rows / groups, columns / groups)
  proof modular.reduced(rows, columns)
  inverse = modular.inverse(width, height)
  proof negated(width, inverse, height)
  places = Sequence(groups, height, 0, height - inverse, height)
  Shape { rows, columns, groups, height, width, places }
}

spec fn Shape.place_of(self, row: Int) -> Int { column_shuffle.place_of(row, @places, @rows) }

// The inverse of `place_of`.
spec fn Shape.row_at(self, place: Int) -> Int {
  opaque
  (1 + place / @height - place * @columns).floor_mod(@rows)
}

// Which row is written over each row.
data Moves { shape: Shape, direction: Direction }

Moves is Permutation {
  fn count(self) -> Size { @shape.rows }

  spec fn source(self, at: Int) -> Int {
    if @direction is :apply { @shape.row_at(at) } else { @shape.place_of(at) }
  }

  spec fn target(self, at: Int) -> Int {
    if @direction is :apply { @shape.place_of(at) } else { @shape.row_at(at) }
  }

  fn next(self, at: Size) -> Size {
    Shape { rows, columns, height, .. } = @shape
    proof places_invert(@shape, at)

    match @direction {
      :apply => (1 + at / height - at * columns).floor_mod(rows)
      :undo => column_shuffle.find_place(at, @shape.places, rows)
    }
  }
}

// Phase 1. Rows move along cycles, so that each is written over the one that was just read.
fn shuffle_rows<T: Plain>(edit items: [T], shape: Shape, direction: Direction, edit saved: [T]) {
  require items.size == shape.rows * shape.columns, saved.size == shape.columns
  claim match direction {
    :apply => shape.is_shuffled(items, old items)
    :undo => shape.is_shuffled(old items, items)
  }

  claim never panics
  claim terminates

  columns = shape.columns
  moves = Moves { shape, direction }
  shuffle = Shuffle(shape.rows, columns)
  var marks = [u64(0); permutation.mark_words], walk = Walk(moves, edit marks)
  loop {
    invariant walk.is_valid(moves, marks), moves.has_reached(items, old items, saved, walk)
    decreases walk.left

    spec earlier = items
    some(link) = walk.next(moves, edit marks) else {
      proof all_moved(items, old items, moves)
      return
    }

    Link { leader, at, next } = link
    r = if direction is :apply { next } else { at }
    proof {
      row_fits(shape, at)
      row_fits(shape, next)
    }

    if at == leader { stretches.copy_all(items.chunk(at, columns), edit saved) }
    if next == leader {
      shuffle.copy_row(r, direction, saved, edit items.chunk(at, columns), 0)
      proof row_copied(shape, shuffle, shape.row(items, at), saved, r, direction)
    } else {
      following = moves.next(next)
      proof rows_in_order(shape, min(at, next), max(at, next))

      ahead = (following - next) * columns
      items.edit_split(max(at, next) * columns, (edit before, edit after) => {
        edit first = before.chunk(min(at, next), columns)
        edit second = after[..columns]
        if next < at {
          shuffle.copy_row(r, direction, first, edit second, ahead)
        } else {
          shuffle.copy_row(r, direction, second, edit first, ahead)
        }
      })

      proof row_copied(shape, shuffle, shape.row(items, at), shape.row(earlier, next), r, direction)
    }

    proof others_stay(shape, items, earlier, at)
  }
}

// Phase 3.
fn shift_groups<T: Plain>(edit items: [T], shape: Shape, direction: Direction, edit saved: [T]) {
  require items.size == shape.rows * shape.columns
  claim shape.has_shifted(items, old items, direction, 0, shape.groups)
  claim never panics
  claim terminates

  size = shape.height * shape.columns
  match direction {
    :apply => for k in 1..shape.groups {
      // The groups before k are shifted, and the rest are as they were.
      invariant shape.has_shifted(items, old items, direction, 0, k)

      spec earlier = items
      stretches.rotate(edit items, k * size, k, size - k, :forward, edit saved)
      proof group_shifted(items, earlier, old items, shape, direction, k)
    }
    :undo => for k in reverse 1..shape.groups {
      // Here it's those from k on.
      invariant shape.has_shifted(items, old items, direction, k, shape.groups)

      spec earlier = items
      stretches.rotate(edit items, k * size, size - k, k, :backward, edit saved)
      proof group_shifted(items, earlier, old items, shape, direction, k)
    }
  }
}
