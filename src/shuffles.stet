// Transposes a rectangle by shuffling within its rows, then its columns, then its rows again.
//
// The idea is from Catanzaro, Keller and Garland, "A Decomposition for In-place Matrix
// Transposition" (2014). Read the slice as the same wide grid throughout. An item from row r and
// column c has to reach position `c * rows + r`, which is some other row and column of that grid.
// 1. Each row is shuffled so that every item is in its final column. If the sides have a common
//    factor, several items are bound for the same column, so those of group k go k further.
// 2. Each column is shuffled so that every item is in its final row. That's a reflection, and a
//    reordering that's the same for all columns, which step 1 does as it writes its rows.
// 3. The rows of group k are shifted back by k, each one into the end of the one above.
import ./column_shuffle
import ./modular
import ./orders { Order }
import ./permutation { Direction }
import ./row_shuffle { Shuffle }
import ./stretches

// A plan takes up to this much scratch if it's offered, though only the longer side is needed.
const small_scratch = 4096

// More scratch than this makes the shuffles no faster.
pub fn useful_scratch(rows: Size, columns: Size) -> Size {
  longer = max(rows, columns)
  if longer >= small_scratch { return longer }
  max(longer, min(rows * columns, small_scratch))
}

pub fn transpose<T: Plain>(edit items: [T], rows: Size, columns: Size, edit scratch: [T]) {
  proved require scratch.size >= max(rows, columns)
  require items.size == rows * columns, rows > 0, columns > 0

  // A tall matrix is the transpose of a wide one, so it takes that one's steps backward. Either
  // way, the long side lies along the rows, where it's read in order.
  short = min(rows, columns)
  long = max(rows, columns)
  edit saved = scratch[..long]
  places = row_places(short, long)
  if rows <= columns {
    shuffle_rows(edit items, short, places, :apply, edit saved)
    column_shuffle.reflect(edit items, short, long, places)
    shift_groups(edit items, short, :apply, edit saved)
  } else {
    shift_groups(edit items, short, :undo, edit saved)
    column_shuffle.reflect(edit items, short, long, places)
    shuffle_rows(edit items, short, places, :undo, edit saved)
  }
}

// The reflection takes each row r to be stored as row `places.at(r + rows - 1)`. If step 1 puts it
// there, every item ends in its final row.
fn row_places(rows: Size, columns: Size) -> Order {
  groups = rows.gcd(columns)
  height = rows / groups
  Order(groups, height, 0, height - modular.inverse(columns / groups, height), height)
}

// Which row is written over each row. The first formula is the inverse of the second.
data Moves { rows: Size, columns: Size, height: Size, places: Order, direction: Direction }

fn Moves.source(self, row: Size) -> Size {
  match @direction {
    :apply => (1 + row / @height - row * @columns).floor_mod(@rows)
    :undo => @places.at(row + @rows - 1)
  }
}

// Step 1. Rows move along cycles, so that each is written over the one that was just read.
fn shuffle_rows<T: Plain>(
  edit items: [T],
  rows: Size,
  places: Order,
  direction: Direction,
  edit saved: [T],
) {
  columns = saved.size
  moves = Moves { rows, columns, height: rows / rows.gcd(columns), places, direction }
  shuffle = Shuffle(rows, columns)
  var marks = [u64(0); permutation.mark_words]
  permutation.each_link(rows, row => moves.source(row), edit marks, (leader, at, next) => {
    r = if direction is :apply { next } else { at }
    if at == leader { stretches.copy_all(items.chunk(at, columns), edit saved) }
    if next == leader {
      return shuffle.copy_row(r, direction, saved, edit items.chunk(at, columns), 0)
    }

    ahead = (moves.source(next) - next) * columns
    items.edit_split(max(at, next) * columns, (edit before, edit after) => {
      edit earlier = before.chunk(min(at, next), columns)
      edit later = after[..columns]
      if next < at {
        shuffle.copy_row(r, direction, earlier, edit later, ahead)
      } else {
        shuffle.copy_row(r, direction, later, edit earlier, ahead)
      }
    })
  })
}

// Step 3.
fn shift_groups<T: Plain>(edit items: [T], rows: Size, direction: Direction, edit saved: [T]) {
  groups = rows.gcd(saved.size)
  size = items.size / groups
  match direction {
    :apply => for k in 1..groups {
      stretches.rotate(edit items, k * size, k, size - k, :forward, edit saved)
    }
    :undo => for k in reverse 1..groups {
      stretches.rotate(edit items, k * size, size - k, k, :backward, edit saved)
    }
  }
}
