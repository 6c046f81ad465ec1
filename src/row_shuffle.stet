// Shuffles the items within each row of a wide matrix, so that each is in its final column.
import ./permutation { Direction }

// Two cache lines of 8-byte items.
const steps_per_turn = 16

// In row r, moves the item in column c to column `((r + c / period) % rows + c * rows) % columns`,
// or undoes that. The period is `columns / gcd(rows, columns)`.
pub fn shuffle<T: Plain>(
  edit items: [T],
  rows: Size,
  columns: Size,
  direction: Direction,
  edit scratch: [T],
) {
  require items.size == rows * columns, 0 < rows <= columns, scratch.size >= columns

  edit saved = scratch[..columns]
  groups = rows.gcd(columns)
  for r in 0..rows {
    edit rest = items[r * columns..]
    saved.copy_from(rest[..columns])

    // Each call is inlined, so its inner loop doesn't test the direction. The moves hardly wait
    // for memory, which leaves it free to fetch the next row.
    match direction {
      :apply => each_move(r, rows, columns, groups, (from, to) => {
        rest.prefetch(columns + from)
        rest[to] = saved[from]
      })
      :undo => each_move(r, rows, columns, groups, (from, to) => {
        rest.prefetch(columns + from)
        rest[from] = saved[to]
      })
    }
  }
}

// Within a group of `period` columns, each item lands `rows` further on than the one before, so
// the destinations go around the row in laps. There are `rows` laps in all.
inline fn each_move(r: Size, rows: Size, columns: Size, groups: Size, move: fn(Int, Int)) {
  if columns / rows < steps_per_turn {
    each_move_in_order(r, rows, columns, groups, move)
  } else {
    each_move_in_turns(r, rows, columns, groups, move)
  }
}

inline fn each_move_in_order(r: Size, rows: Size, columns: Size, groups: Size, move: fn(Int, Int)) {
  period = columns / groups
  for group in 0..groups {
    var to = wrapped(r + group, rows)
    for from in group * period..(group + 1) * period {
      move(from, to)
      to = wrapped(to + rows, columns)
    }
  }
}

// A long row doesn't fit in the cache, and each lap would fetch it again. So the laps take turns,
// a few steps each, and fill one stretch of the row before they move on.
inline fn each_move_in_turns(r: Size, rows: Size, columns: Size, groups: Size, move: fn(Int, Int)) {
  laps_per_group = rows / groups
  min_steps = columns / rows
  overhang = columns % rows
  for taken in 0..=min_steps by steps_per_turn {
    var lap_from = 0
    for group in 0..groups {
      var lap_to = wrapped(r + group, rows)
      for _ in 0..laps_per_group {
        steps = min_steps + Int(lap_to < overhang)
        var to = lap_to + taken * rows
        for from in lap_from + taken..lap_from + min(steps, taken + steps_per_turn) {
          move(from, to)
          to += rows
        }

        lap_from += steps
        lap_to += steps * rows - columns
      }
    }
  }
}

// The remainder of a number that's less than twice the limit.
inline fn wrapped(number: Int, limit: Size) -> Int {
  if number >= limit { number - limit } else { number }
}
