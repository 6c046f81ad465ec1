// Shuffles the items of one row of a wide matrix, as it's copied to another.
//
// The columns make `gcd(rows, columns)` groups. In row r, the item in column c goes to column
// `(c * rows + r + group) % columns`.
import cpu/simd512
import ./fetch
import ./modular
import ./orders { Batches, Order, batch_size }
import ./permutation { Direction }

pub type Shuffle { rows: Size, direction: Direction, sources: Batches }

pub fn Shuffle.new(rows: Size, columns: Size, direction: Direction) -> Shuffle {
  require 0 < rows <= columns

  groups = rows.gcd(columns)
  width = columns / groups
  order = match direction {
    :apply => Order(groups, width, 0, modular.inverse(rows / groups, width), width)
    :undo => Order(width, 0, rows, 1, columns)
  }

  Shuffle { rows, direction, sources: Batches(order, columns) }
}

// Meanwhile it fetches the row that starts `ahead` items after `from`.
pub fn Shuffle.copy_row<T: Plain>(self, r: Size, from: [T], edit to: [T], ahead: Int) {
  require from.size == to.size, r < @rows

  match @direction {
    :apply => gather(@sources, from.size - r, 0, from, edit to, ahead)
    :undo => gather(@sources, 0, r, from, edit to, ahead)
  }
}

simd fn gather<T: Plain>(
  sources: Batches,
  position: Size,
  offset: Size,
  from: [T],
  edit to: [T],
  ahead: Int,
) {
  simd512.enable()
  var indexes = [0; batch_size]
  whole = to.size / batch_size * batch_size
  for at in 0..whole by batch_size {
    sources.fill(position + at, offset, edit indexes)
    edit batch = to[at..][..batch_size]
    for part in 0..batch_size by fetch.chunk {
      fetch.sweep(from, ahead + at + part)
      for k in part..part + fetch.chunk { batch[k] = from[indexes[k]] }
    }
  }

  sources.fill(position + whole, offset, edit indexes)
  for k, edit item in to[whole..] { item = from[indexes[k]] }
}
