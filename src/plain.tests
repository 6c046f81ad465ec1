// The plain version that every method is compared with.

// A matrix whose items all differ, so that none can stand in for another.
pub fn numbered(rows: Size, columns: Size) -> List<Int> { List.filled_by(rows * columns, at => at) }

// Reads a matrix out column by column, into a new list.
pub fn transposed<T: Plain>(items: [T], rows: Size, columns: Size) -> List<T> {
  var out = List<T>()
  for column in 0..columns {
    for row in 0..rows { out.push(items[row * columns + column]) }
  }

  out
}

expect transposed([1, 2, 3, 4, 5, 6], 2, 3) == [1, 4, 2, 5, 3, 6]
