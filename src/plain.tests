// The plain version that every method is compared with.

// A matrix whose items all differ, so that none can stand in for another.
pub fn numbered(rows: Size, columns: Size) -> List<Int> { List.filled_by(rows * columns, at => at) }

// How many items an array has.
pub fn size_of(sides: [Size]) -> Size {
  var size: Size = 1
  for side in sides { size *= side }
  size
}

// Reads a matrix out column by column, into a new list.
pub fn transposed<T: Plain>(items: [T], rows: Size, columns: Size) -> List<T> {
  var out = List<T>()
  for column in 0..columns {
    for row in 0..rows { out.push(items[row * columns + column]) }
  }

  out
}

expect transposed([1, 2, 3, 4, 5, 6], 2, 3) == [1, 4, 2, 5, 3, 6]

// Counts through the result's indexes, and reads each item from the original into a new list.
pub fn reordered<T: Plain>(items: [T], sides: [Size], order: [Int]) -> List<T> {
  var out = List<T>(), index = List.filled(sides.size, 0)
  for _ in 0..items.size {
    var at = 0
    for axis, side in sides { at = at * side + index[axis] }
    out.push(items[at])
    for axis in order.reversed() {
      index[axis] = (index[axis] + 1) % sides[axis]
      if index[axis] > 0 { break }
    }
  }

  out
}

expect reordered([1, 2, 3, 4, 5, 6], [2, 3], [1, 0]) == [1, 4, 2, 5, 3, 6]
expect reordered(numbered(4, 3), [2, 2, 3], [2, 0, 1]) == [0, 3, 6, 9, 1, 4, 7, 10, 2, 5, 8, 11]

pub fn every_order(axes: Size) -> List<List<Int>> {
  if axes == 0 { return [[]] }
  var orders = List<List<Int>>()
  for shorter in every_order(axes - 1) {
    for at in 0..axes { orders.push(shorter[..at] + [axes - 1] + shorter[at..]) }
  }

  orders
}

expect every_order(3).size == 6 and Set.of(every_order(4)).size == 24
