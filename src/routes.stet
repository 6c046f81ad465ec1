// Chooses the batches of transposes that reorder an array's axes.
//
// List the axes in the order they're stored. A batch makes two neighboring groups of them trade
// places. Those are its rows and its columns, the axes before them count its matrices, and the axes
// after them make its runs.
//
// Axes that are neighbors, both before and after, are never parted. So they count as one.
import ./few { Few }
import ./steps { Batch }

// Shorter runs waste much of each cache line, so two batches with runs of 1 are faster.
const min_run = 64

type Axes = Few<Int>

pub type Route = Few<Batch>

// The request has to have been checked, and no side may be 0.
pub fn choose(sides: [Size], order: [Int]) -> Route {
  var from = Axes(0), to = Axes(0)
  for axis, side in sides {
    if side > 1 { from.push(axis) }
  }

  for axis in order {
    if sides[axis] > 1 { to.push(axis) }
  }

  front_first(sides, from, to.items())
}

// Each batch brings the first axis that's out of place to where it belongs.
fn front_first(sides: [Size], from: Axes, to: [Int]) -> Route {
  var route = Route(Batch { matrices: 0, rows: 0, columns: 0, run: 0 }), now = copy from
  for start, axis in to {
    middle = now.items().find(axis) else panic("both orders have the same axes")
    if middle == start { continue }
    end = middle + now.items()[middle..].common_prefix(to[start..]).size
    leaves_runs = volume(sides, now.items()[end..]) >= min_run
    route.push(trade(sides, edit now, start, middle, if leaves_runs { end } else { now.size }))
  }

  route
}

// Makes the axes in `start..middle` trade places with those in `middle..end`, and returns the batch
// that does so to the items.
fn trade(sides: [Size], edit axes: Axes, start: Size, middle: Size, end: Size) -> Batch {
  batch = Batch {
    matrices: volume(sides, axes.items()[..start]),
    rows: volume(sides, axes.items()[start..middle]),
    columns: volume(sides, axes.items()[middle..end]),
    run: volume(sides, axes.items()[end..]),
  }

  axes.trade(start, middle, end)
  batch
}

fn volume(sides: [Size], axes: [Int]) -> Size {
  var product: Size = 1
  for axis in axes { product *= sides[axis] }
  product
}
