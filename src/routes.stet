// Chooses the batches of transposes that reorder an array's axes.
//
// List the axes in the order they're stored. A batch makes two neighboring groups of them trade
// places. Those are its rows and its columns, the axes before them count its matrices, and the axes
// after them make its runs.
//
// Axes that are neighbors, both before and after, are never parted. So they count as one.
import ./few { Few }
import ./steps { Batch }

// Shorter runs waste much of each cache line, so two batches with runs of 1 are faster.
const min_run = 64

type Axes = Few<Int>

pub type Route = Few<Batch>

// The request has to have been checked, and no side may be 0.
pub fn choose(sides: [Size], order: [Int]) -> Route {
  var from = Axes(0), to = Axes(0)
  for axis, side in sides {
    if side > 1 { from.push(axis) }
  }

  for axis in order {
    if sides[axis] > 1 { to.push(axis) }
  }

  there = one_way(sides, from, to.items())
  if there.size <= 1 { return there }

  // The matrices shrink as a route goes on, and tiny ones are slow. The way back, taken in reverse,
  // may avoid them.
  quicker(there, undone(one_way(sides, to, from.items())))
}

// Batches with long runs are the fastest, so it may pay to begin with the axes that end up last.
fn one_way(sides: [Size], from: Axes, to: [Int]) -> Route {
  direct = front_first(sides, no_batches(), from, to)
  if direct.size <= 1 { return direct }

  start = from.items().common_prefix(to).size
  middle = place_of(to[to.size - 1], from) + 1
  tail = from.items()[..middle].common_suffix(to)
  if middle == from.size or volume(sides, tail) < min_run { return direct }

  var opening = no_batches(), now = copy from
  opening.push(trade(sides, edit now, start, middle, now.size))
  quicker(direct, front_first(sides, opening, now, to))
}

// Adds to a route. Each batch brings the first axis that's out of place to where it belongs.
fn front_first(sides: [Size], opening: Route, from: Axes, to: [Int]) -> Route {
  var route = opening, now = copy from
  for start, axis in to {
    middle = place_of(axis, now)
    if middle == start { continue }
    end = middle + now.items()[middle..].common_prefix(to[start..]).size
    leaves_runs = volume(sides, now.items()[end..]) >= min_run
    route.push(trade(sides, edit now, start, middle, if leaves_runs { end } else { now.size }))
  }

  route
}

fn no_batches() -> Route { Route(Batch { matrices: 0, rows: 0, columns: 0, run: 0 }) }

fn undone(route: Route) -> Route {
  var back = no_batches()
  for _, batch in reverse route.items() { back.push(batch.inverse()) }
  back
}

fn quicker(first: Route, second: Route) -> Route {
  if second.items().sum(passes) < first.items().sum(passes) { second } else { first }
}

// Estimates the time that a batch would take, in passes over the array. With runs of 1, each matrix
// also costs as much to set up as some hundreds of items do to move.
fn passes(batch: Batch) -> F64 {
  if batch.run > 1 { return 1.0 + 64.0 / F64(batch.run) }
  3.0 + 600.0 / (F64(batch.rows) * F64(batch.columns))
}

fn place_of(axis: Int, axes: Axes) -> Size {
  axes.items().find(axis) else panic("both orders have the same axes")
}

// Makes the axes in `start..middle` trade places with those in `middle..end`, and returns the batch
// that does so to the items.
fn trade(sides: [Size], edit axes: Axes, start: Size, middle: Size, end: Size) -> Batch {
  batch = Batch {
    matrices: volume(sides, axes.items()[..start]),
    rows: volume(sides, axes.items()[start..middle]),
    columns: volume(sides, axes.items()[middle..end]),
    run: volume(sides, axes.items()[end..]),
  }

  axes.trade(start, middle, end)
  batch
}

fn volume(sides: [Size], axes: [Int]) -> Size {
  var product: Size = 1
  for axis in axes { product *= sides[axis] }
  product
}
