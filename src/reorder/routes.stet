// Chooses the batches of transposes that reorder an array's axes.
//
// List the axes in the order they're stored. A batch makes two neighboring groups of them trade
// places. Those are its rows and its columns, the axes before them count its matrices, and the axes
// after them make its runs.
//
// Axes that are neighbors, both before and after, are never parted. So they count as one.

part proofs/routes

import ./axes { position, size_of, volume_of }
import ./few { Few }
import ./requests
import ./steps { Batch }

// Shorter runs waste much of each cache line, so two batches with runs of 1 are faster.
const min_run = 64

type Axes = Few<Int>

pub type Route = Few<Batch>

// Where the item at `p` comes from, once the batches have run in turn.
pub spec fn origin(route: [Batch], p: Int) -> Int {
  last = route.last() else return p
  origin(route[..route.size - 1], last.origin(p))
}

// The limit is README.md's, written out so that a slip in the constant is caught.
pub spec fn is_allowed(batch: Batch, size: Int) -> Bool {
  batch.fills(size) and (batch.run == 1 or batch.run >= 64)
}

pub fn choose(sides: [Size], order: [Int]) -> Route {
  proved require requests.is_valid(sides, order), not sides.has(0)
  claim every batch in result.items() { is_allowed(batch, size_of(sides)) }
  claim every p in 0..size_of(sides) { origin(result.items(), position(p, sides, order)) == p }
  claim never panics

  proof axes.is_an_order(order, sides.size)
  var from = Axes(0), to = Axes(0)
  for axis, side in sides {
    invariant from.items() == without_ones(sides, range_list(0, axis)), from.size <= axis

    if side > 1 { from.push(axis) }
  }

  for k, axis in order {
    invariant to.items() == without_ones(sides, order[..k]), to.size <= k

    if sides[axis] > 1 { to.push(axis) }
  }

  proof are_alike_without_ones(sides, order)
  route = either_way(sides, from, to)
  proof arrives(route.items(), sides, order)
  route
}

// The matrices shrink as a route goes on, and tiny ones are slow. The way back, taken in reverse,
// may avoid them.
fn either_way(sides: [Size], from: Axes, to: Axes) -> Route {
  proved require are_alike(sides, from.items(), to.items())
  claim leads(result.items(), sides, from.items(), to.items())
  claim never panics

  there = one_way(sides, from, to.items())
  if there.size <= 1 { return there }
  back = one_way(sides, to, from.items())
  proof leads_back(back.items(), sides, to.items(), from.items())
  quicker(there, undone(back))
}

// Batches with long runs are the fastest, so it may pay to begin with the axes that end up last.
fn one_way(sides: [Size], from: Axes, to: [Int]) -> Route {
  proved require are_alike(sides, from.items(), to)
  claim leads(result.items(), sides, from.items(), to)
  claim never panics

  direct = front_first(sides, from, to)
  if direct.size <= 1 { return direct }

  start = from.items().common_prefix(to).size
  middle = place_of(to[to.size - 1], from) + 1
  tail = from.items()[..middle].common_suffix(to)
  proof part_fits(sides, from.items(), middle - tail.size, middle)
  if middle == from.size or volume(sides, tail) < min_run { return direct }

  var now = copy from
  opening = trade(sides, edit now, start, middle, now.size)
  var route = front_first(sides, now, to)
  proof leads_on([opening], route.items(), sides, from.items(), now.items(), to)
  route.push_front(opening)
  quicker(direct, route)
}

// Each batch brings the first axis that's out of place to where it belongs.
fn front_first(sides: [Size], from: Axes, to: [Int]) -> Route {
  proved require are_alike(sides, from.items(), to)
  claim leads(result.items(), sides, from.items(), to), result.size < max(to.size, 1)
  claim never panics

  var route = no_batches(), now = copy from
  for start, axis in to {
    invariant are_alike(sides, now.items(), to), now.items()[..start] == to[..start]
    invariant route.size <= start, route.size < max(to.size, 1)

    // The batches so far leave the axes in the order `now`.
    invariant leads(route.items(), sides, from.items(), now.items())

    spec earlier = now.items()
    middle = place_of(axis, now)
    if middle == start { continue }
    end = middle + now.items()[middle..].common_prefix(to[start..]).size
    proof part_fits(sides, earlier, end, now.size)
    leaves_runs = volume(sides, now.items()[end..]) >= min_run
    batch = trade(sides, edit now, start, middle, if leaves_runs { end } else { now.size })
    proof leads_on(route.items(), [batch], sides, from.items(), earlier, now.items())
    route.push(batch)
  }

  route
}

fn no_batches() -> Route { Route(Batch { matrices: 0, rows: 0, columns: 0, run: 0 }) }

fn undone(route: Route) -> Route {
  claim result.items() == inverse_of(route.items())

  var back = no_batches()
  for batch in route.items() { back.push_front(batch.inverse()) }

  back
}

fn quicker(first: Route, second: Route) -> Route {
  if second.items().sum(passes) < first.items().sum(passes) { second } else { first }
}

// Estimates the time that a batch would take, in passes over the array. With runs of 1, each matrix
// also costs as much to set up as some hundreds of items do to move.
fn passes(batch: Batch) -> F64 {
  if batch.run > 1 { return 1.0 + 64.0 / F64(batch.run) }
  3.0 + 600.0 / (F64(batch.rows) * F64(batch.columns))
}

fn place_of(axis: Int, among: Axes) -> Size {
  among.items().find(axis) else panic("both orders have the same axes")
}

// Makes the axes in `start..middle` trade places with those in `middle..end`, and returns the batch
// that does so to the items.
fn trade(sides: [Size], edit now: Axes, start: Size, middle: Size, end: Size) -> Batch {
  spec was = (old now).items()

  require start <= middle <= end <= now.size
  proved require is_arrangement(sides, was), end == was.size or volume_of(sides, was[end..]) >= 64
  claim now.items() == traded(was, start, middle, end), is_permutation(now.items(), was)
  claim is_arrangement(sides, now.items()), leads([result], sides, was, now.items())
  claim never panics

  proof {
    part_fits(sides, was, 0, start)
    part_fits(sides, was, start, middle)
    part_fits(sides, was, middle, end)
    part_fits(sides, was, end, was.size)
  }

  batch = Batch {
    matrices: volume(sides, now.items()[..start]),
    rows: volume(sides, now.items()[start..middle]),
    columns: volume(sides, now.items()[middle..end]),
    run: volume(sides, now.items()[end..]),
  }

  proof trade_leads(batch, sides, was[..start], was[start..middle], was[middle..end], was[end..])
  now.trade(start, middle, end)
  batch
}

fn volume(sides: [Size], group: [Int]) -> Size {
  proved require is_group(sides, group)
  claim result == volume_of(sides, group)
  claim never panics

  var product: Size = 1
  for k, axis in group {
    invariant product == volume_of(sides, group[..k])

    proof part_is_smaller(sides, group, 0, k + 1)
    product *= sides[axis]
  }

  product
}
