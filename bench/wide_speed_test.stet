// Times cycles against shuffles, on many small matrices of wide items, and checks every item of the
// answers. test/wide_speed.sh runs it, and fails if cycles take much longer.
import transpose { Preference }

// Matrices that lie end to end.
data Batch { matrices: Size, rows: Size, columns: Size }

type Way = reordered | one_by_one | preferred

// Each position's numbers are all that position.
fn number<width>(edit items: [[F32; width]]) {
  for at, edit item in items { item.fill(F32(at)) }
}

fn check<width>(items: [[F32; width]], batch: Batch) {
  Batch { rows, columns, .. } = batch
  for at, item in items {
    own = at % (rows * columns)
    from = at - own + own % rows * columns + own / rows
    if item != [F32(from); width] { panic("position {at} has the wrong item") }
  }
}

// Returns the seconds that it takes to transpose each matrix, by the method that's expected.
fn time_once<width>(
  edit items: [[F32; width]],
  batch: Batch,
  way: Way,
  method: transpose.Method,
) -> F64 {
  Batch { matrices, rows, columns } = batch
  spare = if method is :shuffles or way is :preferred { max(rows, columns) } else { 0 }
  prefer: Preference? = if method is :cycles and way is :preferred { :cycles } else { none }
  var scratch = List.filled(spare, [F32(-1); width])
  number(edit items)

  start = Clock.monotonic()
  if way is :one_by_one {
    for k in 0..matrices {
      plan = transpose.in_place(edit items.chunk(k, rows * columns), rows, columns, edit scratch)
      if plan.method != method { panic("it took {plan}") }
    }
  } else {
    plan = transpose.reorder(edit items, [matrices, rows, columns], [0, 2, 1], edit scratch, prefer)
    if plan.steps().any(step => step.method != method) { panic("it took {plan}") }
  }

  seconds = (Clock.monotonic() - start).float_seconds()
  check(items, batch)
  if method is :cycles and scratch.any(item => item != [F32(-1); width]) {
    panic("cycles wrote to the scratch")
  }

  seconds
}

// Other programs slow some rounds down, so it takes each method's fastest, and is slow to give up.
fn compare<width>(edit items: [[F32; width]], batch: Batch, way: Way, max_ratio: F64) {
  end = Clock.monotonic() + 30s
  var shuffles = F64.infinity(), cycles = F64.infinity()
  loop {
    shuffles = min(shuffles, time_once(edit items, batch, way, :shuffles))
    cycles = min(cycles, time_once(edit items, batch, way, :cycles))
    if cycles <= max_ratio * shuffles or Clock.monotonic() >= end { break }
  }

  shape = "{batch.matrices} of {batch.rows} by {batch.columns}, of {width} F32s, {way.name}"
  Console.print("{shape}: cycles take {(cycles / shuffles).to_fixed(1)} times as long as shuffles")
  if cycles > max_ratio * shuffles { panic("cycles are too slow") }
}

fn compare_every_way<width>(batch: Batch) {
  var items = List.filled(batch.matrices * batch.rows * batch.columns, [F32(0); width])
  for way in Way.all { compare(edit items, batch, way, 3.0) }
}

// Tries shapes of up to 512 items, each in a batch that's too large for the cache. The aim is about
// three times, and the limit leaves room for a machine whose cache is smaller.
fn compare_small_shapes<width>() {
  var items = List.filled(40_000_000 / width, [F32(0); width])
  for short in [Size(2), 3, 5, 8, 9, 13, 16] {
    var long: Size = short + 1
    while short * long <= 512 {
      (rows, columns) = if long % 2 == 0 { (short, long) } else { (long, short) }
      batch = Batch { matrices: items.size / (rows * columns), rows, columns }
      compare(edit items[..batch.matrices * rows * columns], batch, :one_by_one, 4.0)
      long += long / 3
    }
  }
}

fn main() {
  compare_every_way<16_384>(Batch { matrices: 2048, rows: 2, columns: 3 })
  compare_every_way<16_384>(Batch { matrices: 400, rows: 5, columns: 7 })
  compare_every_way<256>(Batch { matrices: 131_072, rows: 2, columns: 3 })
  compare_small_shapes<256>()
  compare_small_shapes<16_384>()
}
