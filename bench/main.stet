// Times the package on huge tables, each transposed there and back for a couple of seconds, and
// checks every item of the answers.
//
// With no arguments, it tries each table below with all the useful scratch, with 4,096 items of it
// and with none. To time one case, pass ROWS COLUMNS SCRATCH, and then ITEM and SECONDS if you
// like. If SCRATCH is `shuffles` or `cycles`, that method is preferred, and offered the longer
// side.
import transpose { Preference }
import ./scrambling { scrambled }

type Item = f64 | f32 | complex | u16 | u8
data Complex { re: F64, im: F64 }
data Table { item: Item, rows: Size, columns: Size }

// What the planner is told.
data Offer { spare: Size, prefer: Preference? = none }

fn Offer.run<T: Plain>(self, edit items: [T], rows: Size, columns: Size, edit scratch: [T]) {
  _ = transpose.in_place(edit items, rows, columns, edit scratch, @prefer) catch e { panic("{e}") }
}

const tables: List<Table> = [
  Table { item: :f64, rows: 10_007, columns: 10_007 },
  Table { item: :f64, rows: 8192, columns: 8192 },
  Table { item: :f64, rows: 12_000, columns: 8000 },
  Table { item: :f64, rows: 4096, columns: 16_384 },
  Table { item: :f64, rows: 9973, columns: 10_007 },
  Table { item: :f64, rows: 1009, columns: 100_003 },
  Table { item: :f64, rows: 1_000_000, columns: 64 },
  Table { item: :f64, rows: 500_009, columns: 101 },
  Table { item: :f64, rows: 20_000_003, columns: 3 },
  Table { item: :f32, rows: 8192, columns: 8192 },
  Table { item: :f32, rows: 50_257, columns: 768 },
  Table { item: :f32, rows: 2, columns: 28_800_000 },
  Table { item: :complex, rows: 4096, columns: 8192 },
  Table { item: :u16, rows: 30_000, columns: 2001 },
  Table { item: :u8, rows: 16_384, columns: 16_384 },
]

fn time_table(shape: Table, offer: Offer, duration: Duration) {
  match shape.item {
    :f64 => time_items(shape, offer, duration, at => F64(at))
    :f32 => time_items(shape, offer, duration, at => F32(scrambled(at, 24)))
    :complex => time_items(shape, offer, duration, at => Complex { re: F64(at), im: -F64(at) })
    :u16 => time_items(shape, offer, duration, at => u16(scrambled(at, 16)))
    :u8 => time_items(shape, offer, duration, at => u8(scrambled(at, 8)))
  }
}

// Prints the time of one transpose, from the fastest round, since other programs slow some down.
fn time_items<T: Plain + Equal>(
  shape: Table,
  offer: Offer,
  duration: Duration,
  item_at: pure fn(Int) -> T,
) {
  Table { rows, columns, .. } = shape
  var items = List.filled_by(rows * columns, at => item_at(at))
  var scratch = List.filled(offer.spare, item_at(0))

  // The first round is checked halfway too. Doing nothing would pass the last check.
  offer.run(edit items, rows, columns, edit scratch)
  check(items, columns, rows, (c, r) => item_at(r * columns + c))
  offer.run(edit items, columns, rows, edit scratch)

  // A small table takes many trips in a round, so that reading the clock doesn't count.
  trips = 100_000 / (items.size + 100) + 1
  seconds = fastest_round(duration, () => {
    for _ in 0..trips {
      offer.run(edit items, rows, columns, edit scratch)
      offer.run(edit items, columns, rows, edit scratch)
    }
  })

  check(items, rows, columns, (r, c) => item_at(r * columns + c))
  nanoseconds = seconds * 1e9 / F64(2 * trips * max(items.size, 1))
  plan = transpose.plan(rows, columns, offer.spare, offer.prefer)
  Console.print("{nanoseconds.to_fixed(2).pad_start(6)} ns an item  {plan}")
}

fn fastest_round(duration: Duration, round: fn()) -> F64 {
  end = Clock.monotonic() + duration
  var fastest = F64.infinity()
  loop {
    start = Clock.monotonic()
    round()
    fastest = min(fastest, (Clock.monotonic() - start).float_seconds())
    if Clock.monotonic() >= end { return fastest }
  }
}

fn check<T: Plain + Equal>(items: [T], rows: Size, columns: Size, expected: fn(Int, Int) -> T) {
  for r in 0..rows {
    for c, item in items.chunk(r, columns) {
      if item != expected(r, c) { panic("row {r}, column {c} has the wrong item") }
    }
  }
}

fn time_every_table() {
  for shape in tables {
    Table { item, rows, columns } = shape
    Console.print("{rows.with_commas()} by {columns.with_commas()}, {item.name}")
    var plans = List<transpose.Plan>()
    for spare in [transpose.useful_scratch(rows, columns), 4096, 0] {
      plan = transpose.plan(rows, columns, spare)
      if not plans.has(plan) { time_table(shape, Offer { spare }, 2s) }
      plans.push(plan)
    }
  }
}

data Case { shape: Table, offer: Offer, duration: Duration }

fn parse_case(args: [Text]) -> Case? {
  [rows, columns, spare, ..] = args else return none
  item = try Item.from_name(args.get(3) else "f64")
  seconds = try (args.get(4) else "0").to_int()
  shape = Table { item, rows: try parse_size(rows), columns: try parse_size(columns) }
  prefer = Preference.from_name(spare)
  offered = if prefer is none { try parse_size(spare) } else { max(shape.rows, shape.columns) }
  Case { shape, offer: Offer { spare: offered, prefer }, duration: Duration.from_seconds(seconds) }
}

fn parse_size(text: Str) -> Size? { Size.of(try text.to_int()) }

fn main() -> u8 {
  args = Env.args().map(arg => "{arg}")
  if args.is_empty() {
    time_every_table()
  } else if parse_case(args) is some(chosen) {
    time_table(chosen.shape, chosen.offer, chosen.duration)
  } else {
    Log.line(
      "usage: bench [ROWS COLUMNS SCRATCH|shuffles|cycles [f64|f32|complex|u16|u8 [SECONDS]]]"
    )
    return 2
  }

  0
}
