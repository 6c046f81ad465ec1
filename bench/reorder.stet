// Times `reorder` on huge arrays, beside the chains of `in_place` that do the same, and checks
// every item of the answers.
//
// With no arguments, it tries each array below with all the scratch that helps, and with none. To
// run one case once, pass SIDES ORDER SCRATCH ITEM, as in `300,400,500 2,1,0 4096 f32`, and then
// `shuffles` or `cycles` if you prefer one.
import transpose { Preference }
import ./scrambling { scrambled }

type Item = f64 | f32 | u8

// Each link has the rows and columns of the matrices that fill the slice.
type Chain = List<(Size, Size)>

data Array {
  item: Item,
  sides: List<Size>,
  order: List<Int>,
  chains: List<Chain> = [],
  prefer: Preference? = none,
}

const arrays: List<Array> = [
  Array { item: :f32, sides: [256, 224, 224, 3], order: [0, 3, 1, 2], chains: [[(50_176, 3)]] },
  Array {
    item: :f32,
    sides: [8, 2048, 32, 128],
    order: [0, 2, 1, 3],
    chains: [[(2048, 4096), (128, 2048)], [(32, 128), (262_144, 32)]],
  },
  Array {
    item: :u8,
    sides: [4000, 6000, 3],
    order: [1, 0, 2],
    chains: [[(4000, 18_000), (3, 4000)], [(6000, 3), (12_000, 6000)]],
  },
  Array {
    item: :f32,
    sides: [300, 400, 500],
    order: [2, 1, 0],
    chains: [[(120_000, 500), (300, 400)], [(400, 500), (300, 200_000)]],
  },
]

fn time_array(array: Array, spare: Size, rounds: Size) {
  match array.item {
    :f64 => time_items(array, spare, rounds, at => F64(at))
    :f32 => time_items(array, spare, rounds, at => F32(scrambled(at, 24)))
    :u8 => time_items(array, spare, rounds, at => u8(scrambled(at, 8)))
  }
}

// Prints the fastest time of `reorder`, and of any chain. They take turns, so that other programs
// slow them alike. Only the first round is checked, since that takes longer than the rest.
fn time_items<T: Plain + Equal>(
  array: Array,
  spare: Size,
  rounds: Size,
  item_at: pure fn(Int) -> T,
) {
  var items = List.filled(product(array.sides), item_at(0))
  var scratch = List.filled(spare, item_at(0))
  var own = F64.infinity(), chained = F64.infinity()
  for round in 0..rounds {
    is_checked = round == 0
    own = min(own, time_once(edit items, array, is_checked, item_at, (edit all) => {
      _ = transpose.reorder(edit all, array.sides, array.order, edit scratch, array.prefer)
    }))

    for chain in array.chains {
      chained = min(chained, time_once(edit items, array, is_checked, item_at, (edit all) => {
        follow(chain, edit all, edit scratch)
      }))
    }
  }

  against = if array.chains.is_empty() { "" } else { ", against {chained.to_fixed(2)}" }
  plan = transpose.reorder_plan(array.sides, array.order, spare, array.prefer)
  Console.print("{own.to_fixed(2).pad_start(6)} ns an item{against}  {plan}")
}

fn follow<T: Plain>(chain: Chain, edit items: [T], edit scratch: [T]) {
  for (rows, columns) in chain {
    for k in 0..items.size / (rows * columns) {
      _ = transpose.in_place(edit items.chunk(k, rows * columns), rows, columns, edit scratch)
    }
  }
}

// Returns the nanoseconds that `run` takes for each item.
fn time_once<T: Plain + Equal, E>(
  edit items: [T],
  array: Array,
  is_checked: Bool,
  item_at: pure fn(Int) -> T,
  run: fn(edit [T]) fails E,
) -> F64 {
  if is_checked {
    for at, edit item in items { item = item_at(at) }
  }

  start = Clock.monotonic()
  run(edit items)
  seconds = (Clock.monotonic() - start).float_seconds()
  if is_checked { check(items, array, item_at) }
  seconds * 1e9 / F64(max(items.size, 1))
}

// Counts through the result's indexes, keeping track of where the original had each one.
fn check<T: Plain + Equal>(items: [T], array: Array, item_at: pure fn(Int) -> T) {
  sides = array.order.map(axis => array.sides[axis])
  strides = array.order.map(axis => product(array.sides[axis + 1..]))
  var index = List.filled(sides.size, 0), from = 0
  for at, item in items {
    if item != item_at(from) { panic("position {at} has the wrong item") }
    for k in reverse 0..sides.size {
      index[k] += 1
      from += strides[k]
      if index[k] < sides[k] { break }
      index[k] = 0
      from -= sides[k] * strides[k]
    }
  }
}

fn product(sides: [Size]) -> Size {
  var count: Size = 1
  for side in sides { count *= side }
  count
}

fn time_every_array() {
  for array in arrays {
    Console.print("{array.sides} in the order {array.order}, {array.item.name}")

    // A chain may have a use for more scratch than `reorder` does.
    var useful = transpose.useful_reorder_scratch(array.sides, array.order)
    for (rows, columns) in array.chains.flatten() {
      useful = max(useful, transpose.useful_scratch(rows, columns))
    }

    for spare in [useful, 0] { time_array(array, spare, 40) }
  }
}

fn parse_sizes(text: Str) -> List<Size>? {
  var sizes = List<Size>()
  for word in text.split(',') { sizes.push(try Size.of(try word.to_int())) }
  sizes
}

fn parse_case(args: [Text]) -> (Array, Size)? {
  [sides, order, spare, item, ..] = args else return none
  if args.size > 5 { return none }
  array = Array {
    item: try Item.from_name(item),
    sides: try parse_sizes(sides),
    order: (try parse_sizes(order)).map(axis => Int(axis)),
    prefer: if args.get(4) is some(name) { some(try Preference.from_name(name)) } else { none },
  }

  (array, try Size.of(try spare.to_int()))
}

fn main() -> u8 {
  args = Env.args().map(arg => "{arg}")
  if args.is_empty() {
    time_every_array()
  } else if parse_case(args) is some((array, spare)) {
    time_array(array, spare, 1)
  } else {
    Log.line("usage: reorder [SIDES ORDER SCRATCH f64|f32|u8 [shuffles|cycles]]")
    return 2
  }

  0
}
