// The orders in which the shuffles take a row's items, and a matrix's rows. They share one formula.
import ./modular { Multiplier }

// Counts positions in laps of `period`. The index at a position has two terms: `scale` for each
// step into its lap, and a remainder, which gains `step` at each position and `carry` at each lap.
pub type Order { period: Size, scale: Size, modulus: Size, step: Multiplier, carry: Multiplier }

pub fn Order.new(period: Size, scale: Size, step: Size, carry: Size, modulus: Size) -> Order {
  require period > 0, modulus > 0

  Order {
    period,
    scale,
    modulus,
    step: Multiplier(step, modulus),
    carry: Multiplier(carry, modulus),
  }
}

pub inline fn Order.at(self, position: Size) -> Size {
  position % @period * @scale + @remainder(position)
}

inline fn Order.remainder(self, position: Size) -> Size {
  wrapped(@step.times(position) + @carry.times(position / @period), @modulus)
}

pub const batch_size = 64

// Works out a batch of indexes at once, with vectors, from the terms of the first batch.
pub type Batches {
  order: Order,
  in_lap: [Size; batch_size],
  scaled: [Size; batch_size],
  remainders: [Size; batch_size],
}

// Only the first `count` indexes of each batch will be right.
pub fn Batches.new(order: Order, count: Size) -> Batches {
  blank: [Size; batch_size] = [0; batch_size]
  var batches = Batches { order, in_lap: blank, scaled: blank, remainders: blank }
  for k in 0..min(count, batch_size) {
    batches.in_lap[k] = k % order.period
    batches.scaled[k] = k % order.period * order.scale
    batches.remainders[k] = order.remainder(k)
  }

  batches
}

// Gives the indexes from `position` on, as if the remainder had started at `offset`.
pub inline fn Batches.fill(self, position: Size, offset: Size, edit indexes: [Int; batch_size]) {
  Order { period, scale, modulus, .. } = @order
  in_lap = position % period
  scaled: Size = in_lap * scale
  lap_size: Size = period * scale
  remainder: Size = wrapped(@order.remainder(position) + offset, modulus)
  carried: Size = wrapped(remainder + @order.carry.times(1), modulus)
  for k in 0..batch_size {
    in_next_lap = in_lap + @in_lap[k] >= period
    first = if in_next_lap { scaled - lap_size } else { scaled }
    second = (if in_next_lap { carried } else { remainder }) + @remainders[k]
    indexes[k] = first + @scaled[k] + if second >= modulus { second - modulus } else { second }
  }
}

// The remainder of a number that's less than twice the modulus.
inline fn wrapped(number: Int, modulus: Size) -> Int {
  if number >= modulus { number - modulus } else { number }
}
