// The orders in which the shuffles take a row's items, and a matrix's rows. They share one formula.
import ./modular { Multiplier }

// Counts positions in laps of `period`. The index at a position has two terms: `scale` for each
// step into its lap, and a remainder, which gains `step` at each position and `carry` at each lap.
pub type Order { period: Size, scale: Size, modulus: Size, step: Multiplier, carry: Multiplier }

pub fn Order.new(period: Size, scale: Size, step: Size, carry: Size, modulus: Size) -> Order {
  require period > 0, modulus > 0

  Order {
    period,
    scale,
    modulus,
    step: Multiplier(step, modulus),
    carry: Multiplier(carry, modulus),
  }
}

pub inline fn Order.at(self, position: Size) -> Size {
  position % @period * @scale + @remainder(position)
}

inline fn Order.remainder(self, position: Size) -> Size {
  wrapped(@step.times(position) + @carry.times(position / @period), @modulus)
}

// Gives the indexes from `position` on, without dividing for each one.
pub fn Order.fill(self, position: Size, edit indexes: [Size]) {
  step: Size = @step.times(1)
  step_and_carry: Size = wrapped(step + @carry.times(1), @modulus)
  var in_lap: Size = position % @period, remainder: Size = @remainder(position)
  for edit index in indexes {
    index = in_lap * @scale + remainder
    ends_lap = in_lap + 1 == @period
    in_lap = if ends_lap { 0 } else { in_lap + 1 }
    remainder = wrapped(remainder + if ends_lap { step_and_carry } else { step }, @modulus)
  }
}

// The remainder of a number that's less than twice the modulus.
pub inline fn wrapped(number: Int, modulus: Size) -> Int {
  if number >= modulus { number - modulus } else { number }
}
