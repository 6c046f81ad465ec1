// The sequences in which shuffles take a row's items, and a matrix's rows. They share one formula.

part proofs/sequences

import ../common/grid
import ../common/modular { Multiplier, is_multiple, quotient_of }

// Counts positions in laps of `period`. The index at a position has two terms: `scale` for each
// position into its lap, and a remainder, which grows by `gain` each position and `carry` each lap.
pub type Sequence { period: Size, scale: Size, modulus: Size, gain: Multiplier, carry: Multiplier }
  where period > 0, (period - 1) * scale + modulus <= 1 << 56
  claim @gain.is_for(@gain.by(), @modulus), @carry.is_for(@carry.by(), @modulus)

pub spec fn Sequence.index_of(self, position: Int) -> Int {
  opaque
  position % @period * @scale + @remainder_of(position)
}

spec fn Sequence.remainder_of(self, position: Int) -> Int {
  opaque
  (@gain.by() * position + @carry.by() * (position / @period)) % @modulus
}

// Reads `groups * length` indexes as groups of `length`. Each index of a group goes `factor`
// laps of `groups` further, and each group starts one further than the last.
pub spec fn scattered(index: Int, groups: Int, length: Int, factor: Int) -> Int {
  opaque
  if groups * length > 0 {
    (index / length + index * groups * factor).floor_mod(groups * length)
  } else {
    0
  }
}

// The sequence is the inverse of `scattered`, as `gathers` and `gathered_from` prove.
pub spec fn Sequence.inverts(self, groups: Int, length: Int, factor: Int) -> Bool {
  @period == groups
    and @scale == length
    and @modulus == length
    and @gain.by() == 0
    and is_multiple(factor * @carry.by() - 1, length)
}

pub fn Sequence.new(period: Size, scale: Size, gain: Size, carry: Size, modulus: Size) -> Sequence {
  require period > 0, modulus > 0, (period - 1) * scale + modulus <= 1 << 56
  claim result.limit() == (period - 1) * scale + modulus
  claim result.period == period, result.scale == scale, result.modulus == modulus
  claim result.gain.by() == gain % modulus, result.carry.by() == carry % modulus

  Sequence {
    period,
    scale,
    modulus,
    gain: Multiplier(gain, modulus),
    carry: Multiplier(carry, modulus),
  }
}

// Every index is less than this.
pub fn Sequence.limit(self) -> Size { (@period - 1) * @scale + @modulus }

pub inline fn Sequence.at(self, position: Size) -> Size {
  claim result == @index_of(position), result < @limit()
  claim never panics

  position % @period * @scale + @remainder(position)
}

inline fn Sequence.remainder(self, position: Size) -> Size {
  claim result == @remainder_of(position), result < @modulus
  claim never panics

  proof sum_wraps(position * @gain.by(), position / @period * @carry.by(), @modulus)
  wrapped(@gain.times(position) + @carry.times(position / @period), @modulus)
}

// Gives the indexes from `position` on, without dividing for each one.
pub fn Sequence.fill(self, position: Size, edit indexes: [Size]) {
  claim every k in 0..indexes.size { indexes[k] == @index_of(position + k) }
  claim never panics

  gain: Size = @gain.times(1)
  gain_and_carry: Size = wrapped(gain + @carry.times(1), @modulus)
  var in_lap: Size = position % @period, remainder: Size = @remainder(position)
  for k, edit index in indexes {
    invariant in_lap == (position + k) % @period, remainder == @remainder_of(position + k)

    proof {
      in_range(self, position + k)
      next_position(self, position + k)
    }

    index = in_lap * @scale + remainder
    ends_lap = in_lap + 1 == @period
    in_lap = if ends_lap { 0 } else { in_lap + 1 }
    remainder = wrapped(remainder + if ends_lap { gain_and_carry } else { gain }, @modulus)
  }
}

// The remainder of a number that's less than twice the modulus.
pub inline fn wrapped(number: Int, modulus: Size) -> Int {
  if number >= modulus { number - modulus } else { number }
}
