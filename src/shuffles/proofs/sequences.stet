// Why a sequence follows its formula, and which permutation it undoes.
part of sequences

pub proof fn sum_wraps(a: Int, b: Int, modulus: Int) {
  spec sum = a % modulus + b % modulus

  require a >= 0, b >= 0, modulus > 0

  claim (a + b) % modulus == if sum >= modulus { sum - modulus } else { sum }
}

proof fn in_range(sequence: Sequence, position: Int) {
  require position >= 0

  claim 0 <= sequence.remainder_of(position) < sequence.modulus
  claim 0 <= position % sequence.period * sequence.scale <= (sequence.period - 1) * sequence.scale
  claim sequence.index_of(position)
    == position % sequence.period * sequence.scale + sequence.remainder_of(position)
}

proof fn next_position(sequence: Sequence, position: Int) {
  spec ends_lap = position % sequence.period + 1 == sequence.period
  spec both = sequence.gain.by() + sequence.carry.by()
  spec gained = if not ends_lap {
    sequence.gain.by()
  } else if both >= sequence.modulus {
    both - sequence.modulus
  } else {
    both
  }

  spec sum = sequence.remainder_of(position) + gained

  require position >= 0

  claim (position + 1) % sequence.period
    == if ends_lap { 0 } else { position % sequence.period + 1 }
  claim sequence.remainder_of(position + 1)
    == if sum >= sequence.modulus { sum - sequence.modulus } else { sum }

  laps = position / sequence.period
  total = sequence.gain.by() * position + sequence.carry.by() * laps
  if ends_lap {
    modular.remainder_is(position + 1, laps + 1, sequence.period, 0)
    sum_wraps(sequence.gain.by(), sequence.carry.by(), sequence.modulus)
    sum_wraps(total, both, sequence.modulus)
  } else {
    sum_wraps(total, sequence.gain.by(), sequence.modulus)
  }
}

// An index lands in the lap that its product with the factor gives, at its group's place there.
pub proof fn scattered_is(index: Int, groups: Int, length: Int, factor: Int) {
  spec lap = (index * factor).floor_mod(length)

  require groups > 0, length > 0, 0 <= index < groups * length

  claim scattered(index, groups, length, factor) == lap * groups + index / length
  claim 0 <= index / length < groups, 0 <= lap * groups + index / length < groups * length

  times = (index * factor).floor_div(length)
  modular.remainder_is(
    index / length + index * groups * factor,
    times,
    groups * length,
    lap * groups + index / length,
  )
}

// The index at a position is the one that's scattered there.
pub proof fn gathered_from(
  sequence: Sequence,
  groups: Int,
  length: Int,
  factor: Int,
  position: Int,
) {
  spec index = sequence.index_of(position)

  require sequence.inverts(groups, length, factor), position >= 0

  claim 0 <= index < groups * length, index / length == position % groups
  claim scattered(index, groups, length, factor) == position % (groups * length)
  claim if position < groups { index == position * length }

  (group, lap) = (position % groups, position / groups)
  carry = sequence.carry.by()
  rest = carry * lap % length
  prove index == group * length + rest

  modular.remainder_is(position, lap / length, groups * length, lap % length * groups + group)
}

// An index is at the position where it's scattered.
pub proof fn gathers(
  sequence: Sequence,
  groups: Int,
  length: Int,
  factor: Int,
  index: Int,
  position: Int,
) {
  require sequence.inverts(groups, length, factor), position >= 0, 0 <= index < groups * length
  require position % (groups * length) == scattered(index, groups, length, factor)

  claim sequence.index_of(position) == index

  gathered_from(sequence, groups, length, factor, position)
  scattered_apart(sequence, groups, length, factor, index, sequence.index_of(position))
}

proof fn scattered_apart(
  sequence: Sequence,
  groups: Int,
  length: Int,
  factor: Int,
  a: Int,
  b: Int,
) {
  require sequence.inverts(groups, length, factor),
    0 <= a < groups * length,
    0 <= b < groups * length
  require scattered(a, groups, length, factor) == scattered(b, groups, length, factor)

  claim a == b

  scattered_is(a, groups, length, factor)
  scattered_is(b, groups, length, factor)
  times = (a * factor).floor_div(length) - (b * factor).floor_div(length)
  prove (a - b) * factor == times * length
  carry = sequence.carry.by()
  extra = quotient_of(factor * carry - 1, length)
  modular.multiple(a - b, times * carry - extra * (a - b), length)
}
