// Why an order follows its formula, and which permutation it undoes.
part of orders

pub proof fn sum_wraps(a: Int, b: Int, modulus: Int) {
  spec sum = a % modulus + b % modulus

  require a >= 0, b >= 0, modulus > 0

  claim (a + b) % modulus == if sum >= modulus { sum - modulus } else { sum }
}

proof fn in_range(order: Order, position: Int) {
  require position >= 0

  claim 0 <= order.remainder_of(position) < order.modulus
  claim 0 <= position % order.period * order.scale <= (order.period - 1) * order.scale
  claim order.index_of(position)
    == position % order.period * order.scale + order.remainder_of(position)
}

proof fn next_position(order: Order, position: Int) {
  spec ends_lap = position % order.period + 1 == order.period
  spec both = order.step.by() + order.carry.by()
  spec gain = if not ends_lap {
    order.step.by()
  } else if both >= order.modulus {
    both - order.modulus
  } else {
    both
  }

  spec sum = order.remainder_of(position) + gain

  require position >= 0

  claim (position + 1) % order.period == if ends_lap { 0 } else { position % order.period + 1 }
  claim order.remainder_of(position + 1)
    == if sum >= order.modulus { sum - order.modulus } else { sum }

  laps = position / order.period
  total = order.step.by() * position + order.carry.by() * laps
  if ends_lap {
    modular.remainder_is(position + 1, laps + 1, order.period, 0)
    sum_wraps(order.step.by(), order.carry.by(), order.modulus)
    sum_wraps(total, both, order.modulus)
  } else {
    sum_wraps(total, order.step.by(), order.modulus)
  }
}

// An index lands in the lap that its product with the factor gives, at its group's place there.
pub proof fn scattered_is(index: Int, groups: Int, length: Int, factor: Int) {
  spec lap = (index * factor).floor_mod(length)

  require groups > 0, length > 0, 0 <= index < groups * length

  claim scattered(index, groups, length, factor) == lap * groups + index / length
  claim 0 <= index / length < groups, 0 <= lap * groups + index / length < groups * length

  times = (index * factor).floor_div(length)
  modular.remainder_is(
    index / length + index * groups * factor,
    times,
    groups * length,
    lap * groups + index / length,
  )
}

// The index at a position is the one that's scattered there.
pub proof fn gathered_from(order: Order, groups: Int, length: Int, factor: Int, position: Int) {
  spec index = order.index_of(position)

  require order.inverts(groups, length, factor), position >= 0

  claim 0 <= index < groups * length, index / length == position % groups
  claim scattered(index, groups, length, factor) == position % (groups * length)
  claim if position < groups { index == position * length }

  (group, lap) = (position % groups, position / groups)
  carry = order.carry.by()
  rest = carry * lap % length
  prove index == group * length + rest

  modular.remainder_is(position, lap / length, groups * length, lap % length * groups + group)
}

// An index is at the position where it's scattered.
pub proof fn gathers(
  order: Order,
  groups: Int,
  length: Int,
  factor: Int,
  index: Int,
  position: Int,
) {
  require order.inverts(groups, length, factor), position >= 0, 0 <= index < groups * length
  require position % (groups * length) == scattered(index, groups, length, factor)

  claim order.index_of(position) == index

  gathered_from(order, groups, length, factor, position)
  scattered_apart(order, groups, length, factor, index, order.index_of(position))
}

proof fn scattered_apart(order: Order, groups: Int, length: Int, factor: Int, a: Int, b: Int) {
  require order.inverts(groups, length, factor), 0 <= a < groups * length, 0 <= b < groups * length
  require scattered(a, groups, length, factor) == scattered(b, groups, length, factor)

  claim a == b

  scattered_is(a, groups, length, factor)
  scattered_is(b, groups, length, factor)
  times = (a * factor).floor_div(length) - (b * factor).floor_div(length)
  prove (a - b) * factor == times * length
  carry = order.carry.by()
  extra = quotient_of(factor * carry - 1, length)
  modular.multiple(a - b, times * carry - extra * (a - b), length)
}
