// Why an order follows its formula, and which permutation it undoes.
part of orders

pub proof fn sum_wraps(a: Int, b: Int, modulus: Int) {
  spec sum = a % modulus + b % modulus

  require a >= 0, b >= 0, modulus > 0

  claim (a + b) % modulus == if sum >= modulus { sum - modulus } else { sum }

  carry = if sum >= modulus { 1 } else { 0 }
  modular.remainder_is(a + b, a / modulus + b / modulus + carry, modulus, sum - carry * modulus)
}

proof fn in_range(order: Order, position: Int) {
  require position >= 0

  claim 0 <= order.remainder_of(position) < order.modulus
  claim 0 <= position % order.period * order.scale <= (order.period - 1) * order.scale
  claim order.index_of(position)
    == position % order.period * order.scale + order.remainder_of(position)
}

pub proof fn below_limit(order: Order, position: Int) {
  require position >= 0

  claim 0 <= order.index_of(position) < order.limit()

  in_range(order, position)
}

proof fn next_position(order: Order, position: Int) {
  spec ends_lap = position % order.period + 1 == order.period
  spec both = order.step.by() + order.carry.by()
  spec gain = if not ends_lap {
    order.step.by()
  } else if both >= order.modulus {
    both - order.modulus
  } else {
    both
  }

  spec sum = order.remainder_of(position) + gain

  require position >= 0

  claim (position + 1) % order.period == if ends_lap { 0 } else { position % order.period + 1 }
  claim order.remainder_of(position + 1)
    == if sum >= order.modulus { sum - order.modulus } else { sum }

  laps = position / order.period
  total = order.step.by() * position + order.carry.by() * laps
  if ends_lap {
    modular.remainder_is(position + 1, laps + 1, order.period, 0)
    sum_wraps(order.step.by(), order.carry.by(), order.modulus)
    sum_wraps(total, both, order.modulus)
    prove order.step.by() * (position + 1) + order.carry.by() * ((position + 1) / order.period)
      == total + both
  } else {
    modular.remainder_is(position + 1, laps, order.period, position % order.period + 1)
    sum_wraps(total, order.step.by(), order.modulus)
    prove order.step.by() * (position + 1) + order.carry.by() * ((position + 1) / order.period)
      == total + order.step.by()
  }
}

// An index lands in the lap that its product with the factor gives, at its group's place there.
pub proof fn scattered_is(index: Int, groups: Int, length: Int, factor: Int) {
  spec lap = (index * factor).floor_mod(length)

  require groups > 0, length > 0, 0 <= index < groups * length

  claim scattered(index, groups, length, factor) == lap * groups + index / length
  claim 0 <= index / length < groups, 0 <= lap * groups + index / length < groups * length

  grid.position_in(index, groups, length)
  grid.cell_in(lap, index / length, length, groups)
  times = (index * factor).floor_div(length)
  prove index * factor * groups == (times * length + lap) * groups
  modular.remainder_is(
    index / length + index * groups * factor,
    times,
    groups * length,
    lap * groups + index / length,
  )
}

// The index at a position is the one that's scattered there.
pub proof fn gathered_from(order: Order, groups: Int, length: Int, factor: Int, position: Int) {
  spec index = order.index_of(position)

  require order.inverts(groups, length, factor), position >= 0

  claim 0 <= index < groups * length, index / length == position % groups
  claim scattered(index, groups, length, factor) == position % (groups * length)
  claim if position < groups { index == position * length }

  (group, lap) = (position % groups, position / groups)
  carry = order.carry.by()
  rest = carry * lap % length
  prove index == group * length + rest
  grid.cell_in(group, rest, groups, length)
  grid.position_is(index, length)
  scattered_is(index, groups, length, factor)

  extra = quotient_of(factor * carry - 1, length)
  prove factor * carry * lap == (extra * length + 1) * lap
  prove rest * factor == (carry * lap - carry * lap / length * length) * factor
  times = group * factor + extra * lap - carry * lap / length * factor + lap / length
  modular.remainder_is(index * factor, times, length, lap % length)
  prove lap * groups == (lap / length * length + lap % length) * groups
  modular.remainder_is(position, lap / length, groups * length, lap % length * groups + group)
}

// An index is at the position where it's scattered.
pub proof fn gathers(
  order: Order,
  groups: Int,
  length: Int,
  factor: Int,
  index: Int,
  position: Int,
) {
  require order.inverts(groups, length, factor), position >= 0, 0 <= index < groups * length
  require position % (groups * length) == scattered(index, groups, length, factor)

  claim order.index_of(position) == index

  gathered_from(order, groups, length, factor, position)
  scattered_apart(order, groups, length, factor, index, order.index_of(position))
}

proof fn scattered_apart(order: Order, groups: Int, length: Int, factor: Int, a: Int, b: Int) {
  require order.inverts(groups, length, factor), 0 <= a < groups * length, 0 <= b < groups * length
  require scattered(a, groups, length, factor) == scattered(b, groups, length, factor)

  claim a == b

  scattered_is(a, groups, length, factor)
  scattered_is(b, groups, length, factor)
  grid.cell_is((a * factor).floor_mod(length), a / length, groups)
  grid.cell_is((b * factor).floor_mod(length), b / length, groups)
  prove a / length == b / length
  times = (a * factor).floor_div(length) - (b * factor).floor_div(length)
  prove (a - b) * factor == times * length
  carry = order.carry.by()
  extra = quotient_of(factor * carry - 1, length)
  prove (a - b) * factor * carry == times * length * carry
  prove (a - b) * (factor * carry) == (a - b) * (extra * length + 1)
  modular.multiple(a - b, times * carry - extra * (a - b), length)
  modular.far_apart(a, b, length)
}
