// Why the three steps of the shuffles put each item in its place.
part of shuffles

proof fn negated(factor: Int, inverse: Int, modulus: Int) {
  require 0 <= inverse < modulus, modular.is_multiple(factor * inverse - 1, modulus)

  claim modular.is_multiple(-factor * ((modulus - inverse) % modulus) - 1, modulus)

  laps = quotient_of(factor * inverse - 1, modulus)
  negative = (modulus - inverse) % modulus
  modular.multiple(-factor * negative - 1, if inverse == 0 { laps } else { laps - factor }, modulus)
}

proof fn places_invert(shape: Shape, at: Int) {
  require 0 <= at < shape.rows

  claim 0 <= shape.place_of(at) < shape.rows, shape.row_at(shape.place_of(at)) == at
  claim 0 <= shape.row_at(at) < shape.rows, shape.place_of(shape.row_at(at)) == at

  Shape { rows, groups, height, width, .. } = shape
  orders.gathered_from(shape.places, groups, height, -width, at + rows - 1)
  row_is(shape, shape.place_of(at))
  prove (at + rows - 1) % rows == if at == 0 { rows - 1 } else { at - 1 }

  row_is(shape, at)
  position = shape.row_at(at) + rows - 1
  prove position % rows == orders.scattered(at, groups, height, -width)
  orders.gathers(shape.places, groups, height, -width, at, position)
}

proof fn row_is(shape: Shape, place: Int) {
  spec before = orders.scattered(place, shape.groups, shape.height, -shape.width)

  claim 0 <= before < shape.rows
  claim shape.row_at(place) == if before == shape.rows - 1 { 0 } else { before + 1 }

  number = place / shape.height - place * shape.columns
  unfold orders.scattered(place, shape.groups, shape.height, -shape.width)
  prove place * shape.groups * -shape.width == -place * shape.columns
  prove before == number.floor_mod(shape.rows)
  if before == shape.rows - 1 {
    modular.remainder_is(1 + number, number.floor_div(shape.rows) + 1, shape.rows, 0)
  } else {
    modular.remainder_is(1 + number, number.floor_div(shape.rows), shape.rows, before + 1)
  }
}
