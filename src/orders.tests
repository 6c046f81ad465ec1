import arrays

test "an order follows its formula, singly and in batches" (
  sizes: [u8; 5],
  position: u16,
  extra: u8,
) {
  [period, scale, step, carry, modulus] = arrays.map(sizes, size => Int(size) + 1)
  order = Order(period, scale, step, carry, modulus)
  offset = extra % modulus
  var indexes = [0; batch_size]
  Batches(order, batch_size).fill(position, offset, edit indexes)
  for k, index in indexes {
    at = position + k
    remainder = step * at + carry * (at / period)
    expect order.at(at) == at % period * scale + remainder % modulus
    expect index == at % period * scale + (remainder + offset) % modulus
  }
}
