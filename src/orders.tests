import arrays

test "an order follows its formula, singly and in batches" (sizes: [u8; 5], position: u16) {
  [period, scale, step, carry, modulus] = arrays.map(sizes, size => Int(size) + 1)
  order = Order(period, scale, step, carry, modulus)
  var indexes: [Size; 64] = [0; 64]
  order.fill(position, edit indexes)
  for k, index in indexes {
    at = position + k
    expect index == at % period * scale + (step * at + carry * (at / period)) % modulus
    expect order.at(at) == index
  }
}
