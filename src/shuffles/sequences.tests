test "a sequence follows its formula, singly and several at a time" (
  lap: (u8, u8),
  gain: u8,
  carry: u8,
  largest: u8,
  position: u16,
) {
  (period, scale, modulus) = (Int(lap.0) + 1, Int(lap.1), Int(largest) + 1)
  sequence = Sequence(period, scale, gain, carry, modulus)
  var indexes: [Size; 64] = [0; 64]
  sequence.fill(position, edit indexes)
  for k, index in indexes {
    at = position + k
    expect index == at % period * scale + (gain * at + carry * (at / period)) % modulus
    expect sequence.at(at) == index
  }
}
