import random

fn is_exact(number: Size, factor: Size, modulus: Size) -> Bool {
  i128(Multiplier.new(factor, modulus).times(number)) == i128(number) * i128(factor) % i128(modulus)
}

test "products are exact at the ends of the range" {
  ends = [1, 2, 3, (1 << 32) - 1, 1 << 32, (1 << 56) - 5, (1 << 56) - 1, 1 << 56]
  for modulus in ends {
    for factor in ends {
      for number in ends { expect is_exact(number, factor, modulus) }
    }
  }
}

test "products are exact for matrices too large to test" (seed: u16) {
  var rng = random.new(seed)
  for bits in 1..=56 {
    modulus = 1 + rng.below(1 << bits)
    expect is_exact(rng.below(modulus), rng.below(modulus), modulus)
  }
}

test "an inverse leaves a remainder of 1" (seed: u16) {
  var rng = random.new(seed)
  for bits in 0..=56 {
    modulus = 1 + rng.below(1 << bits)
    number = rng.below(1 << 56)
    if number.gcd(modulus) == 1 {
      expect i128(inverse(number, modulus)) * i128(number) % i128(modulus) == i128(1 % modulus)
    }
  }
}
