// The number theory that cycle following needs.

// Multiplies by a fixed factor modulo a fixed number, without dividing or overflowing. This is
// Shoup's method: `ratio` is `factor / modulus` as a fraction of 2^64.
pub type Multiplier { factor: u64, modulus: u64, ratio: u64 }

pub fn Multiplier.new(factor: Size, modulus: Size) -> Multiplier {
  require modulus > 0

  reduced = factor % modulus
  ratio = u64((i128(reduced) << 64) / i128(modulus))
  Multiplier { factor: u64(reduced), modulus: u64(modulus), ratio }
}

// Returns `number * factor % modulus`.
pub inline fn Multiplier.times(self, number: Size) -> Int {
  // The quotient is right, or one too low. So the difference is small, though its terms may wrap.
  quotient = u64(number).mul_high(@ratio)
  rest = u64(number) *% @factor -% quotient *% @modulus
  Int(if rest >= @modulus { rest - @modulus } else { rest })
}

// Euler's totient: how many of the numbers in 0..n have no factor in common with n.
pub fn totient(n: Size) -> Size {
  var count: Int = n, rest: Int = n, factor = 2
  while factor * factor <= rest {
    if rest % factor == 0 { count -= count / factor }
    while rest % factor == 0 { rest /= factor }
    factor += 1
  }

  if rest > 1 { count - count / rest } else { count }
}

pub inline fn each_divisor(n: Size, visit: fn(Size)) {
  for divisor in 1..=n.isqrt() {
    if n % divisor != 0 { continue }
    visit(divisor)
    if divisor * divisor != n { visit(n / divisor) }
  }
}
