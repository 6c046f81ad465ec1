// The number theory that cycle following needs.

// Multiplies by a fixed factor modulo a fixed number, without dividing or overflowing. This is
// Shoup's method: `ratio` is `factor / modulus` as a fraction of 2^64.
pub type Multiplier { factor: u64, modulus: u64, ratio: u64 }
  claim @factor < @modulus <= 1 << 56
  claim @ratio == (Int(@factor) << 64) / @modulus

pub fn Multiplier.new(factor: Size, modulus: Size) -> Multiplier {
  require modulus > 0

  claim result.factor == factor % modulus and result.modulus == modulus

  reduced = factor % modulus
  ratio = u64((i128(reduced) << 64) / i128(modulus))
  Multiplier { factor: u64(reduced), modulus: u64(modulus), ratio }
}

pub inline fn Multiplier.times(self, number: Size) -> Int {
  claim result == number * Int(@factor) % Int(@modulus)

  // The quotient is right, or one too low. So the difference is small, though its terms may wrap.
  quotient = u64(number).mul_high(@ratio)
  rest = u64(number) *% @factor -% quotient *% @modulus
  proof quotient_is_close(number, Int(@factor), Int(@modulus), Int(@ratio), Int(quotient))
  prove Int(rest) == number * Int(@factor) - Int(quotient) * Int(@modulus)
  Int(if rest >= @modulus { rest - @modulus } else { rest })
}

proof fn quotient_is_close(number: Size, factor: Int, modulus: Int, ratio: Int, quotient: Int) {
  spec one = 1 << 64

  require 0 <= factor < modulus, ratio == factor * one / modulus, quotient == number * ratio / one

  claim 0 <= number * factor - quotient * modulus < 2 * modulus

  prove quotient * one <= number * ratio < quotient * one + one
  prove quotient * one * modulus <= number * ratio * modulus <= number * factor * one
}

// What to multiply `number` by to leave a remainder of 1. This is Euclid's algorithm.
pub fn inverse(number: Size, modulus: Size) -> Size {
  require modulus > 0, number.gcd(modulus) == 1

  var larger: Int = modulus, smaller = number % modulus, factor = 0, next_factor = 1
  while smaller > 0 {
    (factor, next_factor) = (next_factor, factor - larger / smaller * next_factor)
    (larger, smaller) = (smaller, larger % smaller)
  }

  factor.floor_mod(modulus)
}
