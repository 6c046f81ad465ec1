// The number theory that cycle following needs.

// Multiplies by a fixed factor modulo a fixed number, without dividing or overflowing. This is
// Shoup's method: `ratio` is `factor / modulus` as a fraction of 2^64.
pub type Multiplier { factor: u64, modulus: u64, ratio: u64 } where factor < modulus <= 1 << 56
  claim @ratio == (Int(@factor) << 64) / @modulus

pub spec fn Multiplier.is_for(self, factor: Int, modulus: Int) -> Bool {
  Int(@modulus) == modulus and modulus > 0 and Int(@factor) == factor % modulus
}

// The factor, which is less than the modulus.
pub spec fn Multiplier.by(self) -> Int { Int(@factor) }

pub fn Multiplier.new(factor: Size, modulus: Size) -> Multiplier {
  require modulus > 0

  claim result.factor == factor % modulus and result.modulus == modulus
  claim result.is_for(factor, modulus)

  rest = factor % modulus
  ratio = u64((i128(rest) << 64) / i128(modulus))
  Multiplier { factor: u64(rest), modulus: u64(modulus), ratio }
}

pub inline fn Multiplier.times(self, number: Size) -> Size {
  claim result == number * Int(@factor) % Int(@modulus)

  // The quotient is right, or one too low. So the difference is small, though its terms may wrap.
  quotient = u64(number).mul_high(@ratio)
  rest = u64(number) *% @factor -% quotient *% @modulus
  proof quotient_is_close(number, Int(@factor), Int(@modulus), Int(@ratio), Int(quotient))
  prove Int(rest) == number * Int(@factor) - Int(quotient) * Int(@modulus)
  Int(if rest >= @modulus { rest - @modulus } else { rest })
}

// The factor's own remainder is as good as the factor.
pub proof fn product_is(multiplier: Multiplier, factor: Int, modulus: Int, number: Int) {
  require multiplier.is_for(factor, modulus), factor >= 0, number >= 0

  claim number * multiplier.by() % modulus == number * factor % modulus
}

proof fn quotient_is_close(number: Size, factor: Int, modulus: Int, ratio: Int, quotient: Int) {
  spec one = 1 << 64

  require 0 <= factor < modulus, ratio == factor * one / modulus, quotient == number * ratio / one

  claim 0 <= number * factor - quotient * modulus < 2 * modulus

  prove quotient * one <= number * ratio < quotient * one + one
  prove quotient * one * modulus <= number * ratio * modulus <= number * factor * one
}

// What to multiply `number` by to leave a remainder of 1. This is Euclid's algorithm.
pub fn inverse(number: Size, modulus: Size) -> Size {
  require modulus > 0, number.gcd(modulus) == 1
  claim result < modulus, is_multiple(number * result - 1, modulus)
  claim never panics
  claim terminates

  var larger: Int = modulus, smaller = number % modulus, factor = 0, next_factor = 1
  spec var laps = -1
  spec var next_laps = number / modulus
  spec var sign = 1
  while smaller > 0 {
    invariant 0 <= smaller < larger <= modulus, sign == 1 or sign == -1
    invariant factor * number == larger + laps * modulus
    invariant next_factor * number == smaller + next_laps * modulus

    // The factors alternate in sign, so neither outgrows the modulus.
    invariant sign * next_factor > 0, sign * factor <= 0
    invariant sign * (next_factor * larger - factor * smaller) == modulus
    decreases smaller

    spec times = larger / smaller
    proof stays_small(modulus, larger, smaller, -sign * factor, sign * next_factor)
    spec later_laps = laps - times * next_laps
    spec laps = next_laps
    spec next_laps = later_laps
    spec sign = -sign
    (factor, next_factor) = (next_factor, factor - larger / smaller * next_factor)
    (larger, smaller) = (smaller, larger % smaller)
  }

  proof {
    multiple(number, sign * next_laps, larger)
    multiple(modulus, sign * next_factor, larger)
  }

  prove larger == 1
  factor.floor_mod(modulus)
}

proof fn stays_small(modulus: Int, larger: Int, smaller: Int, factor: Int, next_factor: Int) {
  require 0 < smaller < larger, factor >= 0, next_factor > 0
  require next_factor * larger + factor * smaller == modulus

  claim 0 < larger / smaller * next_factor <= modulus - factor
}

pub spec fn is_multiple(number: Int, modulus: Int) -> Bool {
  opaque
  modulus > 0 and number.floor_mod(modulus) == 0
}

// Shows that a number is a multiple, by saying which one.
pub proof fn multiple(number: Int, times: Int, modulus: Int) {
  require modulus > 0, number == times * modulus

  claim is_multiple(number, modulus), number % modulus == 0
}

// Which multiple a number is.
pub spec fn quotient_of(number: Int, modulus: Int) -> Int {
  opaque

  require is_multiple(number, modulus)
  claim number == result * modulus, modulus > 0

  number.floor_div(modulus)
}

// Shows what a remainder is, by giving the quotient.
pub proof fn remainder_is(number: Int, times: Int, modulus: Int, rest: Int) {
  require 0 <= rest < modulus, number == times * modulus + rest

  claim number.floor_mod(modulus) == rest,
    number < 0 or (number % modulus == rest and number / modulus == times)
}

// What's left of two sides once they're divided by their common factor has none.
pub proof fn reduced(a: Size, b: Size) {
  spec common = a.gcd(b)

  require a > 0, b > 0

  claim a == common * (a / common), b == common * (b / common), a / common > 0, b / common > 0
  claim (a / common).gcd(b / common) == 1, (b / common).gcd(a / common) == 1

  divides_no_more(a, b, (a / common).gcd(b / common))
}

proof fn divides_no_more(a: Size, b: Size, factor: Int) {
  spec common = a.gcd(b)

  require a > 0, b > 0, factor > 0, a / common % factor == 0, b / common % factor == 0

  claim factor == 1

  multiple(a, a / common / factor, common * factor)
  multiple(b, b / common / factor, common * factor)
}
