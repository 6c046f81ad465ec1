// Measures the depth of a recursion that halves its work.

// How many times a number can be halved before nothing is left.
pub spec fn halvings(n: Int) -> Int {
  claim result >= 0

  if n <= 0 { 0 } else { 1 + halvings(n / 2) }
}

pub proof fn takes_fewer(part: Int, whole: Int) {
  require whole > 0, 2 * part <= whole

  claim halvings(part) < halvings(whole)

  if part > 0 { takes_fewer(part / 2, whole / 2) }
}

// No size can be halved more than 57 times.
pub proof fn is_shallow(size: Size) { claim halvings(size) <= 57 }
