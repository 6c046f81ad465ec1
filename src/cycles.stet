// Transposes a matrix of any shape with no scratch, by moving its items along cycles of positions.
//
// The first and last items stay put, and any other position p gets the item from
// `p * columns % last`. The slow part is to find each cycle just once, with nowhere to note which
// positions are done. A cycle never changes `gcd(p, last)`, so as in Brenner's Algorithm 467
// (1973), the positions are taken in families that share that divisor. A family's size is known,
// so its search stops as soon as it has all moved, which is usually after a few tries.
import ./modular
import ./runs

// Each position of the matrix holds `run` items, which stay together.
pub fn transpose<T: Plain>(
  edit items: [T],
  rows: Size,
  columns: Size,
  run: Size,
  edit marks: [u64],
) {
  require run > 0, items.size % run == 0, items.size / run == rows * columns

  if min(rows, columns) <= 1 { return }
  last = rows * columns - 1
  modular.each_divisor(last, divisor => {
    // The family's positions are `k * divisor`, for each k that's coprime to the modulus.
    modulus = last / divisor
    multiplier = modular.Multiplier.new(columns, modulus)
    runs.permute_some(
      edit items,
      modulus,
      run,
      modular.totient(modulus),
      k => k.gcd(modulus) == 1,
      k => k * divisor * run,
      k => multiplier.times(k),
      :apply,
      edit marks,
    )
  })
}
