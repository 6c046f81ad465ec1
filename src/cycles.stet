// Transposes a matrix of any shape with no scratch, by moving its items along cycles of positions.
import ./permutation

pub fn transpose<T: Plain>(edit items: [T], rows: Size, columns: Size) {
  require items.size == rows * columns

  var marks = [u64(0); permutation.mark_words]
  permutation.each_link(
    items.size,
    at => at % rows * columns + at / rows,
    edit marks,
    (_, at, source) => items.swap(at, source),
  )
}
