import random
import ../common/listed { Listed }
import ../plain

test "runs are permuted whole, and back, and the gaps between them are left alone" {
  count = each(0, 1, 2, bundle_size + 1, 2 * bundle_size + 1, 50)
  size = each(1, 7, 9, chunk, chunk + 1, lookahead, lookahead + chunk + 11)
  stride = size + each(0, 3)
  var sources = List.filled_by(count, k => k), rng = random.new(size), marks = [u64(0)]
  rng.shuffle(edit sources)

  layout = Layout { size, gap: stride - size }
  var items = plain.numbered(count, stride)
  permute(edit items, layout, Listed { sources }, :apply, edit marks)
  for at, item in items {
    expect item == if at % stride < size { sources[at / stride] * stride + at % stride } else { at }
  }

  permute(edit items, layout, Listed { sources }, :undo, edit marks)
  expect items == plain.numbered(count, stride)
}
