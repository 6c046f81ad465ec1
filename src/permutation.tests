import random

test "swapping along the links applies any permutation" (size: u8, seed: u8) {
  var sources = List.filled_by(size, at => at), rng = random.new(seed)
  rng.shuffle(edit sources)

  // With few marks or none, leaders have to be found by walking. The marks start out dirty.
  var marks = List.filled(each(0, 1, 4), u64.max_value())
  var items = List.filled_by(size, at => at)
  each_link(
    size,
    size,
    _ => true,
    at => sources[at],
    edit marks,
    (_, at, next) => items.swap(at, next),
  )
  expect items == sources
}

test "positions that aren't members stay put" {
  sources = [2, 3, 4, 1, 0]
  var marks = List.filled(each(0, 1), u64(0)), items = [0, 1, 2, 3, 4]
  each_link(5, 2, at => at % 2 == 1, at => sources[at], edit marks, (_, a, b) => items.swap(a, b))
  expect items == [0, 3, 2, 1, 4]
}
