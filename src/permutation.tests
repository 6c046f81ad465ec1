import random

test "swapping along the links applies any permutation" (size: u8, seed: u8) {
  var sources = List.filled_by(size, at => at), rng = random.new(seed)
  rng.shuffle(edit sources)

  // With few marks or none, leaders have to be found by walking. The marks start out dirty.
  var marks = List.filled(each(0, 1, 4), u64.max_value())
  var items = List.filled_by(size, at => at)
  each_link(size, at => sources[at], edit marks, (leader, at, next) => {
    if next != leader { items.swap(at, next) }
  })

  expect items == sources
}
