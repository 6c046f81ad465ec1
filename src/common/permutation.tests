import random
import ./listed { Listed }

test "swapping along the links applies any permutation" (size: u8, seed: u8) {
  var sources = List.filled_by(size, at => at), rng = random.new(seed)
  rng.shuffle(edit sources)
  moves = Listed { sources }

  // With few marks or none, leaders have to be found by walking. The marks start out dirty.
  var marks = List.filled(each(0, 1, 4), u64.max_value())
  var items = List.filled_by(size, at => at), walk = Walk(moves, edit marks)
  while walk.next(moves, edit marks) is some(link) {
    if link.next != link.leader { items.swap(link.at, link.next) }
  }

  expect items == sources
}
