// Finds the cycles of a permutation in a fixed amount of memory.

// The stack space for remembering which positions were visited: 4 KB, or 32,768 positions.
pub const mark_words = 512

// Whether to apply a permutation, or its inverse.
pub type Direction = apply | undo

pub fn Direction.opposite(self) -> Direction {
  if self is :apply { :undo } else { :apply }
}

// Walks once around each cycle that `next` makes of the positions in 0..count, starting from its
// lowest position, the leader. It calls `link(leader, at, next(at))` for every step, including the
// last, which returns to the leader.
//
// `marks` is working memory, and may have any size. A position that has a bit there is known at
// once to be a leader or not. Any other costs a walk along its cycle.
pub inline fn each_link(
  count: Size,
  next: pure fn(Int) -> Int,
  edit marks: [u64],
  link: fn(Int, Int, Int),
) {
  marks.first_items(count.ceil_div(64)).fill(0)
  marked_below = marks.size * 64
  var left: Int = count
  for leader in 0..count {
    if left == 0 { return }
    is_new = if leader < marked_below { not is_marked(marks, leader) } else { leads(leader, next) }
    if not is_new { continue }

    var at: Int = leader
    loop {
      left -= 1
      if at < marked_below { marks[at >> 6] |= u64(1) << (at & 63) }
      following = next(at)
      link(leader, at, following)
      if following == leader { break }
      at = following
    }
  }
}

fn is_marked(marks: [u64], position: Int) -> Bool {
  (marks[position >> 6] >> (position & 63)) & 1 == 1
}

// Whether a position is the lowest in its cycle.
inline fn leads(position: Int, next: pure fn(Int) -> Int) -> Bool {
  var at = next(position)
  while at > position { at = next(at) }
  at == position
}
