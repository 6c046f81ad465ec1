// Finds the cycles of a permutation in a fixed amount of memory.

part proofs/permutation

// The stack space for remembering which positions were visited: 4 KB, or 32,768 positions.
pub const mark_words = 512

// Whether to apply a permutation, or its inverse.
pub type Direction = apply | undo

pub fn Direction.opposite(self) -> Direction {
  if self is :apply { :undo } else { :apply }
}

// Gives each of `count` positions what another one had. `target` is the inverse of `source`, so no
// two positions have the same source.
pub trait Permutation {
  count(self) -> Size
  spec source(self, at: Int) -> Int
  spec target(self, at: Int) -> Int
  next(self, at: Size) -> Size
    require at < @count()
    claim result < @count(), result == @source(at), @target(result) == at
}

// One link of a cycle, whose lowest position is its leader. The last link returns to the leader.
pub data Link { leader: Size, at: Size, next: Size }

// Walks once around each cycle of a permutation.
//
// Between cycles, `at` and `leader` are both the next position to try. `turns` has 0 for a position
// that hasn't been visited, and otherwise how many were left when it was.
pub type Walk { leader: Size, at: Size, pub readonly left: Size, turns: ProofOnly<List<Int>> }

pub spec fn Walk.has_visited(self, p: Int) -> Bool { 0 <= p < @turns.size and @turns[p] > 0 }

// What position `p` would hold by now, if the two ends of each link but a cycle's last were
// swapped.
pub spec fn Walk.origin<P: Permutation>(self, moves: P, p: Int) -> Int {
  opaque
  if @has_visited(p) { moves.source(p) } else if p == @at { @leader } else { p }
}

// The leader of a cycle that's partly walked, and how far that has got.
pub spec fn Walk.open_ends(self) -> (Int, Int)? {
  if @at == @leader { none } else { (@leader, @at) }
}

pub spec fn exchanged(p: Int, a: Int, b: Int) -> Int {
  if p == a { b } else if p == b { a } else { p }
}

// `marks` is working memory, and may have any size. A position that has a bit there is known at
// once to be a leader or not. Any other costs a walk along its cycle.
pub inline fn Walk.new<P: Permutation>(moves: P, edit marks: [u64]) -> Walk {
  claim result.is_valid(moves, marks), result.open_ends() is none
  claim every p in 0..moves.count() { not result.has_visited(p) and result.origin(moves, p) == p }

  count = moves.count()
  marks.first_items(count.ceil_div(64)).fill(0)
  Walk { leader: 0, at: 0, left: count, turns: proof_only(zeros(count)) }
}

// Returns the next link, or none once every position has been visited.
pub inline fn Walk.next<P: Permutation>(edit self, moves: P, edit marks: [u64]) -> Link? {
  spec was_valid = (old self).is_valid(moves, old marks)

  claim if was_valid { @is_valid(moves, marks) }
  claim if was_valid and result is none {
    every p in 0..moves.count() {
      (old self).has_visited(p) and (old self).origin(moves, p) == moves.source(p)
    }
  }

  claim if result is some(link) { max(link.leader, max(link.at, link.next)) < moves.count() }
  claim if result is not none { @left < old @left }
  claim if was_valid and result is some(link) { @took(old self, moves, link) }
  claim never panics
  claim terminates

  if @left == 0 { return none }
  if @at == @leader { @find_leader(moves, marks) }
  if max(@leader, @at) >= moves.count() { return none }
  link = Link { leader: @leader, at: @at, next: moves.next(@at) }
  spec found = self
  if link.at < marks.size * 64 { mark(edit marks, link.at) }
  @turns = proof_only(visited(@turns, link.at, @left))
  @left -= 1
  if link.next == link.leader { @leader += 1 }
  @at = if link.next == link.leader { @leader } else { link.next }
  proof if was_valid { followed(self, found, moves, link) }
  link
}

// Skips the positions that were on earlier cycles.
inline fn Walk.find_leader<P: Permutation>(edit self, moves: P, marks: [u64]) {
  spec was_valid = (old self).is_valid(moves, marks)

  require @at == @leader
  claim @at == @leader, @left == old @left, @turns == old @turns
  claim if was_valid { @is_valid(moves, marks) and not @has_visited(@leader) }

  count = moves.count()
  while @leader < count {
    decreases count - @leader

    is_new = if @leader < marks.size * 64 { not is_marked(marks, @leader) } else { @leads(moves) }
    if is_new { return }
    @leader += 1
    @at = @leader
  }
}

// Whether the position that's being tried is the lowest in its cycle.
inline fn Walk.leads<P: Permutation>(self, moves: P) -> Bool {
  spec is_sound = @at == @leader and @follows(moves)

  require @leader < moves.count()
  claim if is_sound { result == not @has_visited(@leader) }

  // No cycle is longer than this loop.
  var at = moves.next(@leader)
  for links in 0..moves.count() {
    invariant if is_sound and not @has_visited(@leader) { not @has_visited(at) }
    invariant if is_sound and @has_visited(@leader) {
      at < @leader or 0 < @turns[at] < @turns[@leader] - links
    }

    if at <= @leader { break }
    at = moves.next(at)
  }

  at >= @leader
}

fn is_marked(marks: [u64], position: Size) -> Bool {
  require position < marks.size * 64
  claim result == has_mark(marks, position)

  (marks[position >> 6] >> (position & 63)) & 1 == 1
}

inline fn mark(edit marks: [u64], position: Size) {
  require position < marks.size * 64
  claim every p in 0..marks.size * 64 {
    has_mark(marks, p) == (p == position or has_mark(old marks, p))
  }

  marks[position >> 6] |= u64(1) << (position & 63)
}
