// Why a walk visits each position once.
part of permutation

spec fn has_mark(marks: [u64], p: Int) -> Bool {
  0 <= p < marks.size * 64 and (marks[p / 64] >> (p % 64)) & 1 == 1
}

spec fn zeros(count: Int) -> [Int] {
  claim result.size == max(count, 0), result.count(turn => turn == 0) == result.size
  claim every p in 0..result.size { result[p] == 0 }

  if count <= 0 { [] } else { zeros(count - 1) + [0] }
}

spec fn visited(turns: [Int], at: Int, turn: Int) -> [Int] {
  if 0 <= at < turns.size { turns.with_item_at(at, turn) } else { turns }
}

pub spec fn Walk.is_valid<P: Permutation>(self, moves: P, marks: [u64]) -> Bool {
  opaque
  @follows(moves)
    and every p in 0..min(moves.count(), marks.size * 64) { has_mark(marks, p) == @has_visited(p) }
}

// The visited positions are whole cycles with lower leaders, and a path from `leader` up to `at`.
spec fn Walk.follows<P: Permutation>(self, moves: P) -> Bool {
  is_open = @at != @leader
  @turns.size == moves.count()
    and @left == @turns.count(turn => turn == 0)
    and @left <= @turns.size
    and (every p in 0..@leader { @has_visited(p) })
    and (not is_open
      or (@leader < @at < @turns.size
        and not @has_visited(@at)
        and @has_visited(@leader)
        and @has_visited(moves.target(@at))))
    and every p in 0..@turns.size {
      source = moves.source(p)
      @turns[p] == 0
        or (@left < @turns[p] <= @turns.size
          and moves.target(source) == p
          and (@has_visited(moves.target(p)) or (is_open and p == @leader))
          and not (is_open and source == @leader)
          and if is_open and source == @at {
            @turns[p] == @left + 1
          } else {
            @has_visited(source) and (source < @leader or @turns[source] < @turns[p])
          })
    }
}

// How a link changes a walk.
pub spec fn Walk.took<P: Permutation>(self, earlier: Walk, moves: P, link: Link) -> Bool {
  Link { leader, at, next } = link
  is_last = next == leader
  next == moves.source(at)
    and not earlier.has_visited(at)
    and (is_last or (next != at and not earlier.has_visited(next)))
    and (if at == leader {
      earlier.open_ends() is none
    } else {
      earlier.open_ends() == (leader, at)
    })
    and (if is_last { @open_ends() is none } else { @open_ends() == (leader, next) })
    and every p in 0..moves.count() {
      was = earlier.origin(moves, p)
      @has_visited(p) == (p == at or earlier.has_visited(p))
        and @origin(moves, p) == (if is_last { was } else { exchanged(was, leader, next) })
        and (is_last or @origin(moves, p) == earlier.origin(moves, exchanged(p, at, next)))
    }
}

proof fn followed<P: Permutation>(walk: Walk, earlier: Walk, moves: P, link: Link) {
  require earlier.follows(moves), not earlier.has_visited(earlier.at), earlier.left > 0
  require link.leader == earlier.leader, link.at == earlier.at, link.at < moves.count()
  require link.next < moves.count(),
    link.next == moves.source(link.at),
    moves.target(link.next) == link.at
  require walk.turns == visited(earlier.turns, link.at, earlier.left), walk.left == earlier.left - 1
  require walk.leader == link.leader + if link.next == link.leader { 1 } else { 0 }
  require walk.at == if link.next == link.leader { walk.leader } else { link.next }

  claim walk.follows(moves)
  claim walk.took(earlier, moves, link)

  prove link.next == link.leader or (link.next != link.at and not earlier.has_visited(link.next))
}
