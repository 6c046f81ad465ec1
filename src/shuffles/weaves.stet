// Weaves two, three or four strands of items into one, and takes them apart again.
//
// So few strands don't fill a block, but the loop is vectorized if the compiler knows how many.
import cpu/simd512
import ../common/fetch { chunk }
import ../common/grid { moved }
import ../common/permutation { Direction }
import ./copies { Wanted, agrees, improves, is_linked }
import ./row_fetch { Fetch }

pub fn can_weave(strands: Size) -> Bool { 2 <= strands <= 4 }

pub spec fn is_wanted<T: Exact>(
  wanted: [T],
  from: [T],
  starts: [Size],
  woven: Int,
  length: Int,
  direction: Direction,
) -> Bool {
  opaque

  claim if result { wanted.size == from.size }

  wanted.size == from.size and every k in 0..starts.size {
    every i in 0..length {
      is_linked(wanted, from, direction, starts[k] + i, woven + i * starts.size + k)
    }
  }
}

// The first `length` items of each strand are copied.
pub spec fn is_woven<T: Exact>(
  to: [T],
  wanted: [T],
  starts: [Size],
  woven: Int,
  length: Int,
  direction: Direction,
) -> Bool {
  if direction is :apply {
    agrees(to, wanted, woven, length * starts.size)
  } else {
    copies.has_crossed(to, wanted, starts, 0, length)
  }
}

// Item i of strand k is at `starts[k] + i`, and once it's woven, at `woven + i * starts.size + k`.
// Meanwhile it fetches the next row, if `what` says so, or else its own next items.
pub simd fn weave<T: Plain>(
  from: [T],
  edit to: [T],
  starts: [Size],
  woven: Size,
  length: Size,
  direction: Direction,
  what: Fetch,
  wanted: Wanted<T>,
) {
  require can_weave(starts.size), from.size > 0
  require to.size == from.size, woven + length * starts.size <= from.size
  require every start in starts { start + length <= from.size }
  claim if is_wanted(wanted, from, starts, woven, length, direction) {
    is_woven(to, wanted, starts, woven, length, direction) and improves(to, old to, wanted)
  }

  claim never panics

  simd512.enable()
  match starts.size {
    2 => weave_strands<T, 2>(from, edit to, starts, woven, length, direction, what, wanted)
    3 => weave_strands<T, 3>(from, edit to, starts, woven, length, direction, what, wanted)
    else => weave_strands<T, 4>(from, edit to, starts, woven, length, direction, what, wanted)
  }
}

const lookahead = 8 * chunk

inline fn weave_strands<T: Plain, count>(
  from: [T],
  edit to: [T],
  starts: [Size],
  woven: Size,
  length: Size,
  direction: Direction,
  what: Fetch,
  wanted: Wanted<T>,
) {
  spec is_sound = is_wanted(wanted, from, starts, woven, length, direction)

  require starts.size == count, from.size > 0
  require to.size == from.size, woven + length * count <= from.size
  require every start in starts { start + length <= from.size }
  claim if is_wanted(wanted, from, starts, woven, length, direction) {
    is_woven(to, wanted, starts, woven, length, direction) and improves(to, old to, wanted)
  }

  claim never panics

  whole = length / chunk * chunk
  var strands = [[from[0]; chunk]; count]
  for i in 0..whole by chunk {
    invariant i % chunk == 0
    invariant if is_sound {
      is_woven(to, wanted, starts, woven, i, direction) and improves(to, old to, wanted)
    }

    at = woven + i * count
    for k in 0..count {
      strand = starts[k] + i + lookahead
      braid = at + lookahead * count + k * chunk
      if what is :next_row(distance) {
        fetch.sweep(from, distance + i * count + k * chunk + woven)
      } else {
        fetch.run<T, chunk>(from, if direction is :apply { strand } else { braid })
        fetch.run<T, chunk>(to, if direction is :apply { braid } else { strand })
      }
    }

    match direction {
      :apply => {
        spec earlier = to
        join_chunks<T, count>(from, starts, i, edit to[at..][..chunk * count], edit strands)
        prove if is_sound { agrees(to, wanted, at, chunk * count) }
      }
      :undo => {
        split_chunks<T, count>(from[at..][..chunk * count], edit strands)
        for k in 0..count {
          invariant if is_sound {
            is_woven(to, wanted, starts, woven, i, direction)
              and improves(to, old to, wanted)
              and every n in 0..k { agrees(to, wanted, starts[n] + i, chunk) }
          }

          to[starts[k] + i..][..chunk].copy_from(strands[k])
        }
      }
    }
  }

  for k, start in starts {
    for i in whole..length {
      invariant if is_sound {
        improves(to, old to, wanted)
          and is_partway<T, count>(to, wanted, starts, woven, length, direction, whole, k, i)
      }

      match direction {
        :apply => { to[woven + i * count + k] = from[start + i] }
        :undo => { to[start + i] = from[woven + i * count + k] }
      }
    }
  }
}

// Weaves a chunk of each strand, from its item i on.
inline fn join_chunks<T: Plain, count>(
  from: [T],
  starts: [Size],
  i: Size,
  edit part: [T],
  edit strands: [[T; chunk]; count],
) {
  require starts.size == count, part.size == chunk * count
  claim every n in 0..part.size { moved(part, n, from, starts[n % count] + i + n / count) }

  for k in 0..count {
    invariant every n in 0..k {
      every j in 0..chunk { moved(strands[n], j, from, starts[n] + i + j) }
    }

    strands[k].copy_from(from[starts[k] + i..][..chunk])
  }

  for j in 0..chunk {
    invariant every n in 0..j * count { identical(part[n], strands[n % count][n / count]) }

    for k in 0..count { part[j * count + k] = strands[k][j] }
  }
}

inline fn split_chunks<T: Plain, count>(part: [T], edit strands: [[T; chunk]; count]) {
  require part.size == chunk * count
  claim every k in 0..count {
    every j in 0..chunk { moved(strands[k], j, part, j * count + k) }
  }

  for j in 0..chunk {
    for k in 0..count { strands[k][j] = part[j * count + k] }
  }
}

// The strands before k are copied, strand k is up to item i, and the others are up to `whole`.
spec fn is_partway<T: Exact, count>(
  to: [T],
  wanted: [T],
  starts: [Size],
  woven: Int,
  length: Int,
  direction: Direction,
  whole: Int,
  k: Int,
  i: Int,
) -> Bool {
  if direction is :apply {
    every t in woven..woven + length * count {
      n = (t - woven) % count
      if (t - woven) / count < (if n < k { length } else if n == k { i } else { whole }) {
        moved(to, t, wanted, t)
      }
    }
  } else {
    every n in 0..starts.size {
      agrees(to, wanted, starts[n], if n < k { length } else if n == k { i } else { whole })
    }
  }
}
