// Weaves two, three or four strands of items into one, and takes them apart again.
//
// So few strands don't fill a block, but the loop is vectorized if the compiler knows how many.
import cpu/simd512
import ./fetch { Offset, chunk }
import ./permutation { Direction }

pub fn can_weave(strands: Size) -> Bool { 2 <= strands <= 4 }

// Item i of strand k is at `starts[k] + i`, and once it's woven, at `woven + i * starts.size + k`.
// Meanwhile it fetches the row that starts `ahead` items after `from`, or else its own next items.
pub simd fn weave<T: Plain>(
  from: [T],
  edit to: [T],
  starts: [Size],
  woven: Size,
  length: Size,
  direction: Direction,
  ahead: Offset?,
) {
  require can_weave(starts.size)

  simd512.enable()
  match starts.size {
    2 => weave_strands<T, 2>(from, edit to, starts, woven, length, direction, ahead)
    3 => weave_strands<T, 3>(from, edit to, starts, woven, length, direction, ahead)
    else => weave_strands<T, 4>(from, edit to, starts, woven, length, direction, ahead)
  }
}

const lookahead = 8 * chunk

inline fn weave_strands<T: Plain, count>(
  from: [T],
  edit to: [T],
  starts: [Size],
  woven: Size,
  length: Size,
  direction: Direction,
  ahead: Offset?,
) {
  whole = length / chunk * chunk
  var strands = [[from[0]; chunk]; count]
  for i in 0..whole by chunk {
    at = woven + i * count
    for k in 0..count {
      strand = starts[k] + i + lookahead
      braid = at + lookahead * count + k * chunk
      if ahead is some(distance) {
        fetch.sweep(from, distance + i * count + k * chunk + woven)
      } else {
        fetch.run<T, chunk>(from, if direction is :apply { strand } else { braid })
        fetch.run<T, chunk>(to, if direction is :apply { braid } else { strand })
      }
    }

    match direction {
      :apply => {
        for k in 0..count { strands[k].copy_from(from[starts[k] + i..][..chunk]) }
        edit part = to[at..][..chunk * count]
        for j in 0..chunk {
          for k in 0..count { part[j * count + k] = strands[k][j] }
        }
      }
      :undo => {
        part = from[at..][..chunk * count]
        for j in 0..chunk {
          for k in 0..count { strands[k][j] = part[j * count + k] }
        }

        for k in 0..count { to[starts[k] + i..][..chunk].copy_from(strands[k]) }
      }
    }
  }

  for k, start in starts {
    for i in whole..length {
      match direction {
        :apply => { to[woven + i * count + k] = from[start + i] }
        :undo => { to[start + i] = from[woven + i * count + k] }
      }
    }
  }
}
