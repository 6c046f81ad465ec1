// What a row's shuffle fetches as it goes. Nothing here changes a result.
import ../common/blocks { block }
import ../common/fetch { Distance, chunk }
import ../common/permutation { Direction }

// How far ahead `:later_lanes` looks.
pub const lanes_ahead = 2 * block

// It's either the next row to be copied, which starts this far after the one that's being read, or
// a later block of the two rows in hand. Later rungs are the first number further along a lane, and
// the second further along the shuffled row.
pub type Fetch = next_row(Distance) | later_lanes | later_rungs(Size, Size)

// How many lanes beyond a block's own it needs the starts of.
pub inline fn Fetch.extra_lanes(self) -> Size {
  if self is :later_lanes { lanes_ahead } else { 0 }
}

// Fetches as much as one block copies. `lanes` and `rungs` have where the block's own start, and
// `lanes` goes on for `lanes_ahead` more. `copied` is about how many of the row's items are done.
pub inline fn Fetch.for_block<T: Plain>(
  self,
  copied: Int,
  lanes: [Size],
  in_lane: Size,
  rungs: [Size],
  in_rung: Size,
  direction: Direction,
  from: [T],
  to: [T],
) {
  (lanes_on, along_lane, along_row): (Size, Size, Size) = match self {
    :next_row(start) => {
      fetch.sweep(from, start + copied)
      fetch.sweep(from, start + copied + chunk)
      return
    }
    :later_lanes => (lanes_ahead, 0, lanes_ahead)
    :later_rungs(along_lane, along_row) => (0, along_lane, along_row)
  }

  plain = if direction is :apply { from } else { to }
  shuffled = if direction is :apply { to } else { from }
  for start in lanes[lanes_on..][..block] {
    fetch.run<T, block>(plain, start + in_lane + along_lane)
  }

  for start in rungs { fetch.run<T, block>(shuffled, start + in_rung + along_row) }
}
