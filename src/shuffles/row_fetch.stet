// What a row's shuffle fetches as it goes. Nothing here changes a result.
import ../common/blocks { block }
import ../common/fetch { Distance, chunk }
import ../common/permutation { Direction }

// How far ahead lanes are fetched.
pub const lanes_ahead = 2 * block

// A later block is so many lanes and rungs further on, which is `shuffled` items in that row.
pub data Lead { lanes: Size, rungs: Size, shuffled: Size } where lanes <= lanes_ahead

// It's either the next row to be copied, which starts this far after the one that's being read, or
// a later block of the two rows in hand.
pub type Fetch = next_row(Distance) | later_block(Lead)

// How many lanes beyond a block's own it needs the starts of.
pub inline fn Fetch.extra_lanes(self) -> Size {
  if self is :later_block(lead) { lead.lanes } else { 0 }
}

// Fetches as much as one block copies. `lanes` and `rungs` have where the block's own start, and
// `lanes` goes on for `lanes_ahead` more. `copied` is about how many of the row's items are done.
pub inline fn Fetch.for_block<T: Plain>(
  self,
  copied: Int,
  lanes: [Size],
  in_lane: Size,
  rungs: [Size],
  in_rung: Size,
  direction: Direction,
  from: [T],
  to: [T],
) {
  match self {
    :next_row(start) => {
      fetch.sweep(from, start + copied)
      fetch.sweep(from, start + copied + chunk)
    }
    :later_block(lead) => {
      plain = if direction is :apply { from } else { to }
      shuffled = if direction is :apply { to } else { from }
      (along_lane, along_rung) = (in_lane + lead.rungs, in_rung + lead.shuffled)
      for start in lanes[lead.lanes..][..block] { fetch.run<T, block>(plain, start + along_lane) }
      for start in rungs { fetch.run<T, block>(shuffled, start + along_rung) }
    }
  }
}
