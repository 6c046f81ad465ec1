// A list with room for an item for each axis. It's stored in place, so it never allocates.

pub const max_axes = 8

pub type Few<T: Plain> { slots: [T; max_axes], pub readonly size: Size } where size <= max_axes

pub Few is Equal

// `blank` fills the unused slots, which `==` compares too.
internal fn Few.new(blank: T) -> Few<T> { Few { slots: [blank; max_axes], size: 0 } }

pub fn Few.items(self) -> [T] { @slots[..@size] }

internal fn Few.push(edit self, item: T) {
  require @size < max_axes
  claim identical(@items(), (old self).items() + [item])

  @slots[@size] = item
  @size += 1
}

internal fn Few.push_front(edit self, item: T) {
  require @size < max_axes
  claim identical(@items(), [item] + (old self).items())

  @push(item)
  @trade(0, @size - 1, @size)
}

// Makes the items in `start..middle` trade places with those in `middle..end`.
internal fn Few.trade(edit self, start: Size, middle: Size, end: Size) {
  spec was = (old self).items()

  require start <= middle <= end <= @size
  claim identical(@items(), was[..start] + was[middle..end] + was[start..middle] + was[end..])

  @slots[start..end].rotate_left(middle - start)
}
