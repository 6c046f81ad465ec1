// Checks a request to reorder an array's axes.
import ./axes { names_each_once, size_of, volume_of }
import ./few { Few, max_axes }

pub type Sides = Few<Size>

// If several apply, the first is given. `:wrong_size` holds the size of the slice.
pub type Refusal = too_many_axes(Size) | bad_order | too_large(Sides) | wrong_size(Size, Sides)

pub Refusal is Shown {
  fn text(self) -> Text {
    match self {
      :too_many_axes(count) => "{count} axes are more than the limit of {max_axes}"
      :bad_order => "the order doesn't name each axis exactly once"
      :too_large(sides) => "{an_array(sides)} is too large"
      :wrong_size(size, sides) => "{items_dont(size)} make {an_array(sides)}"
    }
  }
}

pub fn items_dont(count: Size) -> Text {
  if count == 1 { "1 item doesn't" } else { "{count} items don't" }
}

fn an_array(sides: Sides) -> Text {
  if sides.size == 0 { return "an array with no axes" }
  "an array of {sides.items().map(side => "{side}").join(" by ")}"
}

// These limits are README.md's, written out so that a slip in a constant is caught.
pub spec fn is_valid(sides: [Size], order: [Int]) -> Bool {
  sides.size <= 8 and names_each_once(order, sides.size) and size_of(sides) <= 1 << 56
}

// This is the first refusal that applies, given that one does.
pub spec fn is_first(refusal: Refusal, sides: [Size], order: [Int]) -> Bool {
  if sides.size > 8 {
    return refusal is :too_many_axes(count) and count == sides.size
  }

  if not names_each_once(order, sides.size) { return refusal is :bad_order }
  if size_of(sides) > 1 << 56 {
    return refusal is :too_large(given) and given.items() == sides
  }

  refusal is :wrong_size(_, given) and given.items() == sides
}

// Returns how many items the array has.
pub fn check(sides: [Size], order: [Int]) -> Size fails Refusal {
  claim succeeds == is_valid(sides, order)
  claim if succeeds { result == size_of(sides) }
  claim if fails Refusal(refusal) { is_first(refusal, sides, order) }
  claim never panics

  if sides.size > max_axes { fail :too_many_axes(sides.size) }
  if not is_order(order, sides.size) { fail :bad_order }
  item_count(sides) else fail :too_large(kept(sides))
}

// Checks a slice of `size` items too.
pub fn check_slice(size: Size, sides: [Size], order: [Int]) fails Refusal {
  claim succeeds == (is_valid(sides, order) and size_of(sides) == size)
  claim if fails Refusal(refusal) { is_first(refusal, sides, order) }
  claim never panics

  if check(sides, order) != size { fail :wrong_size(size, kept(sides)) }
}

fn is_order(order: [Int], count: Size) -> Bool {
  claim result == names_each_once(order, count)

  proof if names_each_once(order, count) { axes.is_an_order(order, count) }
  if order.size != count { return false }
  for axis in 0..count {
    if not order.has(axis) { return false }
  }

  proof axes.has_no_room_for_more(order, count)
  true
}

// Returns none if there are too many to count in a Size.
fn item_count(sides: [Size]) -> Size? {
  claim if result is some(count) { count == size_of(sides) } else { size_of(sides) > 1 << 56 }

  proof axes.is_empty_if_a_side_is(sides)
  if sides.has(0) { return 0 }
  var count: Size = 1
  for axis, side in sides {
    invariant count == volume_of(sides, range_list(0, axis))

    proof axes.count_splits(sides, axis + 1)

    count = try Size.of(try count.checked_mul(side))
  }

  count
}

fn kept(sides: [Size]) -> Sides {
  require sides.size <= max_axes
  claim result.items() == sides

  var copied = Sides(0)
  for side in sides { copied.push(side) }

  copied
}
