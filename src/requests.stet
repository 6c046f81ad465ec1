// Checks a request to reorder an array's axes.
import ./few { Few, max_axes }

pub type Sides = Few<Size>

// If several apply, the first is given. `:wrong_size` holds the size of the slice.
pub type Refusal = too_many_axes(Size) | bad_order | too_large(Sides) | wrong_size(Size, Sides)

pub Refusal is Shown {
  fn text(self) -> Text {
    match self {
      :too_many_axes(count) => "{count} axes are more than the limit of {max_axes}"
      :bad_order => "the order doesn't name each axis exactly once"
      :too_large(sides) => "{an_array(sides)} is too large"
      :wrong_size(size, sides) => "{items_dont(size)} make {an_array(sides)}"
    }
  }
}

pub fn items_dont(count: Size) -> Text {
  if count == 1 { "1 item doesn't" } else { "{count} items don't" }
}

fn an_array(sides: Sides) -> Text {
  if sides.size == 0 { return "an array with no axes" }
  "an array of {sides.items().map(side => "{side}").join(" by ")}"
}

// Returns how many items the array has.
pub fn check(sides: [Size], order: [Int]) -> Size fails Refusal {
  if sides.size > max_axes { fail :too_many_axes(sides.size) }
  if not names_each_once(order, sides.size) { fail :bad_order }
  item_count(sides) else fail :too_large(kept(sides))
}

// Checks a slice of `size` items too.
pub fn check_slice(size: Size, sides: [Size], order: [Int]) fails Refusal {
  if check(sides, order) != size { fail :wrong_size(size, kept(sides)) }
}

fn names_each_once(order: [Int], axes: Size) -> Bool {
  if order.size != axes { return false }
  for axis in 0..axes {
    if not order.has(axis) { return false }
  }

  true
}

// Returns none if there are too many to count in a Size.
fn item_count(sides: [Size]) -> Size? {
  if sides.has(0) { return 0 }
  var count: Size = 1
  for side in sides { count = try Size.of(try count.checked_mul(side)) }
  count
}

fn kept(sides: [Size]) -> Sides {
  require sides.size <= max_axes

  var copied = Sides(0)
  for side in sides { copied.push(side) }
  copied
}
