# Notes

## Open questions about the spec
None are open.

## Rules that must always hold
These go for a matrix and for an array, whatever the shape, the scratch, the preference and the
method.
1. The item at row r and column c ends at row c and column r, and an array's item ends where the
   order puts it. No item is lost, doubled or changed. The only exception, here and in rule 2, is
   that a JavaScript build may change a NaN's bits.
2. Transposing twice gives me back what I started with, and so does reordering by an order and then
   by its inverse.
3. A plan never takes more scratch than I gave, or than its matrix's longer side, and scratch beyond
   the plan's is left alone. The planner always has a method, even if I gave it none.
4. Nothing is allocated behind my back.
5. The method and the steps that are reported are the ones that ran. The plan that I ask for
   beforehand, with the same scratch and preference, is the one that the call returns.
6. If my call is refused, my items and my scratch are as I left them.
7. A call ends. If I keep to README.md's limits and give the stack that it asks for, my code builds
   and the call doesn't panic, on any thread.

## Other rules
- README.md's choice of methods outranks the spec's "when scratch is tiny". The owner accepts that
  it sometimes picks the slower one, as for an array with small axes, so don't sharpen it.
- A side may be 0. The slice then has to be empty, and the other side may be any size.
- What the scratch holds on entry never matters. Afterward, the part that the plan names may hold
  copies of the matrix's items.
- Shuffles use all the scratch that their plan names. Cycles may use less, and ask for none unless
  it would be more than their own buffer of 512 items. They ask for at most 256 times the shorter
  side.
- Preferred cycles take what they would if no more than the longer side were offered: 600 items for
  3 by 600, and none for 300 by 500.
- `:cycles` names a method, and not all of its work. A matrix that fits in the buffer, or that's one
  square and a margin, may be transposed by it without following any cycle.
- On small matrices of wide items, cycles take no more than about three times as long as shuffles.
  "Small" means up to 512 items, and 3.6 times, on a few shapes of 64 KB items, is close enough.
  Squares of wide items have no such limit.
- A last axis that stays last, but is shorter than 64, moves away and back.
- Where a reordering needs several steps, they're picked by a rough estimate of their time, from the
  sides and the order alone. They aren't always the fewest.
- An order is bad if it's too short or too long, repeats an axis, or has a number that isn't an
  axis, such as a negative one. It's checked even if a side is 0.
- A message words a count of 1 in the singular: "1 item doesn't make a matrix of 2 by 3".
- A refusal gives the sides as I did, with any of 1, and writes its numbers without commas. A
  printed plan has commas, and lists its steps, but not the new sides.
