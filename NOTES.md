# Notes

## Open questions about the spec
None are open. The owner has decided these:
- **Cycles aren't only for when scratch is tiny.** Two kinds of rectangle take them whatever is
  offered, unless the caller prefers shuffles: one whose sides' greatest common factor is 128 or
  more, and one whose shorter side is at most 8 and whose longer is at least 1,000,000. The owner
  chose this over the spec's "when scratch is tiny", and accepts that it sometimes picks the slower
  method, so don't sharpen it. For any other rectangle, "tiny" is less than the longer side, which
  is what a shuffle needs.
- **Scratch is counted in items of the matrix's own type.** A call's stack space isn't counted.
- **Items of up to 64 KB are enough, and of up to 12 KB in Wasm.** Wider ones stay as README.md
  describes.
- **A caller needn't be able to say `must not panic`.** The claim that README.md offers will do.
- **A call uses one thread.**
- **A JavaScript build may change a NaN's bits,** which includes turning a signaling F32 quiet.
  JavaScript can't be relied on to keep them, so README.md warns of it, and gives ways that do.
- **README.md's times, and its advice to pass no scratch, are for native code.** It points callers
  in JavaScript to Wasm.
- **An array with small axes may be slower with scratch than without.** The planner's rule stays,
  and README.md tells such callers to prefer cycles.
- **A call that's kept in a variable by its bare name takes the preference too.** README.md shows
  how to leave that out, and the calls won't change again for it.

## Rules that must always hold
1. The item at row r and column c ends at row c and column r, whatever the shape, the scratch and
   the method. No item is lost, doubled or changed, except that a JavaScript build may change a
   NaN's bits. That's the only exception, and it goes for rules 2 and 8 too.
2. Transposing twice gives me back what I started with.
3. A plan never takes more scratch than I gave, or than the longer side, and scratch beyond the
   plan's is left alone. The planner always has a method, even if I gave it none.
4. Nothing is allocated behind my back.
5. The method that's reported is the one that ran.
6. If my call is refused, my matrix or array, and my scratch, are as I left them.
7. A call ends. If I keep to README.md's limits and give the stack that it asks for, my code builds
   and the call doesn't panic, on any thread.
8. When I reorder an array's axes, every item ends, unchanged, where the order puts it, and the
   inverse order gives me back what I started with.
9. A reordering's steps are the ones that ran. They stay within the scratch that I gave, and
   scratch beyond the plan's is left alone.
10. A preference for a method never changes where an item ends.
11. The plan that I ask for beforehand, with the same preference and scratch, is the one that the
    call returns.

## Other rules
- A side may be 0. The slice then has to be empty, and the other side may be any size.
- What the scratch holds on entry never matters. Afterward, the part that the plan names may hold
  copies of the matrix's items.
- Shuffles use all the scratch that their plan names. Cycles may use less, and ask for none unless
  it would be more than their own buffer of 512 items. They ask for at most 256 times the shorter
  side, and for none if the sides' greatest common factor is 128 or more.
- A preference for shuffles gives way to rule 3. With less scratch than the longer side, the call
  isn't refused, and gets the cycles that it would with no preference.
- So does a preference for cycles. They take what they would if no more than the longer side were
  offered: 600 items for 3 by 600, and none for 300 by 500.
- A preference changes only the method and scratch of a rectangle, or of a step whose matrices are
  rectangles with runs of 1.
- A message words a count of 1 in the singular: "1 item doesn't make a matrix of 2 by 3".
- `:cycles` names a method, and not each of its steps. A matrix that fits in the buffer, or that's
  one square and a margin, may be transposed by it without following any cycle.
- On small matrices of wide items, cycles take no more than about three times as long as shuffles.
  "Small" is taken to mean up to 512 items, which is what fits in their buffer.
- A step whose runs are longer than 1 has runs of at least 64, and its method is `:cycles`. So a
  last axis that stays last, but is shorter than that, moves away and back.
- Where a reordering needs several steps, they're picked by a rough estimate of their time, from the
  sides and the order alone. They aren't always the fewest.
- An order is bad if it's too short or too long, repeats an axis, or has a number that isn't an
  axis, such as a negative one. It's checked even if a side is 0.
- A refusal gives the sides as I did, with any of 1, and writes its numbers without commas. A
  printed plan has commas, and lists its steps, but not the new sides.
