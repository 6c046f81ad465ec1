# Notes

## Open questions about the spec
- **What is scratch made of?** The spec doesn't say. Here it's a slice of the matrix's own item
  type, counted in items. A call's stack space, up to 16 KB and 700 items, isn't counted.
- **How little scratch is "tiny"?** Here it's less than the matrix's longer side, which is what a
  shuffle needs.
- **Should the planner prefer cycles where they're faster?** The spec keeps them for when scratch is
  tiny, so the planner picks shuffles whenever they fit. But cycles are about as fast on most
  shapes, and 1.5 to 2.7 times as fast when the sides share a large factor (see the times in
  README.md).
- **How wide may an item be?** The spec doesn't say. A call keeps up to 700 items on the stack, and
  generic code can't ask how large one is, so items of over 64 KB need a build with `--stack`.
  Smaller buffers would raise that limit, but every caller's runs would be shorter.
- **Should a caller be able to say `must not panic`?** The spec doesn't say. Here its release is
  refused, since that line doesn't use `in_place`'s claim. To allow it, about 15 guards in the inner
  loops would each need a proof of their own, and the recursions a measure that isn't a spec
  function, such as `bit_width()`.
- **May a call use several threads?** The spec doesn't say. Here it doesn't, since starting them
  allocates, which rule 4 forbids.

## Rules that must always hold
1. The item at row r and column c ends at row c and column r, whatever the shape, the scratch and
   the method. No item is lost, doubled or changed.
2. Transposing twice gives me back what I started with.
3. The planner never picks a method that needs more scratch than I gave it, and it always has a
   method, even if I gave it none.
4. Nothing is allocated behind my back.
5. The method that's reported is the one that ran.
6. If my call is refused, my matrix is as I left it.
7. A call ends, and if it has the stack that README.md asks for, it doesn't panic.

## Other rules
- A side may be 0. The slice then has to be empty, and the other side may be any size.
- What the scratch holds on entry never matters. Afterward, the part that the plan names may hold
  copies of the matrix's items.
- Shuffles use all the scratch that their plan names. Cycles may use less, and ask for none unless
  it would be more than their own buffer of 512 items.
- `:cycles` names a method, and not each of its steps. A matrix that fits in the buffer, or that's
  one square and a margin, may be transposed by it without following any cycle.
