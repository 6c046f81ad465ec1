# transpose
This package swaps a matrix's rows and columns inside the slice that holds it. Use it when a table arrived by rows, you need it by columns, and there's no room for a second copy. It works with whatever scratch space you can spare, even none. It can also [reorder the axes](#reordering-axes) of an array.

## Transposing a matrix
Add the package to your project with `stet add PATH/TO/THIS/FOLDER local/transpose`. Save this as example.stet, and run it with `stet run example.stet`.

```stet
import local/transpose

fn main() {
  var items = [1.0, 2.0, 3.0, 4.0, 5.0, 6.0]  // 2 rows of 3
  var scratch = List.filled(transpose.useful_scratch(2, 3), 0.0)
  plan = transpose.in_place(edit items, 2, 3, edit scratch)
  Console.print("{items}")  // [1, 4, 2, 5, 3, 6], which is 3 rows of 2
  Console.print("{plan}")  // row and column shuffles, with 3 items of scratch
}
```

demo/main.stet is a longer example, which `stet run demo/main.stet` runs.

| Call | What it does |
|-|-|
| `in_place(edit items, rows, columns, edit scratch)` | Transposes the matrix, and returns the `Plan` that it followed. It fails with `WrongSize` unless there are `rows * columns` items. |
| `plan(rows, columns, spare)` | Returns that `Plan` without a matrix: its `method`, and how many items of `scratch` it may overwrite. |
| `useful_scratch(rows, columns)` | The most scratch that a plan for this shape would use, which is never more than its longer side. |

Items may be of any `Plain` type, such as a number or a record of numbers, within the [limits](#limits-and-the-stack) on their width. Scratch is a slice of the same type. **In a JavaScript build, any NaN's bits can change,** so if you mark missing values by them, see [JavaScript and Wasm](#javascript-and-wasm).

## The methods
The planner picks one of four methods. A rectangle here is a matrix whose sides differ, and are both over 1.

| Method | Chosen for | How it works |
|-|-|-|
| `:nothing` | One row, one column or no items | These are stored just as their transposes are. |
| `:tiles` | A square | Swaps tiles across the diagonal, 8 by 8 items at a time. It needs no scratch. |
| `:shuffles` | A rectangle with scratch for its longer side, unless it has a large factor or is thin | Shuffles items within single rows, and then within columns, 8 by 8 items at a time. If the sides have a common factor, it then shifts the rows. |
| `:cycles` | Any other rectangle | Transposes squares or small pieces of the matrix where they lie, which lines up runs of neighboring items, and moves those along cycles of positions. It needs no scratch. A matrix that fits in its buffer of 512 items is a single piece. |

Unless you prefer shuffles, two kinds take cycles whatever scratch is offered, either way round:
- One has a **large factor** if its sides' greatest common factor is 128 or more. Its cycles take no scratch.
- One is **thin** if its shorter side is at most 8 and its longer is at least 1,000,000. Its cycles take at most 2,048 items of scratch, and offering its longer side or more gets the same plan as one item less than that side.

The planner can't see how wide an item is, so this rule sometimes picks the slower method, as for some tables of 16-byte items.

### Preferring a method
If you've timed your own data, pass `prefer: :shuffles` or `prefer: :cycles` as the last argument of any call. Its type is `Preference?`, and the default of `none` leaves the choice to the planner. Name the same one when you ask for the useful scratch, or for a plan.

```stet
import local/transpose

fn main() {
  var items = List.filled_by(128 * 256, at => at)  // Its large factor would get it cycles.
  var scratch = List.filled(transpose.useful_scratch(128, 256, prefer: :shuffles), 0)
  plan = transpose.in_place(edit items, 128, 256, edit scratch, prefer: :shuffles)
  Console.print("{plan}")  // row and column shuffles, with 256 items of scratch
}
```

| Preference | What a rectangle takes |
|-|-|
| `:shuffles` | Shuffles, even if it's thin or has a large factor. They still need scratch for its longer side. With less, it takes cycles, as it would with no preference, and the plan says so. |
| `:cycles` | Cycles, however much scratch is offered. They use some where it helps, but never more than the longer side. |

A square keeps its tiled swaps, and one row, one column or no items still has nothing to move. A reordering keeps its steps, and the preference applies to each one with runs of 1.

To keep a call in a variable, write `_` for each argument that you'll pass later. After `planner = transpose.plan(_, _, _)`, you can call `planner(2, 3, 10)`. A bare `planner = transpose.plan` would need all four arguments, including the preference. The other calls work in the same way.

## Reordering axes
An array's last axis varies fastest. Axes are numbered from 0, and axis k of the result is the original's axis `order[k]`. An array with no axes has one item.

```stet
import local/transpose

fn main() {
  var image = List.filled_by(12, at => at)  // 2 rows of 2 pixels, with 3 channels each
  sides: List<Size> = [2, 2, 3]
  order = [2, 0, 1]  // The channels come first.
  var scratch = List.filled(transpose.useful_reorder_scratch(sides, order), 0)
  plan = transpose.reorder(edit image, sides, order, edit scratch)
  Console.print("{image}")  // [0, 3, 6, 9, 1, 4, 7, 10, 2, 5, 8, 11]
  Console.print("{plan.sides()}")  // [3, 2, 2]

  // 1 matrix of 4 by 3, with runs of 1: row and column shuffles, with 4 items of scratch
  Console.print("{plan}")
}
```

| Call | What it does |
|-|-|
| `reorder(edit items, sides, order, edit scratch)` | Reorders the axes, with any scratch, even none, and returns the `Reordering` that it followed. |
| `reorder_plan(sides, order, spare)` | Returns that `Reordering` without an array: its new `sides()`, its `steps()`, and its `scratch`, which is the most that any step takes. |
| `useful_reorder_scratch(sides, order)` | The most scratch that a plan for this request would use. |

A `Step` transposes `matrices` equal matrices of `rows` by `columns`, which lie end to end and fill the slice. Each cell is a `run` of neighboring items that stay together. With runs of 1, its `method` and `scratch` are what `plan` gives for one matrix. Longer runs take `:cycles` and no scratch.
- Sides of 1 are ignored. Axes that are then neighbors, in the same order before and after, count as one. Requests that are the same when counted so get the same steps.
- If one axis or none remains, or a side is 0, there are no steps.
- If one step can do the job, with runs of 1 or of at least 64, the plan is that step. Otherwise there are fewer steps than remaining axes.
- The scratch that you offer, and your preference, affect only each step's method and scratch.

A call fails with the first `Refusal` that applies. The two questions can fail with the first three. Where a case holds `sides`, `sides.items()` reads them.

| Case | When | For example |
|-|-|-|
| `:too_many_axes(count)` | There are over 8 sides | 9 axes are more than the limit of 8 |
| `:bad_order` | The order misses an axis, or has anything more | the order doesn't name each axis exactly once |
| `:too_large(sides)` | The sides multiply to over 2^56 | an array of 4294967296 by 4294967296 is too large |
| `:wrong_size(size, sides)` | The slice has another number of items | 23 items don't make an array of 2 by 3 by 4 |

## Limits and the stack
- An item may have up to 64 KB, or 12 KB (12,288 bytes, as `[F64; 1536]` has) in Wasm.
- An array may have up to 8 axes, and its sides may multiply to at most 2^56.
- A call uses one thread, and no memory but your scratch and the stack.

| Call | The most stack that it uses | Measured for bytes | For F64 | For items of 1 KB |
|-|-|-:|-:|-:|
| `in_place` | 16 KB and 700 items | 9 KB | 13 KB | 649 KB |
| `reorder` | 18 KB and 700 items | 15 KB | 18 KB | 655 KB |

A thread needs more stack than that. Cycles recurse, and a recursion panics, perhaps partway through, unless Stet's reserve is free too. The reserve grows with your library's largest frames. For either call, do as the table says.

| What you build | What to do about the stack |
|-|-|
| A Stet program | You needn't do anything, since each of its threads gets 64 MiB. |
| A library that another language calls | Give the calling thread 128 KB, and room for 1,400 of the widest items that the library transposes. |
| **Such a library with parallel loops, tasks or async calls** | **It needs 256 KB plus 1,400 of its widest items.** Build it with `--stack` of at least that many bytes, since its own threads otherwise get only 1 MiB, and give the calling thread as much. That's `--stack 3129344` for items of 2 KB, and `--stack 92012544` for items of 64 KB. |
| Wasm | Its stack is at most 8 MiB, and it doesn't take `--stack`, so the build fails for items from about 13 KB. With items of 12 KB, a call leaves room for about 32 of them in your own variables. Keep any more in a List. |
| Native code with items of over 64 KB | Raise the default of 64 MiB, as in `stet build --stack 134217728` for `[F64; 16384]`. Otherwise the build fails with `frame-too-large`, or from about 100 KB, a call can panic partway through. Transposing indexes to such items is cheaper anyway. |

## Speed
In native code, a huge table of numbers takes about 1 to 4 ns an item. [bench/README.md](bench/README.md) has the measurements, and says how to make your own.
- **Scratch seldom buys speed in native code,** so if memory is short, pass none. Shuffles can be faster if no large square nearly divides both sides.
- **If your array has small axes, pass `prefer: :cycles`.** Otherwise scratch gets its tiny matrices shuffles, which are slow on them, perhaps at every step. 8,000,000 matrices of 2 by 3 take 36 ns an item by shuffles, and 3 by cycles.
- **Items of many kilobytes are the exception,** since they cost more in cycles' buffer. On matrices of up to 512 items of 64 KB, cycles take from as long as shuffles to about three times as long. Somewhat larger ones, such as 13 by 57, can take nearly five times as long.

## JavaScript and Wasm
**To call this from JavaScript, build with `--lib wasm`.** A JavaScript build (`--lib js`) is far slower, above all by cycles: 1,009 by 100,003 F64s took 3.4 s there with scratch, and 38 s without.

A JavaScript build may silently change any NaN's sign or payload, or turn a signaling one quiet, whether it's an F64, an F32 or a part of a record. It does stay a NaN. No code here can prevent that: each float that's moved passes through a JavaScript number, JavaScript lets an engine store any NaN in place of another, and generic code can't read an item as integers.

There are two ways to keep the bits:
- **Build with `--lib wasm`,** which gives the same API, and pass a Float64Array or a Float32Array.
- **Pass the bits as integers,** by a Uint32Array over the same buffer. An F32 is one u32. An F64 is two, so add a last axis of 2, which stays last:

```stet
import local/transpose

export fn turn(edit words: [u32], rows: Size, columns: Size, edit scratch: [u32]) {
  sides = [rows, columns, 2]
  _ = transpose.reorder(edit words, sides, [1, 0, 2], edit scratch) catch e { panic("{e}") }
}
```

```js
// `table` and `scratch` are Float64Arrays.
const words = floats => new Uint32Array(floats.buffer, floats.byteOffset, 2 * floats.length);
turn(words(table), rows, columns, words(scratch));
```

Don't convert with Stet's `bits()` or `from_bits`, which make all NaNs the same.

## What's proved
These hold of the tuned code itself, for every shape and order, any amount of scratch, and either preference or none.

**Transposing**
- After `in_place`, the item that was at row r and column c is at row c and column r, unchanged. Here and below, a NaN's bits are [only tested](#whats-only-tested).
- Transposing twice restores the original, even with different scratch or preferences.
- It fails exactly when the slice has the wrong size, and then changes nothing.
- It ran the method that it reports, and no other, except that cycles use tiles for their squares.
- The runs that cycles move never overlap.

**Planning**
- The planner picks each method for exactly the cases under [The methods](#the-methods) and [Preferring a method](#preferring-a-method).
- A plan never takes more scratch than you gave, or than the longer side. Shuffles are picked only if the longer side fits.
- `:tiles` and `:nothing` take no scratch. Cycles take none if the rectangle has a large factor, and at most 2,048 items if it's thin.
- Without scratch for the longer side, a preference changes nothing.

**Reordering**
- After `reorder`, every item is where the order puts it, unchanged. The inverse order then succeeds, and restores the original.
- Each call fails exactly when a refusal applies, with the first that does, and changes nothing.
- The steps that it reports are the ones that ran, in that order, each by the method that it names.
- A plan has the new sides, and its steps fill the slice. A side of 0 gives no steps.
- A step has runs of 1, and gets what `plan` gives for one matrix, or runs of at least 64, and gets cycles with no scratch. Your scratch and preference change only its method and scratch.
- A plan's scratch is the most that a step takes, and no more than you gave.

**Both `in_place` and `reorder`**
- The plan that you ask for beforehand, with the same scratch and preference, is the one that the call returns.
- Scratch beyond the plan's is left alone.
- `useful_scratch` and `useful_reorder_scratch` give the most that any plan would take, and offering that much takes it all.
- A call ends, and panics only if the stack runs out, which may leave the items partly moved. Cycles recurse fewer than 180 calls deep, but how much stack is enough is only tested. Asking for a plan never panics.
- A call never allocates. The compiler checks that in this package's own native builds. To have it checked in yours, write `claim never allocates` in the function that makes the call. It isn't checked for JavaScript.

**The proofs cover only some item types,** though the code never looks inside an item. Those are Int, F64, F32 and u8, and for `in_place` also u16 and a record of two F64s. The round trips, and that what's reported is what ran, are proved for Int alone. To have a rule proved for another type, claim it of a function of your own that calls `in_place` or `reorder`.

`stet add` still reports about 90 guards, one `panic` and one loop, since it searches only briefly, and doesn't use these proofs. Those guards stay in your build as run-time checks, but are proved never to fail for the types above. Even so, a release refuses a caller that says `must not panic`. A function of yours can say `claim never panics except ["deep recursion"]` instead.

The round trips are in proved.stet, and [src/README.md](src/README.md) says where the other claims and their lemmas are.

## What's only tested
- **Other item types.** Arrays and optionals are compared with a plain copy by every method. test/wide.sh runs items of 64 KB and 128 KB, and test/wasm.sh runs items of 12 KB in Wasm.
- **A NaN's bits.** The proofs tell 0 from -0, but count all NaNs as one. test/nans.sh checks that native code keeps each one's sign and payload, and test/nans_js.sh checks both [ways to keep them from JavaScript](#javascript-and-wasm).
- **The stack.** test/stack.sh measures it on matrices of up to 60 million items, and on arrays that take one step or two, and runs them on a thread with only as much as is asked for above. A shape that recurses further than those takes more. test/threads.sh runs a Python library's parallel loops, tasks and async calls, with just the stack that's asked for, on items of 8 bytes to 64 KB.
- **The compiled code.** The proofs are about the source. So each method is also compared with a plain copy on every small shape and on larger ones, including primes. test/large.sh checks an optimized build on about 60 million items, and slow/huge.sh on over 2^32. Both also prefer shuffles on shapes that the planner gives to cycles, and cycles on ones that it gives to shuffles. `reorder` is compared with a plain copy too, and run on large arrays by test/large_arrays.sh and slow/huge.sh.
- **How many steps a reordering takes.** That's one where one will do, none where one axis or none remains, and otherwise fewer than the remaining axes. It includes like requests getting the same steps. All 40,320 orders of eight axes are tried, with two sets of sides, and every order of up to six axes with many more.
- **The words** of refusals and plans, and the size that `:wrong_size` holds.
- **Just how much scratch cycles ask for,** within the limits above. That includes a thin rectangle's plan being the same with room for its longer side as with one item less.

Speed is only measured, by the benchmarks, except that test/wide_speed.sh fails if cycles fall far behind shuffles on small matrices of wide items. Nothing checks that the prefetches fetch what's needed next.
