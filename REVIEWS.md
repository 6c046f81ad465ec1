# Reviews

## 2027-01-07, at 966b3e4
I found two bugs, both with wide items. No call that returned gave a wrong answer.

### Bugs
**1. With the stack that README.md asks for, a library's parallel loop panics on items of 2 KB.**
Build this with `stet build --lib python`, and call `run(8, 131, 200)`:

```stet
import local/transpose
import parallel

export fn run(count: Size, rows: Size, columns: Size) {
  var items = List.filled(count * rows * columns, [0.0; 256])
  bounds = List.filled_by(count + 1, k => Int(k * rows * columns))
  parallel.parts(edit items, bounds, (_, edit one) => {
    var scratch = List<[F64; 256]>()
    _ = transpose.in_place(edit one, rows, columns, edit scratch) catch e { panic("{e}") }
  })
}
```

- **Right answer:** eight transposed matrices. README.md allows items of up to 64 KB, asks only for
  stack on the calling thread, and asks for `--stack` only for wider items. Rule 7 in NOTES.md says
  that such a call doesn't panic.
- **What it did:** it built with no warning, and raised `TooDeepStop: Depth at …/src/cuts.stet:80`.
  A C host, on a thread of 128 KB and 1,400 items, aborted with the same message, even for 2 by 3.
- Items of 4 KB fail too. These pass: items of 1.5 KB, a plain loop, a build with `--stack 8388608`,
  and the parallel loop in a Stet program, even with items of 64 KB.

**2. Cycles take minutes on many tiny matrices of wide items, where shuffles take two seconds.**
Call `reorder` with sides `[32768, 2, 3]` and order `[0, 2, 1]`, on items of `[F32; 16384]`. Those
are image tiles of 64 KB, and 13 GB in all.

- **Right answer:** a few seconds, with any scratch. README.md says that scratch seldom buys speed,
  so pass none if memory is short, and its 2 by 3 matrices are three times *faster* with none.
- **What it did:** it took 1.9 s with 3 items of scratch, 111 s with none, and 125 s with 3 and
  `prefer: :cycles`.
- For a smaller case, 1 GB of such matrices takes 0.2 s with scratch and 10.4 s without. With items
  of 1 KB it's 0.24 s and 3.4 s.

### For the owner to decide
- **Is it all right that a JavaScript build changes a signaling F32 NaN?** README.md names this gap,
  but rule 1 says that no item is changed. A 2 by 3 of `0x7f800001` came back as `0x7fc00001`, with
  no warning. That would hurt someone who marks missing values by such bits.

### What I tried, and found right
- Two million random matrices and arrays, of up to 8 axes and 40 million items, against plain
  indexing. They had u32, Bool, i128, optional or three-byte items, either preference or none, and
  scratch of none, just enough, one short and more. Each plan was the one asked for beforehand, and
  the scratch beyond it was untouched. The slowest large ones were the tiny matrices that README.md
  warns of, at up to 93 ns an item.
- Two million plans, against my own model of how many steps a reordering takes, and of which
  requests are alike. Also the edges of "thin" and "large factor", sides of 0 and 2^56, and each
  refusal.
- Callers written for the package before preferences, which store its functions, pass them by name
  and name them in claims. They build unchanged, and print the same.
- README.md's three examples, JavaScript and Wasm builds, and a caller's own proof for a new item
  type.
- The other gaps that README.md names. The stack for bytes stayed under 14 KB on 2,900 random shapes
  of up to 400 million items. Items of 128 KB are refused by the build, as it says. The planner's
  slower pick for 8 by 4,000,037 complex numbers costs 5.5 ns an item against 3.8.

## 2027-01-07, at c730437
I looked where the review above didn't, and found two more bugs, both outside native builds. The
code hasn't changed since that review, so its bugs and its question still stand.

### Bugs
**1. A JavaScript build silently changes F64 NaNs, even quiet ones.** Build this with
`stet build --lib js`:

```stet
import local/transpose

export fn turn(edit items: [F64], rows: Size, columns: Size, edit scratch: [F64]) {
  _ = transpose.in_place(edit items, rows, columns, edit scratch) catch e { panic("{e}") }
}
```

Then run this on Node 22. Each item has the bits by which R marks a missing value.

```js
import { turn } from "./index.js";
const missing = 0x7ff00000000007a2n;
const bits = new BigUint64Array(131 * 307).fill(missing);
turn(new Float64Array(bits.buffer), 131, 307, new Float64Array(0));
console.log(bits.filter(x => x !== missing).length, bits[39050].toString(16));
```

- **Right answer:** `0 7ff00000000007a2`. Rule 1 in NOTES.md says that no item is changed. The only
  exception that README.md gives is a signaling F32 NaN that turns quiet, so a user would think that
  F64s and payloads are safe.
- **What it did:** it printed `1265 7ff8000000000000`. It made 1,264 items quiet, and one lost its
  payload, so it's no longer marked as missing.
- With the quiet NaN `0xfff80000000007a2`, item 39,050 loses both its payload and its sign.
- It happens among ordinary numbers too, and in a release. With the mark in every hundredth item of
  131 by 307, 6 of the 403 marks changed.
- With 307 items of scratch, which gets shuffles, nothing changes. So the answer depends on the
  scratch. A Wasm build keeps the bits.

**2. A Wasm build refuses items of 13 KB or more.** Build this with `stet build --lib wasm`:

```stet
import local/transpose

export fn run() {
  var items = List.filled(6, [0.0; 2048]), scratch = List<[F64; 2048]>()
  _ = transpose.in_place(edit items, 2, 3, edit scratch) catch e { panic("{e}") }
}
```

- **Right answer:** it builds. These items have 16 KB, as a tile of 64 by 64 F32s does. README.md
  allows items of up to 64 KB, and makes no exception for Wasm.
- **What it did:** the build failed, with "Calls between two checks of the depth may need 10.0 MiB,
  and the stack can have 8 MiB in Wasm". A program for `wasm32-wasip1` fails in the same way. Both
  refuse `--stack`, which is README.md's remedy for wider items. No data is at risk.
- `[F64; 1600]` builds and runs, and `[F64; 1664]` doesn't build. JavaScript takes 64 KB.

### For the owner to decide
- **Should README.md's advice to pass no scratch be for native code alone?** It says that scratch
  seldom buys speed. In a JavaScript release, its own 1,009 by 100,003 F64s took 29 s with none, and
  3 s with the useful scratch. A thin 20,000,003 by 3 took 17 s in a plain build with ample scratch,
  since the planner gives it cycles. Wasm took 1.5 s or less for each.
- **Is it all right that the useful scratch makes arrays with small axes five times slower?**
  README.md says that tiny matrices are slow, but a reordering can pay that at every step. Bytes
  with the sides `[40_000_000, 3, 3, 3, 2]`, which are 2.2 GB, in the order `[0, 3, 2, 1, 4]`, took
  102 s with the 9 items that `useful_reorder_scratch` gives, and 22 s with none. README.md's example
  passes that scratch.

### What I tried, and found right
- Seventeen more item types against plain indexing, by every method and by `reorder`. They included
  items of no size, padded records, variants, types with a `where`, Decimals, Chars and integers
  over 2^53. Each ran in a plain build, in JavaScript, and with `--dev`, `--min` and `--no-avx512`.
  In JavaScript, editing one record afterward changed no other, and -0 kept its sign.
- test/stack.sh's figures, with those three flags. Items of 64 KB also ran with them, with
  `--debug`, under `stet run` and `stet test`, and in four tasks at once.
- Python threads with just the stack that README.md asks for, including a library of five item
  types, and four threads at once. Passing the matrix as its own scratch is refused, from Python,
  JavaScript and Wasm.
- A caller's release, with the two claims that README.md offers, for a new item type. It also
  transposed a constant at build time.
- The times of 14,000 awkward shapes, in native code: sides at or next to powers of two, Fibonacci
  numbers, and near multiples of each other. None took over about five times its item type's median.
- Matrices of 1.6 to 4 billion bytes, with every item checked. They included shuffles with over
  32,768 rows, where the marks for visited rows run out. None took over 8 s.
