# Reviews

## 2027-01-07, at 966b3e4
I found two bugs, both with wide items. No call that returned gave a wrong answer.

### Bugs
**1. With the stack that README.md asks for, a library's parallel loop panics on items of 2 KB.**
Build this with `stet build --lib python`, and call `run(8, 131, 200)`:

```stet
import local/transpose
import parallel

export fn run(count: Size, rows: Size, columns: Size) {
  var items = List.filled(count * rows * columns, [0.0; 256])
  bounds = List.filled_by(count + 1, k => Int(k * rows * columns))
  parallel.parts(edit items, bounds, (_, edit one) => {
    var scratch = List<[F64; 256]>()
    _ = transpose.in_place(edit one, rows, columns, edit scratch) catch e { panic("{e}") }
  })
}
```

- **Right answer:** eight transposed matrices. README.md allows items of up to 64 KB, asks only for
  stack on the calling thread, and asks for `--stack` only for wider items. Rule 7 in NOTES.md says
  that such a call doesn't panic.
- **What it did:** it built with no warning, and raised `TooDeepStop: Depth at …/src/cuts.stet:80`.
  A C host, on a thread of 128 KB and 1,400 items, aborted with the same message, even for 2 by 3.
- Items of 4 KB fail too. These pass: items of 1.5 KB, a plain loop, a build with `--stack 8388608`,
  and the parallel loop in a Stet program, even with items of 64 KB.

**2. Cycles take minutes on many tiny matrices of wide items, where shuffles take two seconds.**
Call `reorder` with sides `[32768, 2, 3]` and order `[0, 2, 1]`, on items of `[F32; 16384]`. Those
are image tiles of 64 KB, and 13 GB in all.

- **Right answer:** a few seconds, with any scratch. README.md says that scratch seldom buys speed,
  so pass none if memory is short, and its 2 by 3 matrices are three times *faster* with none.
- **What it did:** it took 1.9 s with 3 items of scratch, 111 s with none, and 125 s with 3 and
  `prefer: :cycles`.
- For a smaller case, 1 GB of such matrices takes 0.2 s with scratch and 10.4 s without. With items
  of 1 KB it's 0.24 s and 3.4 s.

### For the owner to decide
- **Is it all right that a JavaScript build changes a signaling F32 NaN?** README.md names this gap,
  but rule 1 says that no item is changed. A 2 by 3 of `0x7f800001` came back as `0x7fc00001`, with
  no warning. That would hurt someone who marks missing values by such bits.

### What I tried, and found right
- Two million random matrices and arrays, of up to 8 axes and 40 million items, against plain
  indexing. They had u32, Bool, i128, optional or three-byte items, either preference or none, and
  scratch of none, just enough, one short and more. Each plan was the one asked for beforehand, and
  the scratch beyond it was untouched. The slowest large ones were the tiny matrices that README.md
  warns of, at up to 93 ns an item.
- Two million plans, against my own model of how many steps a reordering takes, and of which
  requests are alike. Also the edges of "thin" and "large factor", sides of 0 and 2^56, and each
  refusal.
- Callers written for the package before preferences, which store its functions, pass them by name
  and name them in claims. They build unchanged, and print the same.
- README.md's three examples, JavaScript and Wasm builds, and a caller's own proof for a new item
  type.
- The other gaps that README.md names. The stack for bytes stayed under 14 KB on 2,900 random shapes
  of up to 400 million items. Items of 128 KB are refused by the build, as it says. The planner's
  slower pick for 8 by 4,000,037 complex numbers costs 5.5 ns an item against 3.8.
