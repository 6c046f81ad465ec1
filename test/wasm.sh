#!/bin/sh
# Builds a Wasm library whose items are as wide as the README allows there, and runs it.
. test/support/setup.sh
needs node

cat >"$folder/probe.stet" <<'END'
import parallel
import transpose
import /test/support/wide

const width = 1536

// Returns the number that fills each item.
export fn as_matrix(rows: Size, columns: Size, spare: Size) -> List<F64> {
  var items = wide.numbered<width>(rows * columns), scratch = wide.scratch<width>(spare)

  // The README leaves the caller room for this many items of its own.
  var own = [items[0]; 32]
  own[rows % 32] = items[1]
  _ = transpose.in_place(edit items, rows, columns, edit scratch) catch e { panic("{e}") }
  for k, item in own {
    if item.any(x => x != if k == rows % 32 { 1.0 } else { 0.0 }) { panic("item {k} changed") }
  }

  wide.expect_transposed(items, rows, columns)
  items.map(item => item[0])
}

export fn as_array(sides: [Size], order: [Int], spare: Size) {
  (rows, columns, run) = (sides[0], sides[1], sides.get(2) else 1)
  var items = wide.numbered<width>(rows * columns * run), scratch = wide.scratch<width>(spare)
  _ = transpose.reorder(edit items, sides, order, edit scratch) catch e { panic("{e}") }
  wide.expect_transposed(items, rows, columns, run)
}

export fn in_loop(rows: Size, columns: Size) -> List<List<F64>> {
  parallel.filled_by(2, _ => as_matrix(rows, columns, 0))
}
END

cat >"$folder/host.mjs" <<'END'
import assert from "node:assert/strict";
const { asArray, asMatrix, inLoop } = await import(`./${process.argv[2]}/index.js`);

// Each call checks its own items, and throws if one is wrong.
assert.deepEqual(asMatrix(2, 3, 0), [0, 3, 1, 4, 2, 5]);

// Tiles, shuffles, cycles with small buffers and with scratch, and then cuts that recurse.
for (const [rows, columns, spare] of [
  [19, 19, 0], [17, 33, 33], [3, 200, 200], [131, 150, 150], [5, 7, 0], [16, 24, 0], [5, 4001, 700],
  [13, 171, 0], [128, 192, 0], [144, 233, 0], [233, 144, 0],
]) {
  asMatrix(rows, columns, spare);
  asArray([rows, columns], [1, 0], spare);
}

// These take two steps with runs of 1, and one with long runs.
for (const sides of [[13, 57, 3], [3, 5, 75]]) asArray(sides, [1, 0, 2], 0);

assert.deepEqual(inLoop(13, 171), [asMatrix(13, 171, 0), asMatrix(13, 171, 0)]);
END

# Takes a name for the build, and then any flags. They change what's inlined, and so the frames.
check() {
  name=$1
  shift
  stet build --lib wasm "$folder/probe.stet" -o "$folder/$name" "$@"
  node "$folder/host.mjs" "$name"
}

check plain
check small --min
check dev --dev
