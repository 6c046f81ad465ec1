#!/bin/sh
# Builds a Wasm library whose items are as wide as the README allows there, and runs it.
. test/support/setup.sh
needs node

cat >"$folder/probe.stet" <<'END'
import parallel
import transpose

const width = 1536

// Returns the number that fills each item.
fn numbers(items: [[F64; width]]) -> List<F64> {
  for at, item in items {
    if item.any(x => x != item[0]) { panic("item {at} is mixed up") }
  }

  items.map(item => item[0])
}

export fn as_matrix(rows: Size, columns: Size, spare: Size) -> List<F64> {
  var items = List.filled_by(rows * columns, at => [F64(at); width])
  var scratch = List.filled(spare, [0.0; width])

  // The README leaves the caller room for this many items of its own.
  var own = [items[0]; 32]
  own[rows % 32] = items[1]
  _ = transpose.in_place(edit items, rows, columns, edit scratch) catch e { panic("{e}") }
  if numbers(own).sum() != 1.0 { panic("the caller's own items changed") }
  numbers(items)
}

export fn as_array(sides: [Size], order: [Int], size: Size, spare: Size) -> List<F64> {
  var items = List.filled_by(size, at => [F64(at); width])
  var scratch = List.filled(spare, [0.0; width])
  _ = transpose.reorder(edit items, sides, order, edit scratch) catch e { panic("{e}") }
  numbers(items)
}

export fn in_loop(rows: Size, columns: Size) -> List<List<F64>> {
  parallel.filled_by(2, _ => as_matrix(rows, columns, 0))
}
END

cat >"$folder/host.mjs" <<'END'
import assert from "node:assert/strict";
const { asArray, asMatrix, inLoop } = await import(`./${process.argv[2]}/index.js`);

// Each cell of the matrix is a run of items.
const transposed = (rows, columns, run) => Array.from({ length: rows * columns * run }, (_, at) => {
  const cell = Math.floor(at / run);
  return (cell % rows * columns + Math.floor(cell / rows)) * run + at % run;
});

assert.deepEqual(asMatrix(2, 3, 0), [0, 3, 1, 4, 2, 5]);

// Tiles, shuffles, cycles with small buffers and with scratch, and then cuts that recurse.
for (const [rows, columns, spare] of [
  [19, 19, 0], [17, 33, 33], [3, 200, 200], [131, 150, 150], [5, 7, 0], [16, 24, 0], [5, 4001, 700],
  [13, 171, 0], [128, 192, 0], [144, 233, 0], [233, 144, 0],
]) {
  const expected = transposed(rows, columns, 1);
  assert.deepEqual(asMatrix(rows, columns, spare), expected);
  assert.deepEqual(asArray([rows, columns], [1, 0], rows * columns, spare), expected);
}

// These take two steps with runs of 1, and one with long runs.
for (const [rows, columns, run] of [[13, 57, 3], [3, 5, 75]]) {
  const items = asArray([rows, columns, run], [1, 0, 2], rows * columns * run, 0);
  assert.deepEqual(items, transposed(rows, columns, run));
}

assert.deepEqual(inLoop(13, 171), [transposed(13, 171, 1), transposed(13, 171, 1)]);
END

# Takes a name for the build, and then any flags. They change what's inlined, and so the frames.
check() {
  name=$1
  shift
  stet build --lib wasm "$folder/probe.stet" -o "$folder/$name" "$@"
  node "$folder/host.mjs" "$name"
}

check plain
check small --min
check dev --dev
