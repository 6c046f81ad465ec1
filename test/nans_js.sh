#!/bin/sh
# Checks the README's two ways for a caller in JavaScript to keep a NaN's bits: a Wasm build, and a
# JavaScript build that's given the bits as integers. test/nans.sh checks native code.
. test/support/setup.sh
needs node

cat >"$folder/probe.stet" <<'END'
import transpose

// Transposes a matrix, whose cells may be runs of several items.
fn turn<T: Plain>(edit items: [T], rows: Size, columns: Size, run: Size, edit scratch: [T]) {
  if run == 1 {
    _ = transpose.in_place(edit items, rows, columns, edit scratch) catch e { panic("{e}") }
  } else {
    sides = [rows, columns, run]
    _ = transpose.reorder(edit items, sides, [1, 0, 2], edit scratch) catch e { panic("{e}") }
  }
}

export fn f64(edit items: [F64], rows: Size, columns: Size, run: Size, edit scratch: [F64]) {
  turn(edit items, rows, columns, run, edit scratch)
}

export fn f32(edit items: [F32], rows: Size, columns: Size, run: Size, edit scratch: [F32]) {
  turn(edit items, rows, columns, run, edit scratch)
}

export fn words(edit items: [u32], rows: Size, columns: Size, run: Size, edit scratch: [u32]) {
  turn(edit items, rows, columns, run, edit scratch)
}
END

cat >"$folder/host.mjs" <<'END'
const [build, ...numbers] = process.argv.slice(2);
const probe = await import(`./${build}/index.js`);

// Each position has a NaN of its own. Every other one is negative, and every third is quiet.
const isQuiet = at => at % 3 == 0;
const wideNan = at =>
  BigInt(at) << 63n | BigInt(isQuiet(at)) << 51n | 0x7ffn << 52n | BigInt(at + 1);
const narrowNan = at => at << 31 | isQuiet(at) << 22 | 0xff << 23 | at + 1;

// Takes BigUint64Array for the bits of F64s, or Uint32Array for those of F32s.
function check(Bits, nanAt, rows, columns, spare, run) {
  const before = Bits.from({ length: rows * columns * run }, (_, at) => nanAt(at));
  const bits = before.slice(), scratch = new Bits(spare);
  const [View, turn] = build == "js" ? [Uint32Array, probe.words]
    : Bits == Uint32Array ? [Float32Array, probe.f32] : [Float64Array, probe.f64];
  const parts = Bits.BYTES_PER_ELEMENT / View.BYTES_PER_ELEMENT;
  turn(new View(bits.buffer), rows, columns, run * parts, new View(scratch.buffer));

  const wrong = bits.filter((item, at) => {
    const cell = Math.floor(at / run);
    return item !== before[(cell % rows * columns + Math.floor(cell / rows)) * run + at % run];
  });

  if (wrong.length > 0) {
    const items = `${8 * Bits.BYTES_PER_ELEMENT}-bit items of ${rows} by ${columns} by ${run}`;
    console.log(`${build}: ${wrong.length} ${items} have the wrong bits`);
    process.exitCode = 1;
  }
}

if (numbers.length > 0) {
  const [rows, columns, spare] = numbers.map(Number);
  check(BigUint64Array, () => BigInt(numbers[3]), rows, columns, spare, 1);
} else {
  // Rows, columns, scratch and run, for tiles, then shuffles, then cycles, and then reorderings.
  for (const shape of [
    [100, 100, 0, 1], [13, 17, 17, 1], [131, 307, 307, 1], [4099, 3, 4099, 1], [150, 225, 225, 1],
    [5, 7, 0, 1], [13, 171, 0, 1], [4099, 3, 0, 1], [5, 4001, 700, 1], [128, 192, 0, 1],
    [13, 171, 200, 3], [13, 17, 0, 107],
  ]) {
    check(BigUint64Array, wideNan, ...shape);
    check(Uint32Array, narrowNan, ...shape);
  }
}
END

status=0
for build in wasm js; do
  stet build --lib $build "$folder/probe.stet" -o "$folder/$build"
  node "$folder/host.mjs" $build || status=1

  # R marks a missing value by the first of these NaNs. The second is quiet and negative. Each gets
  # a process of its own, since what an engine does to a NaN depends on what it has run before.
  node "$folder/host.mjs" $build 131 307 0 0x7ff00000000007a2 || status=1
  node "$folder/host.mjs" $build 131 307 0 0xfff80000000007a2 || status=1
  node "$folder/host.mjs" $build 1000 2000 2000 0x7ff00000000007a2 || status=1
done

exit $status
