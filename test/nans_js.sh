#!/bin/sh
# Checks the README's two ways for a caller in JavaScript to keep a NaN's bits: a Wasm build, and a
# JavaScript build that's given the bits as integers. test/nans.sh checks native code.
. test/support/setup.sh
. test/support/nan_cases.sh
needs node

cat >"$folder/host.mjs" <<'END'
const [build, ...cases] = process.argv.slice(2);
const probe = await import(`./${build}/index.js`);

// Each position has a NaN of its own. Every other one is negative, and every third is quiet.
const isQuiet = at => at % 3 == 0;
const wideNan = at =>
  BigInt(at) << 63n | BigInt(isQuiet(at)) << 51n | 0x7ffn << 52n | BigInt(at + 1);
const narrowNan = at => at << 31 | isQuiet(at) << 22 | 0xff << 23 | at + 1;

// Takes BigUint64Array for the bits of F64s, or Uint32Array for those of F32s.
function check(Bits, nanAt, rows, columns, spare, run) {
  const before = Bits.from({ length: rows * columns * run }, (_, at) => nanAt(at));
  const bits = before.slice(), scratch = new Bits(spare);
  const [View, turn] = build == "js" ? [Uint32Array, probe.words]
    : Bits == Uint32Array ? [Float32Array, probe.f32] : [Float64Array, probe.f64];
  const parts = Bits.BYTES_PER_ELEMENT / View.BYTES_PER_ELEMENT;
  turn(new View(bits.buffer), rows, columns, run * parts, new View(scratch.buffer));

  const wrong = bits.filter((item, at) => {
    const cell = Math.floor(at / run);
    return item !== before[(cell % rows * columns + Math.floor(cell / rows)) * run + at % run];
  });

  if (wrong.length > 0) {
    const items = `${8 * Bits.BYTES_PER_ELEMENT}-bit items of ${rows} by ${columns} by ${run}`;
    console.log(`${build}: ${wrong.length} ${items} have the wrong bits`);
    process.exitCode = 1;
  }
}

for (const fields of cases.map(text => text.split(","))) {
  const shape = fields.slice(0, 4).map(Number), mark = fields[4];
  check(BigUint64Array, mark ? () => BigInt(mark) : wideNan, ...shape);
  if (!mark) check(Uint32Array, narrowNan, ...shape);
}
END

status=0
for build in wasm js; do
  stet build --lib $build test/support/nan_probe.stet -o "$folder/$build"
  node "$folder/host.mjs" $build $shapes || status=1

  # Each gets a process of its own, since what an engine does to a NaN depends on what it has run.
  for case in $marked; do
    node "$folder/host.mjs" $build $case || status=1
  done
done

exit $status
