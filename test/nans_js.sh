#!/bin/sh
# Checks that a caller in JavaScript can keep a NaN's bits. test/nans.sh checks native code.
set -e
if ! command -v node >/dev/null; then
  echo "there's no node" >"$SKIP_FILE"
  exit 0
fi

mkdir -p tmp
folder=$(mktemp -d tmp/nans_js_XXXXXX)
trap 'rm -r "$folder"' EXIT

cat >"$folder/probe.stet" <<'END'
import transpose

export fn f64(edit items: [F64], rows: Size, columns: Size, edit scratch: [F64]) {
  _ = transpose.in_place(edit items, rows, columns, edit scratch) catch e { panic("{e}") }
}
END

cat >"$folder/host.mjs" <<'END'
const [build, ...numbers] = process.argv.slice(2);
const probe = await import(`./${build}/index.js`);
const [rows, columns, spare] = numbers.map(Number), mark = BigInt(numbers[3]);

const bits = new BigUint64Array(rows * columns).fill(mark);
probe.f64(new Float64Array(bits.buffer), rows, columns, new Float64Array(spare));
const changed = bits.filter(item => item !== mark).length;
console.log(`${build}: ${changed} of ${rows} by ${columns} changed from ${numbers[3]}`);
if (changed > 0) process.exitCode = 1;
END

status=0
for build in wasm js; do
  stet build --lib $build "$folder/probe.stet" -o "$folder/$build"

  # R marks a missing value by the first of these NaNs. The second is quiet and negative. Each gets
  # a process of its own, since what an engine does to a NaN depends on what it has run before.
  node "$folder/host.mjs" $build 131 307 0 0x7ff00000000007a2 || status=1
  node "$folder/host.mjs" $build 131 307 0 0xfff80000000007a2 || status=1
  node "$folder/host.mjs" $build 1000 2000 2000 0x7ff00000000007a2 || status=1
done

exit $status
