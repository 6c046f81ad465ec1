#!/bin/sh
# Builds a Wasm library whose items are as wide as the README allows there, and runs it.
set -e
if ! command -v node >/dev/null; then
  echo "there's no node" >"$SKIP_FILE"
  exit 0
fi

mkdir -p tmp
folder=$(mktemp -d tmp/wasm_XXXXXX)
trap 'rm -r "$folder"' EXIT

cat >"$folder/probe.stet" <<'END'
import transpose

const width = 8192

// Returns the number that fills each item.
fn numbers(items: [[F64; width]]) -> List<F64> {
  for at, item in items {
    if item.any(x => x != item[0]) { panic("item {at} is mixed up") }
  }

  items.map(item => item[0])
}

export fn as_matrix(rows: Size, columns: Size, spare: Size) -> List<F64> {
  var items = List.filled_by(rows * columns, at => [F64(at); width])
  var scratch = List.filled(spare, [0.0; width])
  _ = transpose.in_place(edit items, rows, columns, edit scratch) catch e { panic("{e}") }
  numbers(items)
}

export fn as_array(rows: Size, columns: Size, spare: Size) -> List<F64> {
  var items = List.filled_by(rows * columns, at => [F64(at); width])
  var scratch = List.filled(spare, [0.0; width])
  _ = transpose.reorder(edit items, [rows, columns], [1, 0], edit scratch) catch e { panic("{e}") }
  numbers(items)
}
END

cat >"$folder/host.mjs" <<'END'
import assert from "node:assert/strict";
import { asArray, asMatrix } from "./out/index.js";

function check(rows, columns, spare) {
  const origin = (_, at) => at % rows * columns + Math.floor(at / rows);
  const expected = Array.from({ length: rows * columns }, origin);
  assert.deepEqual(asMatrix(rows, columns, spare), expected);
  assert.deepEqual(asArray(rows, columns, spare), expected);
}

assert.deepEqual(asMatrix(2, 3, 0), [0, 3, 1, 4, 2, 5]);
check(144, 233, 0);
END

stet build --lib wasm "$folder/probe.stet" -o "$folder/out"
node "$folder/host.mjs"
