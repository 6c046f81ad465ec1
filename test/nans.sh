#!/bin/sh
# Checks that a NaN keeps its bits, which a caller may use to mark a missing value.
#
# Stet's tests and claims see every NaN as the same one, so a C host has to make them.
set -e
if ! command -v cc >/dev/null; then
  echo "there's no C compiler" >"$SKIP_FILE"
  exit 0
fi

mkdir -p tmp
folder=$(mktemp -d tmp/nans_XXXXXX)
trap 'rm -r "$folder"' EXIT

cat >"$folder/probe.stet" <<'END'
import transpose

export fn f64(edit items: [F64], rows: Size, columns: Size, edit scratch: [F64]) {
  _ = transpose.in_place(edit items, rows, columns, edit scratch) catch e { panic("{e}") }
}

export fn f32(edit items: [F32], rows: Size, columns: Size, edit scratch: [F32]) {
  _ = transpose.in_place(edit items, rows, columns, edit scratch) catch e { panic("{e}") }
}
END

cat >"$folder/host.c" <<'END'
#include "probe.h"
#include <stdio.h>

enum { most = 1 << 16 };

static union { uint64_t bits[most]; double items[most]; } wide, wide_scratch;
static union { uint32_t bits[most]; float items[most]; } narrow, narrow_scratch;

// Each position has a signaling NaN of its own, and every other one is negative.
static uint64_t wide_nan(uint64_t at) { return at << 63 | (0x7ff0000000000001 + at); }
static uint32_t narrow_nan(uint32_t at) { return at << 31 | (0x7f800001 + at); }

int main(void) {
  // Rows, columns and scratch, for tiles, then shuffles, and then cycles.
  static const int64_t cases[][3] = {
    {100, 100, 0}, {13, 17, 17}, {131, 307, 307}, {4099, 3, 4099}, {150, 225, 225},
    {13, 171, 0}, {4099, 3, 0}, {5, 4001, 700}, {128, 192, 0},
  };
  for (size_t k = 0; k < sizeof cases / sizeof *cases; k++) {
    int64_t rows = cases[k][0], columns = cases[k][1], spare = cases[k][2], size = rows * columns;
    for (int64_t at = 0; at < size; at++) {
      wide.bits[at] = wide_nan(at);
      narrow.bits[at] = narrow_nan(at);
    }

    probe_f64((probe_MutableF64Slice){wide.items, size}, rows, columns,
              (probe_MutableF64Slice){wide_scratch.items, spare});
    probe_f32((probe_MutableF32Slice){narrow.items, size}, rows, columns,
              (probe_MutableF32Slice){narrow_scratch.items, spare});
    for (int64_t at = 0; at < size; at++) {
      int64_t from = at % rows * columns + at / rows;
      if (wide.bits[at] != wide_nan(from) || narrow.bits[at] != narrow_nan(from)) {
        printf("item %d of %d by %d has the wrong bits\n", (int)at, (int)rows, (int)columns);
        return 1;
      }
    }
  }
}
END

stet build --lib c "$folder/probe.stet" -o "$folder/out"
cc -O2 -iquote "$folder/out" "$folder/host.c" "$folder/out/libprobe.a" -pthread -o "$folder/host"
"$folder/host"
