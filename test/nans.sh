#!/bin/sh
# Checks that a NaN keeps its bits, which a caller may use to mark a missing value.
#
# Stet's tests and claims see every NaN as the same one, so a C host has to make them.
. test/support/setup.sh
needs cc

cat >"$folder/probe.stet" <<'END'
import transpose

// Transposes a matrix, whose cells may be runs of several items.
fn turn<T: Plain>(edit items: [T], rows: Size, columns: Size, run: Size, edit scratch: [T]) {
  if run == 1 {
    _ = transpose.in_place(edit items, rows, columns, edit scratch) catch e { panic("{e}") }
  } else {
    sides = [rows, columns, run]
    _ = transpose.reorder(edit items, sides, [1, 0, 2], edit scratch) catch e { panic("{e}") }
  }
}

export fn f64(edit items: [F64], rows: Size, columns: Size, run: Size, edit scratch: [F64]) {
  turn(edit items, rows, columns, run, edit scratch)
}

export fn f32(edit items: [F32], rows: Size, columns: Size, run: Size, edit scratch: [F32]) {
  turn(edit items, rows, columns, run, edit scratch)
}
END

cat >"$folder/host.c" <<'END'
#include "probe.h"
#include <stdio.h>

enum { most = 1 << 21 };

static union { uint64_t bits[most]; double items[most]; } wide, wide_scratch;
static union { uint32_t bits[most]; float items[most]; } narrow, narrow_scratch;

// Each position has a signaling NaN of its own, and every other one is negative.
static uint64_t wide_nan(uint64_t at) { return at << 63 | (0x7ff0000000000001 + at); }
static uint32_t narrow_nan(uint32_t at) { return at << 31 | (0x7f800001 + at); }

// Whether a matrix that has the same NaN everywhere still does afterward.
static int keeps(uint64_t mark, int64_t rows, int64_t columns, int64_t spare) {
  for (int64_t at = 0; at < rows * columns; at++) wide.bits[at] = mark;
  probe_f64((probe_MutableF64Slice){wide.items, rows * columns}, rows, columns, 1,
            (probe_MutableF64Slice){wide_scratch.items, spare});
  for (int64_t at = 0; at < rows * columns; at++) {
    if (wide.bits[at] != mark) return 0;
  }

  return 1;
}

int main(void) {
  // R marks a missing value by the first of these NaNs. The second is quiet and negative.
  uint64_t missing = 0x7ff00000000007a2, quiet = 0xfff80000000007a2;
  if (!keeps(missing, 131, 307, 0) || !keeps(quiet, 131, 307, 0)
      || !keeps(missing, 1000, 2000, 2000)) {
    printf("a missing value has the wrong bits\n");
    return 1;
  }

  // Rows, columns, scratch and run, for tiles, then shuffles, then cycles, and then reorderings.
  static const int64_t cases[][4] = {
    {100, 100, 0, 1}, {13, 17, 17, 1}, {131, 307, 307, 1}, {4099, 3, 4099, 1}, {150, 225, 225, 1},
    {13, 171, 0, 1}, {4099, 3, 0, 1}, {5, 4001, 700, 1}, {128, 192, 0, 1},
    {13, 171, 200, 3}, {13, 17, 0, 107},
  };
  for (size_t k = 0; k < sizeof cases / sizeof *cases; k++) {
    int64_t rows = cases[k][0], columns = cases[k][1], spare = cases[k][2], run = cases[k][3];
    int64_t size = rows * columns * run;
    for (int64_t at = 0; at < size; at++) {
      wide.bits[at] = wide_nan(at);
      narrow.bits[at] = narrow_nan(at);
    }

    probe_f64((probe_MutableF64Slice){wide.items, size}, rows, columns, run,
              (probe_MutableF64Slice){wide_scratch.items, spare});
    probe_f32((probe_MutableF32Slice){narrow.items, size}, rows, columns, run,
              (probe_MutableF32Slice){narrow_scratch.items, spare});
    for (int64_t at = 0; at < size; at++) {
      int64_t from = (at / run % rows * columns + at / run / rows) * run + at % run;
      if (wide.bits[at] != wide_nan(from) || narrow.bits[at] != narrow_nan(from)) {
        printf("item %d of %d by %d has the wrong bits\n", (int)at, (int)rows, (int)columns);
        return 1;
      }
    }
  }
}
END

stet build --lib c "$folder/probe.stet" -o "$folder/out"
cc -O2 -iquote "$folder/out" "$folder/host.c" "$folder/out/libprobe.a" -pthread -o "$folder/host"
"$folder/host"
