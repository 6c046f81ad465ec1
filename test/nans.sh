#!/bin/sh
# Checks that a NaN keeps its bits, which a caller may use to mark a missing value.
#
# Stet's tests and claims see every NaN as the same one, so a C host has to make them.
. test/support/setup.sh
. test/support/nan_cases.sh
needs cc

cat >"$folder/host.c" <<'END'
#include "nan_probe.h"
#include <stdio.h>

enum { most = 1 << 21 };

static union { uint64_t bits[most]; double items[most]; } wide, wide_scratch;
static union { uint32_t bits[most]; float items[most]; } narrow, narrow_scratch;

// Each position has a signaling NaN of its own, and every other one is negative.
static uint64_t wide_nan(uint64_t at) { return at << 63 | (0x7ff0000000000001 + at); }
static uint32_t narrow_nan(uint32_t at) { return at << 31 | (0x7f800001 + at); }

// Each argument is a case.
int main(int count, char **cases) {
  for (int k = 1; k < count; k++) {
    long long rows, columns, spare, run;
    unsigned long long mark = 0;
    if (sscanf(cases[k], "%lld,%lld,%lld,%lld,%llx", &rows, &columns, &spare, &run, &mark) < 4) {
      return 2;
    }

    int64_t size = rows * columns * run;
    for (int64_t at = 0; at < size; at++) {
      wide.bits[at] = mark ? mark : wide_nan(at);
      narrow.bits[at] = narrow_nan(at);
    }

    nan_probe_f64((nan_probe_MutableF64Slice){wide.items, size}, rows, columns, run,
                  (nan_probe_MutableF64Slice){wide_scratch.items, spare});
    nan_probe_f32((nan_probe_MutableF32Slice){narrow.items, size}, rows, columns, run,
                  (nan_probe_MutableF32Slice){narrow_scratch.items, spare});
    for (int64_t at = 0; at < size; at++) {
      int64_t from = (at / run % rows * columns + at / run / rows) * run + at % run;
      if (wide.bits[at] != (mark ? mark : wide_nan(from)) || narrow.bits[at] != narrow_nan(from)) {
        printf("item %d of %s has the wrong bits\n", (int)at, cases[k]);
        return 1;
      }
    }
  }
}
END

stet build --lib c test/support/nan_probe.stet -o "$folder/out"
cc -O2 -iquote "$folder/out" "$folder/host.c" "$folder/out/libnan_probe.a" -pthread \
  -o "$folder/host"
"$folder/host" $marked $shapes
