#!/bin/sh
# Runs each method, optimized, on about 60 million items. The benchmark checks every one of them.
. test/support/setup.sh
stet build bench/main.stet -o "$folder/bench"

# Takes the plan that's expected, and then the rows, the columns and the scratch.
check() {
  plan=$1
  shift
  report=$("$folder/bench" "$@")
  echo "$*: $report"
  test "${report#*an item  }" = "$plan"
}

check "tiled swaps, with no scratch" 7919 7919 0
check "row and column shuffles, with 7,919 items of scratch" 7907 7919 7919
check "row and column shuffles, with 10,000 items of scratch" 10000 6100 1000000
check "row and column shuffles, with 6,666,667 items of scratch" 6666667 9 6666667
check "cycle following, with no scratch" 7919 7907 7918
check "cycle following, with no scratch" 4096 16384 0
check "cycle following, with 4,040 items of scratch" 101 500009 4096

# Each type of item gets vector code of its own.
check "row and column shuffles, with 50,257 items of scratch" 50257 768 50257 f32
check "row and column shuffles, with 30,000 items of scratch" 30000 2001 30000 u16
check "row and column shuffles, with 8,192 items of scratch" 4032 8192 8192 complex
check "cycle following, with no scratch" 2 28800000 0 f32
check "cycle following, with no scratch" 10007 6007 0 u8

# A large common factor or a thin shape takes cycles, though there's room for shuffles.
check "cycle following, with no scratch" 10000 6000 1000000
check "cycle following, with 768 items of scratch" 20000003 3 20000003
check "cycle following, with no scratch" 4096 8192 8192 complex

# They take shuffles if those are preferred.
check "row and column shuffles, with 10,000 items of scratch" 10000 6000 shuffles
check "row and column shuffles, with 20,000,003 items of scratch" 20000003 3 shuffles
check "row and column shuffles, with 8,192 items of scratch" 4096 8192 shuffles complex
check "row and column shuffles, with 4,000,037 items of scratch" 8 4000037 shuffles complex

# Preferred cycles run where shuffles otherwise would.
check "cycle following, with no scratch" 7907 7919 cycles
check "cycle following, with 25,856 items of scratch" 101 500009 cycles
check "cycle following, with 49,920 items of scratch" 50257 768 cycles f32
