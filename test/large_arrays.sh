#!/bin/sh
# Reorders arrays of up to 72 million items, optimized. The benchmark checks every one of them.
. test/support/setup.sh
stet build bench/reorder.stet -o "$folder/bench"

# Takes words that the plan should have, and then the sides, the order, the scratch, the item and
# any preference.
check() {
  words=$1
  shift
  report=$("$folder/bench" "$@")
  echo "$*: $report"
  echo "$report" | grep -qF "$words"
}

check "shuffles, with 50,176 items of scratch" 256,224,224,3 0,3,1,2 50176 f32
check "cycle following, with 768 items of scratch" 256,224,224,3 0,3,1,2 4096 f64
check "8 matrices of 2,048 by 32, with runs of 128" 8,2048,32,128 0,2,1,3 0 f64
check "; then " 4000,6000,3 1,0,2 6000 u8
check "with runs of 503" 301,401,503 2,1,0 0 f32

# The runs outnumber the marks, and don't fill whole chunks.
check "1 matrix of 1,009 by 1,013, with runs of 67" 1009,1013,67 1,0,2 0 u8

check "; then " 7,9,8,11,5,9,10,13 3,6,0,4,7,2,1,5 9999 f64

check "shuffles, with 12,000 items of scratch" 4000,6000,3 1,0,2 12000 u8 shuffles
check "cycle following, with 768 items of scratch" 4000,6000,3 1,0,2 12000 u8 cycles
check "200 matrices of 300 by 500, with runs of 1: cycle following" 200,300,500 0,2,1 500 f32 cycles
