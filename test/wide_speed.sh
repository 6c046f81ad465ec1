#!/bin/sh
# Checks that cycles don't take much longer than shuffles, on small matrices of wide items.
. test/support/setup.sh
stet build bench/wide_speed_test.stet -o "$folder/test"
"$folder/test"
