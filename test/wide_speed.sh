#!/bin/sh
# Checks that cycles don't take much longer than shuffles, on small matrices of wide items.
set -e
folder=$(mktemp -d)
trap 'rm -r "$folder"' EXIT
stet build bench/wide.stet -o "$folder/bench"
"$folder/bench"
