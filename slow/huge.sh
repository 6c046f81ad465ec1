#!/bin/sh
# Run this from the package's top folder.
set -e
stet build slow/main.stet -o tmp/huge
tmp/huge
