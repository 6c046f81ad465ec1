#!/bin/sh
# Builds a caller whose items are as wide as the README allows, and runs every method on them.
. test/support/setup.sh

# Takes the number of F64s in an item, and then any flags for the build.
check() {
  cat >"$folder/main.stet" <<END
import parallel
import transpose
import /test/support/wide

const width = $1

fn main() {
  for (rows, columns, spare) in [(19, 19, 0), (17, 33, 33), (3, 200, 200), (13, 171, 0), (171, 13, 0)] {
    var items = wide.numbered<width>(rows * columns), scratch = wide.scratch<width>(spare)
    plan = transpose.in_place(edit items, rows, columns, edit scratch)
    wide.expect_transposed(items, rows, columns)
    Console.print("{rows} by {columns}, of [F64; {width}]: {plan}")
  }

  // These take two steps with runs of 1, and one with long runs.
  for (rows, columns, run) in [(13, 57, 3), (3, 5, 75)] {
    var items = wide.numbered<width>(rows * columns * run), scratch = wide.scratch<width>(0)
    plan = transpose.reorder(edit items, [rows, columns, run], [1, 0, 2], edit scratch)
    wide.expect_transposed(items, rows, columns, run)
    Console.print("{rows} by {columns} by {run}, of [F64; {width}]: {plan}")
  }

  // A program's other threads have as much stack as its first.
  parallel.each_index(4, _ => {
    var items = wide.numbered<width>(13 * 171), scratch = wide.scratch<width>(0)
    _ = transpose.in_place(edit items, 13, 171, edit scratch) catch e { panic("{e}") }
    wide.expect_transposed(items, 13, 171)
  })
}
END
  shift
  stet build "$folder/main.stet" -o "$folder/main" "$@"
  "$folder/main"
}

# Items of 64 KB fit the default stack of 64 MiB. Wider ones need a larger one.
check 8192
check 16384 --stack 134217728
