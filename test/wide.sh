#!/bin/sh
# Builds a caller whose items are as wide as the README allows, and runs every method on them.
. test/support/setup.sh

# Takes the number of F64s in an item, and then any flags for the build.
check() {
  cat >"$folder/main.stet" <<END
import parallel
import transpose

const width = $1

fn main() {
  for (rows, columns, spare) in [(19, 19, 0), (17, 33, 33), (3, 200, 200), (13, 171, 0), (171, 13, 0)] {
    var items = List.filled_by(rows * columns, at => [F64(at); width])
    var scratch = List.filled(spare, [0.0; width])
    plan = transpose.in_place(edit items, rows, columns, edit scratch)
    for at, item in items {
      if item != [F64(at % rows * columns + at / rows); width] { panic("item {at} is wrong") }
    }

    Console.print("{rows} by {columns}, of [F64; {width}]: {plan}")
  }

  // These take two steps with runs of 1, and one with long runs.
  for (rows, columns, run) in [(13, 57, 3), (3, 5, 75)] {
    var items = List.filled_by(rows * columns * run, at => [F64(at); width])
    var scratch = List<[F64; width]>()
    plan = transpose.reorder(edit items, [rows, columns, run], [1, 0, 2], edit scratch)
    for at, item in items {
      from = (at / run % rows * columns + at / run / rows) * run + at % run
      if item != [F64(from); width] { panic("item {at} is wrong") }
    }

    Console.print("{rows} by {columns} by {run}, of [F64; {width}]: {plan}")
  }

  // A program's other threads have as much stack as its first.
  parallel.each_index(4, _ => {
    var items = List.filled_by(13 * 171, at => [F64(at); width]), scratch = List<[F64; width]>()
    _ = transpose.in_place(edit items, 13, 171, edit scratch) catch e { panic("{e}") }
    if items[1] != [171.0; width] { panic("item 1 is wrong") }
  })
}
END
  shift
  stet build "$folder/main.stet" -o "$folder/main" "$@"
  "$folder/main"
}

# Items of 64 KB fit the default stack of 64 MiB. Wider ones need a larger one.
check 8192
check 16384 --stack 134217728
