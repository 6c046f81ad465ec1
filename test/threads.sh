#!/bin/sh
# Checks that a library's own threads can make calls, if it has the stack that the README asks for.
. test/support/setup.sh
needs python3

cat >"$folder/host.py" <<'END'
import asyncio, sys, threading
from concurrent.futures import ThreadPoolExecutor

folder, stack, rows, columns = sys.argv[1], *map(int, sys.argv[2:])
sys.path.insert(0, folder)
import stet_probe as probe

def check():
    assert probe.in_loop(2, 3) == (3, 1)
    assert probe.in_loop(rows, columns) == (columns, 1)

    # Tiles, shuffles, and then cycles whose cuts and margins recurse many times.
    for shape in [(19, 19, 0), (17, 33, 33), (55, 89, 0), (rows, columns, 0)]:
        probe.both_in_loop(*shape)
        probe.both_in_tasks(*shape)
        asyncio.run(probe.both_in_tasks_async(*shape))

threading.stack_size(stack)
ThreadPoolExecutor().submit(check).result()
END

# Takes the number of F64s in an item, and then the rows and the columns of a matrix.
check() {
  cat >"$folder/probe.stet" <<END
import parallel
import tasks
import transpose
import /test/support/wide

const width = $1

// Transposes eight matrices at once, and returns what positions 1 and \`rows\` then hold.
export fn in_loop(rows: Size, columns: Size) -> (F64, F64) {
  size = rows * columns
  var items = wide.numbered<width>(8 * size)
  parallel.parts(edit items, List.filled_by(9, k => Int(k * size)), (k, edit matrix) => {
    var scratch = wide.scratch<width>(0)
    _ = transpose.in_place(edit matrix, rows, columns, edit scratch) catch e { panic("{e}") }
    wide.expect_transposed(matrix, rows, columns, first: k * size)
  })

  (items[1][0], items[rows][0])
}

// Transposes a matrix, and then reorders it back.
fn both(rows: Size, columns: Size, spare: Size) {
  var items = wide.numbered<width>(rows * columns), scratch = wide.scratch<width>(spare)
  _ = transpose.in_place(edit items, rows, columns, edit scratch) catch e { panic("{e}") }
  wide.expect_transposed(items, rows, columns)
  _ = transpose.reorder(edit items, [columns, rows], [1, 0], edit scratch) catch e { panic("{e}") }
  wide.expect_transposed(items, 1, items.size)
}

export fn both_in_loop(rows: Size, columns: Size, spare: Size) {
  parallel.each_index(4, _ => both(rows, columns, spare))
}

export fn both_in_tasks(rows: Size, columns: Size, spare: Size) waits {
  _ = tasks.map([1, 2], _ => both(rows, columns, spare))
}
END
  stack=$((256 * 1024 + 1400 * 8 * $1))
  out=$(mktemp -d "$folder/out_XXXXXX")
  stet build --lib python "$folder/probe.stet" --stack $stack -o "$out"
  python3 -m zipfile -e "$out"/*.whl "$out"
  python3 -B "$folder/host.py" "$out" $stack "$2" "$3"
}

check 1 987 1597
check 32 233 377
check 256 131 200
check 8192 13 171
