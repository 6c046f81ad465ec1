import ../cycles/reach
import ../plain

// Copies each matrix's runs out, column by column.
fn plainly_followed(batch: Batch, items: [Int]) -> List<Int> {
  Batch { matrices, rows, columns, run } = batch
  var out = List<Int>()
  for k in 0..matrices {
    for c in 0..columns {
      for r in 0..rows { out.extend(items.chunk((k * rows + r) * columns + c, run)) }
    }
  }

  out
}

fn expect_followed(batch: Batch, spare: Size) {
  var items = plain.numbered(batch.matrices * batch.rows, batch.columns * batch.run)
  var scratch = List.filled(spare, -1)
  expected = plainly_followed(batch, items)
  step = plan(batch, spare)
  follow(step, edit items, edit scratch)
  expect items == expected
  expect scratch[step.scratch..].all(item => item == -1)
}

test "each matrix is transposed, and its runs stay together" {
  (rows, columns) = each((2, 2), (2, 3), (7, 7), (12, 8), (13, 17))
  batch = Batch { matrices: each(1, 3), rows, columns, run: each(1, 64, 107) }
  expect_followed(batch, each(0, 99))
}

test "each matrix is transposed along cycles" {
  (rows, columns, spare) = each(reach.cycle_cases)
  expect_followed(Batch { matrices: 2, rows, columns, run: 1 }, spare)
}

test "runs of 1 get their matrix's plan, and longer ones no scratch" (rows: u16, columns: u16) {
  spare = each(0, 700, 1 << 56)
  single = plan(Batch { matrices: 5, rows, columns, run: 1 }, spare)
  expect each_plan(single) == planner.plan(rows, columns, spare)
  expect plan(Batch { matrices: 5, rows, columns, run: 64 }, spare).scratch == 0
}

test "a step says what it transposes, and how" {
  expect "{plan(Batch { matrices: 1, rows: 4, columns: 3, run: 1 }, 10)}"
    == "1 matrix of 4 by 3, with runs of 1: row and column shuffles, with 4 items of scratch"
  expect "{plan(Batch { matrices: 8, rows: 2048, columns: 32, run: 128 }, 10)}"
    == "8 matrices of 2,048 by 32, with runs of 128: cycle following, with no scratch"
}
