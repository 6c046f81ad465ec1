// One step of a reordering, which transposes each of the equal matrices that fill the slice.

part proofs/steps

import ../common/grid { cell, column_of, moved, origin_in_each, origin_of, row_of }
import ../common/permutation
import ../cycles/cycles
import ../cycles/run_matrices
import ../methods
import ../planner { Method, Plan, Preference }
import ../shuffles/shuffles
import ../tiles

// Matrices that lie end to end. Each cell is a `run` of neighboring items, which stay together.
pub data Batch { matrices: Size, rows: Size, columns: Size, run: Size }

pub spec fn Batch.fills(self, size: Int) -> Bool {
  min(min(@matrices, @rows), min(@columns, @run)) > 0
    and @matrices * (@rows * @columns * @run) == size
}

// Where the item at `p` comes from, once each matrix is transposed.
pub spec fn Batch.origin(self, p: Int) -> Int {
  opaque
  cell(origin_in_each(row_of(p, @run), @rows, @columns), column_of(p, @run), @run)
}

pub fn Batch.inverse(self) -> Batch { Batch { ..self, rows: @columns, columns: @rows } }

// A batch, and how each of its matrices is transposed.
pub data Step {
  matrices: Size,
  rows: Size,
  columns: Size,
  run: Size,
  method: Method,
  scratch: Size = 0,
}

pub Step is Shown {
  fn text(self) -> Text {
    count = @matrices.with_noun("matrix", "matrices")
    shape = "{@rows.with_commas()} by {@columns.with_commas()}"
    "{count} of {shape}, with runs of {@run.with_commas()}: {each_plan(self)}"
  }
}

fn each_plan(step: Step) -> Plan { Plan { method: step.method, scratch: step.scratch } }

pub spec fn batch_of(step: Step) -> Batch {
  Batch { matrices: step.matrices, rows: step.rows, columns: step.columns, run: step.run }
}

// Runs of 1 get their matrix's plan. Longer ones take cycles, with no scratch.
pub spec fn is_planned(step: Step, spare: Size, prefer: Preference?) -> Bool {
  if step.run == 1 {
    each_plan(step) == planner.plan(step.rows, step.columns, spare, prefer)
  } else {
    step.method == :cycles and step.scratch == 0
  }
}

// The step's method can transpose its matrices, with the scratch that's named.
pub spec fn can_run(step: Step) -> Bool {
  if step.run == 1 {
    each_plan(step).suits(step.rows, step.columns)
  } else {
    step.method == :cycles
  }
}

// Cycles are the only method that can move runs.
pub fn plan(batch: Batch, spare: Size, prefer: Preference? = none) -> Step {
  claim batch_of(result) == batch, is_planned(result, spare, prefer), result.scratch <= spare
  claim never panics

  Batch { matrices, rows, columns, run } = batch
  chosen = if run == 1 {
    planner.plan(rows, columns, spare, prefer)
  } else {
    Plan { method: :cycles }
  }

  Step { matrices, rows, columns, run, method: chosen.method, scratch: chosen.scratch }
}

pub fn follow<T: Plain>(step: Step, edit items: [T], edit scratch: [T]) {
  spec batch = batch_of(step)

  proved require batch.fills(items.size), can_run(step), step.scratch <= scratch.size
  claim every p in 0..items.size { moved(items, p, old items, batch.origin(p)) }
  claim identical(scratch[step.scratch..], (old scratch)[step.scratch..])

  // No method runs but the one that's reported. Cycles may use tiles for their squares.
  claim before shuffles.transpose() { step.method == :shuffles }
  claim before cycles.transpose() { step.method == :cycles }
  claim before run_matrices.transpose() { step.method == :cycles }
  claim before tiles.transpose() { step.method is :tiles | :cycles }

  claim never panics except ["deep recursion"]
  claim terminates

  Step { matrices, rows, columns, run, .. } = step
  size = rows * columns * run
  for k in 0..matrices {
    invariant has_reached(items, old items, batch, k * size)
    invariant identical(scratch[step.scratch..], (old scratch)[step.scratch..])

    spec earlier = items
    proof grid.product_grows(k + 1, matrices, size)
    if run == 1 {
      methods.follow(each_plan(step), edit items.chunk(k, size), rows, columns, edit scratch)
    } else {
      move_runs(edit items.chunk(k, size), rows, columns, run)
    }

    proof one_more_matrix(items, earlier, old items, batch, k)
  }
}

fn move_runs<T: Plain>(edit matrix: [T], rows: Size, columns: Size, run: Size) {
  proved require rows > 0, columns > 0, run > 0, matrix.size == rows * columns * run
  claim has_moved_runs(matrix, old matrix, rows, columns, run)
  claim never panics
  claim terminates

  var marks = [u64(0); permutation.mark_words]
  run_matrices.transpose(edit matrix, rows, columns, run, 0, :apply, edit marks)
  proof runs_moved(matrix, old matrix, rows, columns, run)
}
