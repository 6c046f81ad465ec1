// One step of a reordering, which transposes each of the equal matrices that fill the slice.
import hint
import ./cycles
import ./methods
import ./permutation
import ./planner { Method, Plan }

// Matrices that lie end to end. Each cell is a `run` of neighboring items, which stay together.
pub data Batch { matrices: Size, rows: Size, columns: Size, run: Size }

// A batch, and how each of its matrices is transposed.
pub data Step {
  matrices: Size,
  rows: Size,
  columns: Size,
  run: Size,
  method: Method,
  scratch: Size = 0,
}

pub Step is Shown {
  fn text(self) -> Text {
    count = @matrices.with_noun("matrix", "matrices")
    shape = "{@rows.with_commas()} by {@columns.with_commas()}"
    "{count} of {shape}, with runs of {@run.with_commas()}: {each_plan(self)}"
  }
}

fn each_plan(step: Step) -> Plan { Plan { method: step.method, scratch: step.scratch } }

// Cycles are the only method that can move runs, and for that they need no scratch.
pub fn plan(batch: Batch, spare: Size) -> Step {
  Batch { matrices, rows, columns, run } = batch
  chosen = if run == 1 { planner.plan(rows, columns, spare) } else { Plan { method: :cycles } }
  Step { matrices, rows, columns, run, method: chosen.method, scratch: chosen.scratch }
}

pub fn follow<T: Plain>(step: Step, edit items: [T], edit scratch: [T]) {
  Step { matrices, rows, columns, run, .. } = step
  size = rows * columns * run
  for k in 0..matrices {
    edit matrix = items.chunk(k, size)
    if run == 1 {
      methods.follow(each_plan(step), edit matrix, rows, columns, edit scratch)
    } else {
      move_runs(edit matrix, rows, columns, run)
    }
  }
}

fn move_runs<T: Plain>(edit matrix: [T], rows: Size, columns: Size, run: Size) {
  // The other methods have marks of their own, so these stay out of their caller's frame.
  hint.no_inline()
  var marks = [u64(0); permutation.mark_words]
  cycles.transpose(edit matrix, rows, columns, run, 0, :apply, edit marks)
}
