// Transposes a matrix by the method that was planned for it.
import ./common/grid { is_transposed }
import ./cycles/cycles
import ./planner { Plan }
import ./shuffles/shuffles
import ./tiles

pub inline fn follow<T: Plain>(
  plan: Plan,
  edit items: [T],
  rows: Size,
  columns: Size,
  edit scratch: [T],
) {
  proved require plan.suits(rows, columns), plan.scratch <= scratch.size
  require items.size == rows * columns
  claim is_transposed(items, old items, rows, columns)
  claim identical(scratch[plan.scratch..], (old scratch)[plan.scratch..])
  claim never panics except ["deep recursion"]
  claim terminates

  edit lent = scratch[..plan.scratch]
  match plan.method {
    :nothing => {}
    :tiles => tiles.transpose(edit items, rows, columns)
    :shuffles => shuffles.transpose(edit items, rows, columns, edit lent)
    :cycles => cycles.transpose(edit items, rows, columns, edit lent)
  }
}
