// The library that test/nans.sh calls from C, and test/nans_js.sh from JavaScript.
import transpose

// Transposes a matrix, whose cells may be runs of several items.
fn turn<T: Plain>(edit items: [T], rows: Size, columns: Size, run: Size, edit scratch: [T]) {
  if run == 1 {
    _ = transpose.in_place(edit items, rows, columns, edit scratch) catch e { panic("{e}") }
  } else {
    sides = [rows, columns, run]
    _ = transpose.reorder(edit items, sides, [1, 0, 2], edit scratch) catch e { panic("{e}") }
  }
}

export fn f64(edit items: [F64], rows: Size, columns: Size, run: Size, edit scratch: [F64]) {
  turn(edit items, rows, columns, run, edit scratch)
}

export fn f32(edit items: [F32], rows: Size, columns: Size, run: Size, edit scratch: [F32]) {
  turn(edit items, rows, columns, run, edit scratch)
}

export fn words(edit items: [u32], rows: Size, columns: Size, run: Size, edit scratch: [u32]) {
  turn(edit items, rows, columns, run, edit scratch)
}
