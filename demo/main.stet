// Readings arrive an hour at a time, but we want to work on them a sensor at a time.
import transpose

fn print_matrix(title: Str, items: [F64], columns: Size) {
  Console.print(title)
  for row in items.chunks(columns) {
    Console.print(row.map(x => x.to_fixed(1).pad_start(7)).join(""))
  }
}

fn main() {
  hours = 5
  sensors = 3
  var readings: List<F64> = [
    11.5, 60.0, 998.0,
    12.0, 58.5, 999.5,
    13.5, 55.0, 1001.0,
    15.0, 51.5, 1002.0,
    16.5, 47.0, 1002.5,
  ]

  print_matrix("A row for each hour:", readings, sensors)

  // Any amount of scratch will do, even none. This is the most that would be used.
  var scratch = List.filled(transpose.useful_scratch(hours, sensors), 0.0)
  plan = transpose.in_place(edit readings, hours, sensors, edit scratch)
  print_matrix("A row for each sensor, by {plan}:", readings, hours)

  // The planner can be asked without a matrix.
  Console.print("Plans for larger tables:")
  for (rows, columns, spare) in [
    (10_007, 10_007, 0),
    (500_009, 101, 1_000_000),
    (500_009, 101, 4096),
    (500_009, 101, 0),
  ] {
    Console.print("  {rows} by {columns}, {spare} to spare: {transpose.plan(rows, columns, spare)}")
  }
}
