// Chooses how to transpose a matrix.

pub table Method | description: Str {
  // A single row or column, or an empty matrix, is stored just as its transpose is.
  nothing        | "nothing to move"
  tiles          | "tiled swaps"
  cycles         | "cycle following"
}

pub data Plan { method: Method }

pub Plan is Shown {
  fn text(self) -> Text { @method.description }
}

pub fn plan(rows: Size, columns: Size) -> Plan {
  claim (result.method == :nothing) == (rows <= 1 or columns <= 1)
  claim (result.method == :tiles) == (rows == columns and rows > 1)

  if min(rows, columns) <= 1 { return Plan { method: :nothing } }
  if rows == columns { return Plan { method: :tiles } }
  Plan { method: :cycles }
}
