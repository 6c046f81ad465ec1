// Chooses how to transpose a matrix.
import ./cuts

pub table Method | description: Str {
  // A single row or column, or an empty matrix, is stored just as its transpose is.
  nothing        | "nothing to move"
  tiles          | "tiled swaps"
  shuffles       | "row and column shuffles"
  cycles         | "cycle following"
}

// `scratch` is how many items the method may overwrite, at the start of the caller's scratch.
pub data Plan { method: Method, scratch: Size = 0 }

pub Plan is Shown {
  fn text(self) -> Text {
    amount = if @scratch == 0 { "no scratch" } else { "{@scratch.with_noun("item")} of scratch" }
    "{@method.description}, with {amount}"
  }
}

pub fn plan(rows: Size, columns: Size, spare: Size) -> Plan {
  spec is_rectangle = rows != columns and rows > 1 and columns > 1

  claim result.scratch <= spare
  claim if result.method == :shuffles { result.scratch >= rows and result.scratch >= columns }
  claim (result.method == :nothing) == (rows <= 1 or columns <= 1)
  claim (result.method == :tiles) == (rows == columns and rows > 1)
  claim (result.method == :shuffles) == (is_rectangle and spare >= rows and spare >= columns)
  claim never panics

  if min(rows, columns) <= 1 { return Plan { method: :nothing } }
  if rows == columns { return Plan { method: :tiles } }
  longer = max(rows, columns)
  if spare >= longer { return Plan { method: :shuffles, scratch: longer } }
  Plan { method: :cycles, scratch: cuts.useful_scratch(rows, columns, spare) }
}
