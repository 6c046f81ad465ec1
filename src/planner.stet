// Chooses how to transpose a matrix.
import ./cycles/cycles

pub table Method | description: Str {
  // A single row or column, or an empty matrix, is stored just as its transpose is.
  nothing        | "nothing to move"
  tiles          | "tiled swaps"
  shuffles       | "row and column shuffles"
  cycles         | "cycle following"
}

// A method that the caller wants for a rectangle, ahead of the one that the planner would pick.
pub type Preference = shuffles | cycles

// `scratch` is how many items the method may overwrite, at the start of the caller's scratch.
pub data Plan { method: Method, scratch: Size = 0 }

pub Plan is Shown {
  fn text(self) -> Text {
    amount = if @scratch == 0 { "no scratch" } else { "{@scratch.with_noun("item")} of scratch" }
    "{@method.description}, with {amount}"
  }
}

// The method can transpose a matrix of this shape, with the scratch that's named.
pub spec fn Plan.suits(self, rows: Int, columns: Int) -> Bool {
  match @method {
    :nothing => min(rows, columns) <= 1
    :tiles => rows == columns and rows > 0
    :shuffles => min(rows, columns) > 0 and @scratch >= max(rows, columns)
    :cycles => min(rows, columns) > 0
  }
}

// Cycles usually beat shuffles if the sides have a common factor this large.
const large_factor = 128

// They also do on a thin matrix, where shuffles would need much of a second copy.
const thin_max_shorter = 8
const thin_min_longer = 1_000_000

pub fn plan(rows: Size, columns: Size, spare: Size, prefer: Preference? = none) -> Plan {
  // These limits are README.md's, written out so that a slip in a constant is caught.
  spec is_rectangle = rows != columns and rows > 1 and columns > 1
  spec has_large_factor = is_rectangle and rows.gcd(columns) >= 128
  spec is_thin = is_rectangle and min(rows, columns) <= 8 and max(rows, columns) >= 1_000_000
  spec prefers_cycles = prefer == :cycles or (prefer is none and (has_large_factor or is_thin))
  spec shuffles_fit = spare >= rows and spare >= columns

  claim result.scratch <= spare
  claim if result.method == :shuffles { result.scratch >= rows and result.scratch >= columns }
  claim if has_large_factor and result.method != :shuffles { result.scratch == 0 }
  claim if is_thin and result.method != :shuffles { result.scratch <= 2048 }
  claim (result.method == :nothing) == (rows <= 1 or columns <= 1)
  claim (result.method == :tiles) == (rows == columns and rows > 1)
  claim (result.method == :shuffles) == (is_rectangle and shuffles_fit and not prefers_cycles)
  claim (result.method == :cycles) == (is_rectangle and (prefers_cycles or not shuffles_fit))
  claim never panics

  (shorter, longer) = (min(rows, columns), max(rows, columns))
  if shorter <= 1 { return Plan { method: :nothing } }
  if rows == columns { return Plan { method: :tiles } }
  if prefer == :shuffles and spare >= longer { return Plan { method: :shuffles, scratch: longer } }

  // The first test spares a small matrix the time that it takes to find the factor.
  if shorter >= large_factor and rows.gcd(columns) >= large_factor {
    return Plan { method: :cycles }
  }

  if prefer == :cycles
      or spare < longer
      or (shorter <= thin_max_shorter and longer >= thin_min_longer) {
    // Cycles could fill more than the longer side, but no plan may take that much.
    return Plan {
      method: :cycles,
      scratch: cycles.useful_scratch(rows, columns, min(spare, longer)),
    }
  }

  Plan { method: :shuffles, scratch: longer }
}
