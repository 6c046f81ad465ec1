// Plans the reordering of an array's axes, and follows that plan.
import ./few { Few }
import ./planner { Plan }
import ./requests { Sides }
import ./routes
import ./steps { Step }

// `scratch` is the most that any step takes, at the start of the caller's scratch.
pub type Reordering { new_sides: Sides, planned: Few<Step>, pub readonly scratch: Size }

pub Reordering is Equal

// The sides of the array once it's reordered.
pub fn Reordering.sides(self) -> [Size] { @new_sides.items() }

// The steps, in the order that they run.
pub fn Reordering.steps(self) -> [Step] { @planned.items() }

pub Reordering is Shown {
  fn text(self) -> Text {
    if @steps().is_empty() { return "{Plan { method: :nothing }}" }
    @steps().map(step => "{step}").join("; then ")
  }
}

pub fn plan(sides: [Size], order: [Int], spare: Size) -> Reordering {
  proved require requests.is_valid(sides, order)

  var new_sides = Sides(0)
  for axis in order { new_sides.push(sides[axis]) }

  var planned = Few(Step { matrices: 0, rows: 0, columns: 0, run: 0, method: :nothing })
  var scratch: Size = 0
  if not sides.has(0) {
    for batch in routes.choose(sides, order).items() {
      step = steps.plan(batch, spare)
      planned.push(step)
      scratch = max(scratch, step.scratch)
    }
  }

  Reordering { new_sides, planned, scratch }
}

pub fn follow<T: Plain>(reordering: Reordering, edit items: [T], edit scratch: [T]) {
  for step in reordering.steps() { steps.follow(step, edit items, edit scratch) }
}
