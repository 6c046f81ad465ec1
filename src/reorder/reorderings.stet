// Plans the reordering of an array's axes, and follows that plan.
import ../common/grid { moved }
import ../planner { Plan, Preference }
import ./axes { position, size_of }
import ./few { Few }
import ./requests { Sides }
import ./routes
import ./steps { Batch, Step }

// `scratch` is the most that any step takes, at the start of the caller's scratch.
pub type Reordering { new_sides: Sides, planned: Few<Step>, pub readonly scratch: Size }

pub Reordering is Equal

// The sides of the array once it's reordered.
pub fn Reordering.sides(self) -> [Size] { @new_sides.items() }

// The steps, in the order that they run.
pub fn Reordering.steps(self) -> [Step] { @planned.items() }

pub Reordering is Shown {
  fn text(self) -> Text {
    if @steps().is_empty() { return "{Plan { method: :nothing }}" }
    @steps().map(step => "{step}").join("; then ")
  }
}

// What the steps transpose, leaving out how.
pub spec fn batches_of(planned: [Step]) -> [Batch] { planned.map(step => steps.batch_of(step)) }

// Each step is planned for `spare` items of scratch and this preference, and `most` is the most
// that any takes.
pub spec fn are_planned(planned: [Step], spare: Size, prefer: Preference?, most: Int) -> Bool {
  (every step in planned {
    steps.is_planned(step, spare, prefer) and step.scratch <= most
  })
    and (most == 0 or any step in planned { step.scratch == most })
    and most <= spare
}

pub fn plan(sides: [Size], order: [Int], spare: Size, prefer: Preference?) -> Reordering {
  proved require requests.is_valid(sides, order)
  claim result.sides() == order.map(axis => axes.side_of(sides, axis))
  claim are_planned(result.steps(), spare, prefer, result.scratch)
  claim if sides.has(0) {
    result.steps().is_empty()
  } else {
    batches_of(result.steps()) == routes.choose(sides, order).items()
  }

  claim never panics

  var new_sides = Sides(0)
  for axis in order { new_sides.push(sides[axis]) }

  var planned = Few(Step { matrices: 0, rows: 0, columns: 0, run: 0, method: :nothing })
  var scratch: Size = 0
  if not sides.has(0) {
    route = routes.choose(sides, order)
    for k, batch in route.items() {
      invariant planned.size == k, batches_of(planned.items()) == route.items()[..k]

      step = steps.plan(batch, spare, prefer)
      planned.push(step)
      scratch = max(scratch, step.scratch)
    }
  }

  Reordering { new_sides, planned, scratch }
}

pub fn follow<T: Plain>(reordering: Reordering, edit items: [T], edit scratch: [T]) {
  spec route = batches_of(reordering.steps())

  proved require every batch in route { batch.fills(items.size) }
  proved require every step in reordering.steps() {
    steps.can_run(step) and step.scratch <= reordering.scratch
  }

  proved require reordering.scratch <= scratch.size
  claim every p in 0..items.size { moved(items, p, old items, routes.origin(route, p)) }
  claim identical(scratch[reordering.scratch..], (old scratch)[reordering.scratch..])
  claim before steps.follow(step) { reordering.steps().get(steps.follow.calls.size) == step }
  claim steps.follow.calls.size == reordering.steps().size
  claim never panics except ["deep recursion"]
  claim terminates

  for k, step in reordering.steps() {
    invariant every p in 0..items.size { moved(items, p, old items, routes.origin(route[..k], p)) }
    invariant identical(scratch[reordering.scratch..], (old scratch)[reordering.scratch..])
    invariant steps.follow.calls.size == k

    spec earlier = items
    prove route[k] == steps.batch_of(step), route[..k + 1][..k] == route[..k]
    steps.follow(step, edit items, edit scratch)
    prove every p in 0..items.size {
      moved(items, p, old items, routes.origin(route[..k + 1], p))
    } by {
      prove moved(items, p, earlier, route[k].origin(p))
      unfold routes.origin(route[..k + 1], p)
    }
  }
}

// A plan's steps fill the array, and take each item to where the order puts it.
pub proof fn plan_reorders(sides: [Size], order: [Int], spare: Size, prefer: Preference?) {
  spec route = batches_of(plan(sides, order, spare, prefer).steps())

  require requests.is_valid(sides, order)

  claim every batch in route { routes.is_allowed(batch, size_of(sides)) }
  claim every p in 0..size_of(sides) {
    0 <= position(p, sides, order) < size_of(sides)
      and routes.origin(route, position(p, sides, order)) == p
  } by {
    axes.is_empty_if_a_side_is(sides)
    axes.position_fits(p, sides, order)
    axes.volume_ignores_order(sides, order, range_list(0, sides.size))
  }
}

// No plan takes more scratch than one that's offered all it could want, and that much is enough.
pub proof fn most_is_taken(sides: [Size], order: [Int], spare: Size, prefer: Preference?) {
  spec ample = plan(sides, order, 1 << 56, prefer)
  spec other = plan(sides, order, spare, prefer)

  require requests.is_valid(sides, order)

  claim other.scratch <= ample.scratch
  claim if spare == ample.scratch { other.scratch == spare }

  prove every k in 0..ample.steps().size {
    other.steps()[k].scratch <= ample.steps()[k].scratch
      and (ample.steps()[k].scratch != spare or other.steps()[k].scratch == spare)
  } by {
    step = ample.steps()[k]
    most_for_a_matrix(step.rows, step.columns, spare, prefer)
  }
}

proof fn most_for_a_matrix(rows: Size, columns: Size, spare: Size, prefer: Preference?) {
  spec most = planner.plan(rows, columns, 1 << 56, prefer).scratch

  claim planner.plan(rows, columns, spare, prefer).scratch <= most
  claim if spare == most { planner.plan(rows, columns, spare, prefer).scratch == most }
}
