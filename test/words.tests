// How plans and refusals are printed.
import transpose { Plan, WrongSize, reorder_plan }

test "the words of each message agree with its count" (drawn: Size) {
  count = each(0, 1, 2, 11, 21, 1001, drawn)
  refusal = "{WrongSize { rows: 2, columns: 3, size: count }}"
  report = "{Plan { method: :cycles, scratch: count }}"
  message = each(refusal, report)
  expect message.contains(" item ") == (count == 1)
  if count == 1 {
    expect not message.contains("items") and not message.contains("don't")
  }
}

test "a plan prints its steps in order" {
  plan = reorder_plan([2, 3, 2], [2, 1, 0], 5)
  expect "{plan}" == "{plan.steps()[0]}; then {plan.steps()[1]}"
}
