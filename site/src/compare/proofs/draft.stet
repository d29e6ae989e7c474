// Why the search loses no plan when it settles bonds, splits into systems or looks at one place.
part of draft

proof fn systems_are_apart(
  whole: Draft,
  system: Draft,
  rest: Draft,
  labels: [Size],
  label: Size,
  plan: Plan,
) {
  require keep_apart(labels, whole.choices) and whole.allows(plan)
  require system.surpluses == whole.surpluses and rest.surpluses == whole.surpluses
  require system.choices == whole.choices.filter(choice => has_label(labels, choice, label))
  require rest.choices == whole.choices.filter(choice => not has_label(labels, choice, label))
  claim system.allows(plan) and rest.allows(plan)

  prove every at: Size {
    every on_left: Bool {
      gains(plan, if labels.get(at) == label { system.choices } else { rest.choices }, at, on_left)
        == gains(plan, whole.choices, at, on_left)
    }
  }
}

proof fn settling_keeps_balance(before: Draft, after: Draft, settled: [Choice], plan: Plan) {
  require before.allows(plan) and are_raised(after.surpluses, before.surpluses, plan, settled)
  require settled == before.choices.filter(choice => choice.shifts.size <= 1)
  require after.choices == before.choices.filter(choice => choice.shifts.size > 1)
  claim after.allows(plan)
  claim settled.count(it => is_left_unlike(plan, it.span)) + after.cost(plan) == before.cost(plan)

  prove every at: Size {
    every on_left: Bool {
      gains(plan, settled, at, on_left) + gains(plan, after.choices, at, on_left)
        == gains(plan, before.choices, at, on_left)
    }
  }
}

proof fn gains_by_index(
  plan: Plan,
  choices: [Choice],
  here: [Size],
  index: Size,
  at: Size,
  on_left: Bool,
) {
  require are_all_at(here, choices, at) and here.has(index)
  claim here.filter(other => other != index).sum(it => gain_by(plan, choices, it, at, on_left))
      + gain(plan, choices[index].span, at, on_left)
    == gains(plan, choices, at, on_left)

  gains_over(plan, choices, here, at, on_left)
}

proof fn gains_over(plan: Plan, choices: [Choice], here: [Size], at: Size, on_left: Bool) {
  require are_all_at(here, choices, at)
  claim here.sum(it => gain_by(plan, choices, it, at, on_left)) == gains(plan, choices, at, on_left)

  if choices.is_empty() { return }
  last = choices.size - 1
  rest = if here.find_where(it => it == last) is some(found) { here.without(found) } else { here }
  gains_over(plan, choices[..last], rest, at, on_left)
}
