import random { Rng }
import ./chain
import ./layout { Planned, plan_for }
import ./plan { Plan }
import ./tests/truth { any_axes, any_part, true_value }

fn step_in_range(edit links: [F64], operator: chain.Operator, steps: Size) -> Bool {
  for _ in 0..steps {
    if not chain.is_in_range(links, operator) { return false }
    chain.step(edit links, operator)
  }

  chain.is_in_range(links, operator)
}

// Runs a plan's chains with nothing to correct them. Each jumps, and takes its last steps singly.
fn run(plan: Plan<F64>, position: [Size], single_steps: Size) -> List<F64>? {
  var slots = List.filled(plan.slot_count, 0.0)
  for axis, level in plan.levels {
    for recurrence in level.recurrences {
      for at, start in recurrence.starts {
        slots[recurrence.first_slot + at] = start.read_from(slots)
      }

      edit links = slots[recurrence.first_slot..recurrence.end_slot()]
      singles = min(single_steps, position[axis])
      if singles < position[axis] {
        chain.jump(edit links, recurrence.operator, position[axis] - singles)
      }

      if not step_in_range(edit links, recurrence.operator, singles) { return none }
    }
  }

  slots
}

// Returns a random chain's error as a share of its bound, if it has one. Half are restarted.
fn share_of_bound(edit rng: Rng) -> F64? {
  axes = any_axes(edit rng)
  formula = any_part(edit rng, axes)
  Planned { plan, parts, .. } = plan_for(formula, axes)
  [part] = parts else return none
  if plan.output != :slot(part.first_slot) { return none }

  position = axes.map(_ => Size(rng.below(1 << rng.below(24))))
  (end, single_steps) = (position[part.axis], rng.below(500))
  var stretch = Stretch { levels: plan.levels, position, axis: part.axis, end, single_steps }
  value = if rng.below(2) == 0 {
    (try run(plan, position, single_steps))[part.first_slot]
  } else {
    var start = copy position
    start[part.axis] = max(end - single_steps, 0)
    stretch.restart = start[part.axis]
    var links = try part.links_at(plan.levels, start)
    if not step_in_range(edit links, part.operator(), end - start[part.axis]) { return none }
    links[0]
  }

  bound = match part.operator() {
    :add => stretch.absolute_error(part)
    :multiply => stretch.relative_error(part).expm1() * value.abs()
  }

  // The true value has been rounded too, and a power magnifies that by its logarithm.
  expected = try true_value(formula, axes, position)
  slack = if part.operator() == :add { 1.0 } else { 2.0 + expected.abs().ln().abs() }
  error = (value - expected).abs() - slack * rounding * expected.abs()
  if bound.is_finite() { error / bound } else { none }
}

test "a chain is never further from its true value than its bound" (seed: u64) {
  var rng = random.new(seed)
  for _ in 0..8 {
    if share_of_bound(edit rng) is some(share) { expect share <= 1.0 }
  }
}

// A bound that was always huge would pass the test above.
test "many chains come within a hundredth of their bounds" {
  var rng = random.new(1), close = 0
  for _ in 0..1000 {
    if share_of_bound(edit rng) is some(share) and share > 0.01 { close += 1 }
  }

  expect close > 100
}
