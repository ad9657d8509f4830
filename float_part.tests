import random
import ./formula { Definition }
import ./layout { Planned, plan_for }
import ./tests/model { random_axes, random_formula, random_with_names, written_out }
import ./tests/reals { Real, itself }

// Returns what each part stands for, or none if one has been lost.
fn written_parts(formula: Real, axes: [Axis<F64>]) -> List<Text>? {
  Planned { parts, coverage, .. } = plan_for(formula, axes)
  if coverage == :part_lost { return none }
  parts.map(part => "{written_out(part.source, part.definitions.value)} on {part.axis}")
}

fn parts_of(formula: Real, step: F64 = 0.1) -> List<Text>? {
  written_parts(formula, ["y", "x"].map(name => Axis { name, start: 1.0, step }))
}

test "each chain of floats that gives a value knows what it stands for, however it was merged" {
  (across, down) = (Real.variable("x"), Real.variable("y"))
  (call, rising) = (down.times(across).through("f", itself), across.as_exponent_of(2.0))
  expect parts_of(across.plus(down)) == ["x + y on 1"]
  expect parts_of(across.to_the(2).plus(call).minus(down))
    == ["y * x on 1", "x^2 + 0 + -1 * y on 1"]
  expect parts_of(call.over(rising)) == ["y * x on 1", "1 * (1 / 2^x) on 1"]
  expect parts_of(across.over(down)) == ["y on 0", "x / y on 1"]
}

// Returns a product of factors that are often too large or too small to merge.
fn any_product(edit rng: random.Rng, axes: [Axis<F64>], depth: Int) -> Real {
  if depth == 0 {
    scale = Real.constant([1.0, 0.5, 2.0, 1e200, 1e-200][rng.below(5)])
    return scale.times(random_formula(edit rng, axes, rng.below(2)))
  }

  (a, b) = (any_product(edit rng, axes, depth - 1), any_product(edit rng, axes, rng.below(depth)))
  [a.times(b), a.times(b), a.over(b), a.to_the(3)][rng.below(4)]
}

test "every chain along a row of floats is a part" (seed: u64) {
  var rng = random.new(seed)
  axes = random_axes<F64>(edit rng)
  formula = each(random_formula(edit rng, axes, 4), any_product(edit rng, axes, 3))
  Planned { plan, parts, coverage, .. } = plan_for(formula, axes)
  if coverage == :part_lost { return }
  in_row = parts.filter(part => part.axis == axes.size - 1)
  expect in_row.map(part => (part.first_slot, part.end_slot))
    == plan.levels[axes.size - 1].recurrences.map(chain => (chain.first_slot, chain.end_slot()))
}

test "chains of floats stand for the same with named parts as without" (seed: u64) {
  var rng = random.new(seed)
  axes = random_axes<F64>(edit rng)
  formula = random_with_names(edit rng, axes, 4).times(random_formula(edit rng, axes, 2))
  expect written_parts(formula, axes).map(parts => Set.of(parts))
    == written_parts(written_out(formula), axes).map(parts => Set.of(parts))
}

test "a part of floats that's left without a chain is noticed, unless it's plainly constant" {
  across = Real.variable("x")
  (call, rising) = (across.through("f", itself), across.as_exponent_of(2.0))
  expect parts_of(call.times(rising), 1e-20) is none
  expect parts_of(across.plus(call).minus(across)) is none
  expect parts_of(Real.whole(0).times(across).times(across).plus(across.to_the(0))) == []
}

// Returns a formula of calls and exponentials, whose powers are no dearer to convert than to
// evaluate.
fn any_high_power(edit rng: random.Rng, depth: Int) -> Real {
  if depth == 0 {
    variable = Real.variable(["y", "x"][rng.below(2)])
    return [variable.through("f", itself), variable.as_exponent_of(1.0000001)][rng.below(2)]
  }

  (a, b) = (any_high_power(edit rng, depth - 1), any_high_power(edit rng, rng.below(depth)))
  count = Size(rng.below(1 << rng.below(12)))
  [a.plus(b), a.minus(b), a.times(b), a.over(b), a.times(b).to_the(count)][rng.below(5)]
}

// Counts the operations and leaves that a walk visits. A count has one for each of its bits.
fn visits(formula: Real, definitions: [Definition<F64>], edit seen: Set<Size>) -> Int {
  1 + match formula {
    :constant(_) | :variable(_) => 0
    :sum(a, b) | :difference(a, b) | :product(a, b) | :quotient(a, b) | :raised(a, b, _) =>
      visits(a, definitions, edit seen) + visits(b, definitions, edit seen)
    :power(a, count) => 64 - Int(u64(count).leading_zeros()) + visits(a, definitions, edit seen)
    :exponential(_, a) => visits(a, definitions, edit seen)
    :call(_, arguments) => visits(arguments.value[0], definitions, edit seen)
    :named(at) => if seen.add(at) {
      visits(definitions[at].formula, definitions, edit seen)
    } else {
      0
    }
    :with_names(_, _) => panic("these formulas are flat")
  }
}

test "a walk over what a chain stands for is about as long as one over the formula" (seed: u64) {
  var rng = random.new(seed), seen = Set<Size>()
  formula = any_high_power(edit rng, 1 + rng.below(3))
  most = 8 * visits(formula, [], edit seen)
  axes = ["y", "x"].map(name => Axis { name, start: 1.0, step: 0.1 })
  for part in plan_for(formula, axes).parts {
    seen.clear()
    expect visits(part.source, part.definitions.value, edit seen) <= most
  }
}
