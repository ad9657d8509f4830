import random
import ./grid { Axis }
import ./plain_stepper { PlainStepper }
import ./tests/common { chain_count, shown }
import ./tests/model { written_out }
import ./tests/truth { any_axes, any_named_parts }

// A name makes a formula quicker to evaluate, and so changes its budget. This one never runs out.
fn with_no_limit(formula: Formula<F64>, axes: [Axis<F64>]) -> PlainStepper<F64> {
  var stepper = PlainStepper(formula, axes)
  stepper.watch.budget = Budget(1e30)
  stepper.jump_to(axes.map(_ => Size(0)))
  stepper
}

// tests/accuracy.tests checks the same formulas on a real stepper, whose budget can run out.
test "floats are trusted and restarted just as if their parts were written out" (seed: u64) {
  var rng = random.new(seed)
  axes = any_axes(edit rng)
  formula = any_named_parts(edit rng, axes)
  var named = with_no_limit(formula, axes), plain = with_no_limit(written_out(formula), axes)

  // Chains take turns to be restarted, so a plan with more of them may give other digits.
  if chain_count(named.plan) != chain_count(plain.plan) { return }
  for _ in 0..3 {
    for _ in 0..rng.below(400) {
      expect (formula, named.position, shown(named.value()))
        == (formula, plain.position, shown(plain.value()))
      named.step_along(axes.size - 1)
      plain.step_along(axes.size - 1)
    }

    position = axes.map(_ => Size(rng.below(400)))
    named.jump_to(position)
    plain.jump_to(position)
  }
}
