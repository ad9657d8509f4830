// A formula with named parts, against the same one written out in full.

import big { Integer }
import random { Rng }
import recurrences { Arithmetic, Axis, Formula, Fraction, Stepper }
import ./common { chain_count, shown }
import ./model { Word, random_axes, random_with_names, written_out }
import ./reals { Real, sine }
import ./truth { any_axes, any_named_parts, any_part, defining }

fn expect_no_dearer<N: Arithmetic>(named: Stepper<N>, plain: Stepper<N>) {
  for axis in 0..named.position.size {
    (cost, most) = (named.cost_along(axis), plain.cost_along(axis))
    expect cost.additions <= most.additions and cost.multiplications <= most.multiplications
    expect cost.direct_evaluations <= most.direct_evaluations
  }
}

fn expect_alike<N: Arithmetic>(edit rng: Rng, formula: Formula<N>, axes: [Axis<N>], side: Size) {
  var named = Stepper(formula, axes), plain = Stepper(written_out(formula), axes)
  expect_no_dearer(named, plain)

  // Chains of floats take turns to be restarted, so a plan with more of them may give other digits.
  // float_part.tests compares what such plans' chains stand for.
  if N.is_float and chain_count(named.plan) != chain_count(plain.plan) { return }
  for _ in 0..3 {
    for _ in 0..rng.below(side) {
      expect (formula, named.position, shown(named.value()))
        == (formula, plain.position, shown(plain.value()))
      named.step()
      plain.step()
    }

    position = axes.map(_ => Size(rng.below(side)))
    named.jump_to(position)
    plain.jump_to(position)
  }
}

fn expect_alike_at_random<N: Arithmetic>(seed: u64, depth: Int) {
  var rng = random.new(seed)
  axes = random_axes<N>(edit rng)
  formula = random_with_names(edit rng, axes, depth)
  expect_alike(edit rng, formula, axes, 6)
}

test "naming parts changes no value, and raises no cost" (seed: u64) {
  expect_alike_at_random<Integer>(seed, 3)
  expect_alike_at_random<Fraction>(seed, 3)
  expect_alike_at_random<Word>(seed, 5)
  expect_alike_at_random<F64>(seed, 4)
}

// accuracy.tests checks the values of these, and watch.tests compares their digits.
test "nor does naming floats that are hard to get right raise a cost" (seed: u64) {
  var rng = random.new(seed)
  axes = any_axes(edit rng)
  formula = any_named_parts(edit rng, axes)
  expect_no_dearer(Stepper(formula, axes), Stepper(written_out(formula), axes))
}

test "a fixed base that's a formula is stepped just as its value would be" (seed: u64) {
  var rng = random.new(seed)
  axes = any_axes(edit rng)
  :exponential(base, exponent) = any_part(edit rng, axes) else return
  halves = Real.constant(base).over(Real.whole(2))
  raised = defining([halves.plus(halves)], :raised(Frozen.of(Real.named(0)), exponent, :fixed))
  var first = Stepper(raised, axes), second = Stepper(:exponential(base, exponent), axes)
  for _ in 0..400 {
    expect shown(first.value()) == shown(second.value())
    first.step()
    second.step()
  }
}

// Each of these has 2^60 leaves when it's written out.
test "a part of floats that's doubled again and again is bounded and restarted in good time" {
  (x, y) = (Real.variable("x"), Real.variable("y"))
  wave = x.times(y).through("sin", sine)
  (leaf, is_sum) = each(
    (x.to_the(10), true),
    (x.to_the(10).plus(wave), true),
    (x.times(y.plus(y.through("sin", sine))), true),
    (x.times(:constant(1e-18)).as_exponent_of(2.0), false),
    (x.times(Real.whole(0)).as_exponent_of(2.0).plus(wave).times(:constant(1e-9)), false),
  )

  var parts: List<Real> = [leaf]
  for at in 0..60 {
    last = Real.named(at)
    parts.push(if is_sum { last.plus(last) } else { last.times(last) })
  }

  formula = defining(parts, Real.named(60))
  var stepper = Stepper(formula, ["y", "x"].map(name => Axis { name, start: -2.0, step: 0.001 }))
  for _ in 0..4000 {
    point = [("y", stepper.coordinate(0)), ("x", stepper.coordinate(1))]
    (value, expected) =
      (stepper.value() else panic("none"), formula.evaluate(point) else panic("none"))
    expect (value - expected).abs() <= 1e-6 * expected.abs()
    stepper.step()
  }
}
