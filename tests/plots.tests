// Plots in floats that are hard to get right. Each point is reached by steps, and by a jump.

import math { pi }
import recurrences { Axis, Cost, Formula, Fraction, Stepper }
import ./positions { both_ways, is_about, is_exactly }
import ./reals { Real, exp, from, is_within, x, y }

fn square_root(number: F64) -> F64? {
  if number < 0.0 { none } else { number.sqrt() }
}

fn arcsine(number: F64) -> F64? {
  if number.abs() > 1.0 { none } else { number.asin() }
}

test "a semicircle reaches its end, and goes no further" {
  semicircle = Real.whole(1).minus(x().to_the(2)).through("sqrt", square_root)
  expect is_exactly(Stepper(semicircle, from(-1.0, 0.1)), [20], 0.0)
  expect is_exactly(Stepper(semicircle, from(-1.0, 0.1)), [21], none)
}

test "an arcsine reaches the edge of its domain" {
  for found in both_ways(Stepper(x().through("asin", arcsine), from(0.0, 0.01)), [100]) {
    expect found is some(angle) and (angle - pi / 2.0).abs() <= 0.002
  }
}

test "a negative base has its whole powers, and no others" {
  power = x().as_exponent_of(-2.0)
  expect is_about(Stepper(power, from(0.0, 0.1)), [10], -2.0)
  expect is_exactly(Stepper(power, from(0.0, 0.1)), [11], none)
  expect is_about(Stepper(power, from(0.0, 0.1)), [20], 4.0)
}

test "a high power is right after a long way down to its root" {
  (base, start) = each((x(), -100.0), (x().minus(Real.whole(5)), -95.0))
  (power, axes) = (base.to_the(10), from(start, 0.1))
  expect is_about(Stepper(power, axes), [1010], 1.0)
  expect is_exactly(Stepper(power, axes), [1000], 0.0)
  expect Stepper(power, axes).cost() == Cost { additions: 10 }
}

test "an exponential of a high degree is right after many short steps" {
  expect is_about(Stepper(exp(x().to_the(6).negated()), from(-2.0, 0.001)), [2000], 1.0)
}

test "an exponential falls, though its first ratios all round to 1" {
  expect is_about(Stepper(exp(x().to_the(4).negated()), from(0.0, 1e-5)), [100_000], 0.36787944)
}

test "a power rises, though its first differences all round to 0" {
  expect is_about(Stepper(x().to_the(80), from(0.0, 1e-6)), [1_000_000], 1.0)
}

test "a hyperbola has its pole" {
  (hyperbola, axes) = (Real.whole(1).over(x()), from(-1.0, 0.1))
  expect is_about(Stepper(hyperbola, axes), [9], -10.0)
  expect is_exactly(Stepper(hyperbola, axes), [10], none)
  expect is_about(Stepper(hyperbola, axes), [11], 10.0)
}

test "a surface is right after a long way down each axis" {
  surface = y().to_the(10).times(x().to_the(10))
  expect is_about(Stepper(surface, from(-100.0, 0.1, ["y", "x"])), [1010, 1020], 1024.0)
}

test "a surface has a pole all along its diagonal, and nowhere else" {
  (row, column) = (each(0..=20), each(0..=20))
  surface = Real.whole(1).over(x().minus(y()))
  for found in both_ways(Stepper(surface, from(-1.0, 0.1, ["y", "x"])), [row, column]) {
    expect (found is none) == (row == column)
  }
}

test "a high power in fractions is exact" {
  axis = Axis { name: "x", start: Fraction(-100), step: Fraction(1, 10) }
  var stepped = Stepper(Formula<Fraction>.variable("x").to_the(10), [axis]), jumped = copy stepped
  for _ in 0..1010 { stepped.step() }
  jumped.jump_to([1010])
  expect stepped.value() == Fraction(1) and jumped == stepped
  expect stepped.cost() == Cost { additions: 10 }
}

test "a function's results aren't reused from a row whose argument only seemed the same" {
  root = exp(x().minus(y().to_the(4))).through("sqrt", square_root)
  var stepper = Stepper(root.times(Real.whole(2)), from(0.0, 1e-5, ["y", "x"]))
  for row in [1, 100_000] {
    stepper.jump_to([row, 0])
    for _ in 0..9 { stepper.step() }
  }

  expect is_within(stepper.value(), 2.0 * F64((9e-5 - 1.0) / 2.0).exp(), 1e-6)
}

test "a negative base follows its coordinates, where they or its exponents are rounded" {
  // Past 2^53, every float is even.
  expect is_exactly(Stepper(x().as_exponent_of(-1.0), from(9007199254740992.0, 1.0)), [3], 1.0)

  // 0.1 is a little over a tenth, though ten of them round to 1.
  power = x().times(:constant(0.1)).as_exponent_of(-1.0)
  expect is_exactly(Stepper(power, from(0.0, 10.0)), [3], power.evaluate([("x", 30.0)]))
}

test "a quotient is right, though its dividend alone is too small to keep its digits" {
  dividend = x().minus(Real.whole(62)).times(x()).times(:constant(0.01)).as_exponent_of(0.5)
  formula = dividend.over(Real.whole(60).minus(y()).as_exponent_of(2.0))
  expected = F64(2).pow(170.0 - 1059.68)
  expect is_about(Stepper(formula, from(0.0, 2.0, ["y", "x"])), [115, 179], expected)
}
