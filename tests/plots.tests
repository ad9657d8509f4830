// Plots in floats that are hard to get right. Each point is reached by steps, and by a jump.

import math { pi }
import recurrences { Axis, Formula, Stepper }

type Real = Formula<F64>

fn x() -> Real { :variable("x") }

fn from(start: F64, step: F64, names: [Str] = ["x"]) -> List<Axis<F64>> {
  names.map(name => Axis { name, start, step })
}

// Returns the value at a position. The test runs once with steps, and again with a jump.
fn value_at(formula: Real, axes: [Axis<F64>], position: [Size]) -> F64? {
  var stepper = Stepper(formula, axes)
  if each(true, false) {
    for axis, steps in position {
      for _ in 0..steps { stepper.step_along(axis) }
    }
  } else {
    stepper.jump_to(position)
  }

  stepper.value()
}

fn is_about(value: F64?, expected: F64) -> Bool {
  value is some(number) and (number - expected).abs() <= 1e-6 * expected.abs()
}

fn square_root(number: F64) -> F64? {
  if number < 0.0 { none } else { number.sqrt() }
}

fn arcsine(number: F64) -> F64? {
  if number.abs() > 1.0 { none } else { number.asin() }
}

test "a semicircle reaches its end, and goes no further" {
  semicircle = Real.whole(1).minus(x().to_the(2)).through("sqrt", square_root)
  expect value_at(semicircle, from(-1.0, 0.1), [20]) == 0.0
  expect value_at(semicircle, from(-1.0, 0.1), [21]) is none
}

test "an arcsine reaches the edge of its domain" {
  expect value_at(x().through("asin", arcsine), from(0.0, 0.01), [100]) is some(angle)
    and (angle - pi / 2.0).abs() <= 0.002
}

test "a negative base has its whole powers, and no others" {
  power = x().as_exponent_of(-2.0)
  expect is_about(value_at(power, from(0.0, 0.1), [10]), -2.0)
  expect value_at(power, from(0.0, 0.1), [11]) is none
  expect is_about(value_at(power, from(0.0, 0.1), [20]), 4.0)
}
