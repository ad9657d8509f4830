// Floats aren't exact, so these compare a stepper with the usual float expression, to a tolerance.

import recurrences { Axis, Cost, Stepper }
import ./common { counting }
import ./reals { Real, exp, itself, x, y }

// Checks each value along a row to a relative error, down to where floats lose their digits.
fn expect_row(edit stepper: Stepper<F64>, count: Size, error: F64, expected_at: fn(F64) -> F64) {
  for _ in 0..count {
    expected = expected_at(stepper.coordinate(stepper.position.size - 1))
    value = stepper.value() else panic("these formulas have a value everywhere")
    expect value == expected or (value - expected).abs() <= error * expected.abs() + 1e-300
    stepper.step()
  }
}

test "a cubic keeps nine digits over a million steps" {
  cubic = x().to_the(3).plus(x()).plus(Real.whole(1))
  var stepper = Stepper(cubic, [Axis { name: "x", start: 0.0, step: 1e-5 }])
  expect_row(edit stepper, 1_000_000, 1e-9, at => at * at * at + at + 1.0)
}

test "a bell curve takes two multiplications a step" {
  var stepper = Stepper(exp(x().to_the(2).negated()), [Axis { name: "x", start: -5.0, step: 0.01 }])
  expect_row(edit stepper, 1000, 1e-9, at => (-at * at).exp())
  expect stepper.cost() == Cost { multiplications: 2 } and not stepper.is_out_of_range()
}

test "a bell curve that starts too far out for a float still has its peak" {
  var stepper = Stepper(exp(x().to_the(2).negated()), [Axis { name: "x", start: -40.0, step: 0.1 }])
  expect_row(edit stepper, 800, 1e-9, at => (-at * at).exp())
  expect stepper.direct_parts().size == 1
}

test "a curve comes back after it has underflowed or overflowed" {
  sign = each(1.0, -1.0)
  formula = exp(x().to_the(2).minus(Real.whole(900)).times(:constant(sign)))
  var stepper = Stepper(formula, [Axis { name: "x", start: -30.0, step: 0.1 }])
  expect_row(edit stepper, 600, 1e-9, at => (sign * (at * at - 900.0)).exp())
  expect stepper.is_out_of_range()

  stepper.jump_to([590])
  expect not stepper.is_out_of_range()
  expect_row(edit stepper, 10, 1e-9, at => (sign * (at * at - 900.0)).exp())
}

test "a ridge is found in rows that start too far from it for a float" {
  axes = ["y", "x"].map(name => Axis { name, start: -20.0, step: 0.5 })
  var stepper = Stepper(exp(x().minus(y()).to_the(2).negated()), axes)
  for _ in 0..=80 {
    row = stepper.coordinate(0)
    expect_row(edit stepper, 81, 1e-9, at => (-(at - row) * (at - row)).exp())
    stepper.step_along(0)
  }
}

// Returns 10^(start + slope x + bend x^2).
fn ten_to(start: Int, slope: Int, bend: Int = 0) -> Real {
  line = Real.whole(start).plus(Real.whole(slope).times(x()))
  line.plus(Real.whole(bend).times(x().to_the(2))).as_exponent_of(10.0)
}

test "a jump keeps its digits when a product on the way nearly underflows" {
  var stepper = Stepper(ten_to(-300, -110, 50), counting<F64>(["x"]))
  stepper.jump_to([3])
  expect_row(edit stepper, 2, 1e-12, at => F64(10).pow(-300.0 - 110.0 * at + 50.0 * at * at))
}

test "factors whose starts underflow or overflow together don't spoil the product" {
  (start, slope) = each((-160, 20), (-200, 30), (200, -30))
  formula = ten_to(start, slope).to_the(2).times(ten_to(-start, -slope))
  var stepper = Stepper(formula, counting<F64>(["x"]))
  stepper.jump_to([3])
  expect_row(edit stepper, 5, 1e-12, at => F64(10).pow(F64(start) + F64(slope) * at))
}

test "a quotient whose start underflows doesn't become 0 for good" {
  rising = x().times(Real.whole(100)).as_exponent_of(2.0)
  formula =
    rising.times(:constant(1e-200)).over(:constant(1e200)).over(rising.times(:constant(1e-300)))
  var stepper = Stepper(formula, counting<F64>(["x"]))
  stepper.jump_to([5])
  expect_row(edit stepper, 3, 1e-12, _ => 1e-100)
}

test "factors that only overflow once they're regrouped are evaluated directly at that point" {
  // The chains are gathered, which leaves the two calls to be multiplied by themselves.
  ridge = ten_to(-100, 1).times(ten_to(160, -10).through("f", itself))
  var stepper = Stepper(ridge.to_the(2), counting<F64>(["x"]))
  expect stepper.is_out_of_range()
  expect_row(edit stepper, 3, 1e-12, at => F64(10).pow(120.0 - 18.0 * at))
  expect not stepper.is_out_of_range()
}

test "a jump keeps its digits when the product so far nearly underflows" {
  cubic = x().to_the(3).times(Real.whole(2)).plus(Real.whole(519))
  var stepper =
    Stepper(cubic.as_exponent_of(0.51).to_the(2), [Axis { name: "x", start: -8.0, step: 1.0 }])
  stepper.jump_to([6])
  expect_row(edit stepper, 2, 1e-12, at => F64(0.51).pow(1038.0 + 4.0 * at * at * at))
}

test "a row keeps its digits when it starts from a polynomial that nearly underflows" {
  tiny = ten_to(-162, 10).times(y().plus(Real.whole(20)))
  axes = counting<F64>(["y", "x"])
  var stepper = Stepper(tiny.to_the(2).times(:constant(1e160)), axes)
  stepper.jump_to([10, 2])
  expect_row(edit stepper, 3, 1e-12, at => 900.0 * F64(10).pow(20.0 * at - 164.0))
}

test "a divisor whose inverse nearly underflows doesn't make a row 0" {
  divisor = y().as_exponent_of(0.5).times(:constant(1.7e308))
  formula =
    y().as_exponent_of(2.0).times(:constant(1e-80)).times(ten_to(200, 1).through("f", itself))
  axes = counting<F64>(["y", "x"])
  var stepper = Stepper(formula.over(divisor), axes)
  expect_row(edit stepper, 3, 1e-12, at => F64(10).pow(120.0 + at) / 1.7e308)
}

test "a jump along a polynomial gives the value that stepping would, though its terms overflow" {
  // The first jump's binomials overflow, and so do the second chain's last links.
  (degree, step, steps) = each((60, 1e-6, 4_000_000), (172, 1.0, 2))
  var stepper = Stepper(x().to_the(degree), [Axis { name: "x", start: 0.0, step }])
  stepper.jump_to([steps])
  expect_row(edit stepper, 3, 1e-12, at => at.powi(degree))
}

test "a polynomial comes back after it has overflowed" {
  parabola = Real.constant(1e305).times(x().to_the(2))
  var stepper = Stepper(parabola, [Axis { name: "x", start: -100.0, step: 1.0 }])
  for _ in 0..99 { stepper.step() }
  expect_row(edit stepper, 3, 1e-12, at => 1e305 * at * at)
}

test "a filter's curve has its passband, though its divisor starts too large for a float" {
  response = Real.whole(1).over(Real.whole(1).plus(x().to_the(100)))
  var stepper = Stepper(response, [Axis { name: "x", start: -2000.0, step: 1.0 }])
  expect_row(edit stepper, 2003, 1e-12, at => 1.0 / (1.0 + at.powi(100)))
}

fn exponential(number: F64) -> F64? { number.exp() }

test "a divisor that's too small to invert still gives the quotient" {
  divisor = each(y().through("exp", exponential), :constant(F64(-720).exp()))
  axes = [
    Axis { name: "y", start: -720.0, step: 1.0 },
    Axis { name: "x", start: -700.0, step: 1.0 },
  ]
  var stepper = Stepper(x().through("exp", exponential).over(divisor), axes)
  expect_row(edit stepper, 3, 1e-12, at => at.exp() / F64(-720).exp())
}
