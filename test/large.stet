// Runs formulas that are too large for the other tests, and compares them with direct evaluation.

import big { Integer }
import recurrences { Axis, Formula, Stepper }

type Whole = Formula<Integer>
type Real = Formula<F64>

data Mismatch { formula: Text }

fn check(title: Str, formula: Whole, names: [Str], additions: Int) {
  axes = names.map(name => Axis { name, start: Integer.from_int(-2), step: Integer.from_int(3) })
  var stepper = Stepper(formula, axes)
  stepper.jump_to(names.map(_ => Size(1_000_000_000)))
  for axis in 0..names.size { stepper.step_along(axis) }

  point = List.filled_by(names.size, axis => (names[axis], stepper.coordinate(axis)))
  if stepper.value() != formula.evaluate(point) or stepper.cost().additions != additions {
    fail Mismatch { formula: title }
  }
}

// Steps a formula in floats that direct evaluation gets right to nine digits, and checks each
// point.
fn check_floats(title: Str, formula: Real, start: F64, step: F64, steps: Size) {
  var stepper = Stepper(formula, [Axis { name: "x", start, step }])
  for _ in 0..=steps {
    value = stepper.value() else fail Mismatch { formula: title }
    expected = formula.evaluate([("x", stepper.coordinate(0))])
      else fail Mismatch { formula: title }
    if not ((value - expected).abs() <= 1e-6 * expected.abs()) { fail Mismatch { formula: title } }
    stepper.step()
  }
}

fn check_plots() {
  x = Real.variable("x")
  check_floats("a long way down to a root", x.to_the(10), -100.0, 1e-5, 20_000_000)
  check_floats("a long bell", x.to_the(2).negated().as_exponent_of(2.0), -40.0, 1e-5, 8_000_000)
  check_floats("a high degree in floats", x.to_the(300), -8.0, 1e-4, 160_000)

  var deepest = copy x
  for _ in 0..100_000 { deepest = deepest.plus(Real.whole(1)) }
  check_floats("floats of 100,000 levels", deepest, -100_000.0, 0.125, 200)
}

fn absolute(n: Integer) -> Integer? { n.abs() }

fn main() {
  (x, y, z) = (Whole.variable("x"), Whole.variable("y"), Whole.variable("z"))
  check("a high degree", x.to_the(300), ["x"], 300)
  check("three axes", x.plus(y).plus(z).to_the(16), ["z", "y", "x"], 16)
  check("direct coefficients", x.plus(y.through("abs", absolute)).to_the(40), ["y", "x"], 40)

  var long_sum = copy x
  for k in 0..10_000 {
    long_sum = long_sum.plus(x.to_the(k % 8).times(Whole.whole(k)))
  }

  check("a deep tree", long_sum, ["x"], 7)

  var deepest = copy x
  for _ in 0..100_000 { deepest = deepest.plus(Whole.whole(1)) }
  check("a tree of 100,000 levels", deepest, ["x"], 1)
  check_plots()
}
