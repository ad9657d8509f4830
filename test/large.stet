// Runs formulas that are too large for the other tests, and compares them with direct evaluation.

import big { Integer }
import recurrences { Axis, Formula, Stepper }

type Whole = Formula<Integer>

data Mismatch { formula: Text }

fn check(title: Str, formula: Whole, names: [Str], additions: Int) {
  axes = names.map(name => Axis { name, start: Integer.from_int(-2), step: Integer.from_int(3) })
  var stepper = Stepper(formula, axes)
  stepper.jump_to(names.map(_ => Size(1_000_000_000)))
  for axis in 0..names.size { stepper.step_along(axis) }

  point = List.filled_by(names.size, axis => (names[axis], stepper.coordinate(axis)))
  if stepper.value() != formula.evaluate(point) or stepper.cost().additions != additions {
    fail Mismatch { formula: title }
  }
}

fn absolute(n: Integer) -> Integer? { n.abs() }

fn main() {
  (x, y, z) = (Whole.variable("x"), Whole.variable("y"), Whole.variable("z"))
  check("a high degree", x.to_the(300), ["x"], 300)
  check("three axes", x.plus(y).plus(z).to_the(16), ["z", "y", "x"], 16)
  check("direct coefficients", x.plus(y.through("abs", absolute)).to_the(40), ["y", "x"], 40)

  var long_sum = copy x
  for k in 0..10_000 {
    long_sum = long_sum.plus(x.to_the(k % 8).times(Whole.whole(k)))
  }

  check("a deep tree", long_sum, ["x"], 7)

  var deepest = copy x
  for _ in 0..100_000 { deepest = deepest.plus(Whole.whole(1)) }
  check("a tree of 100,000 levels", deepest, ["x"], 1)
}
