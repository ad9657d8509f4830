import big { Integer }
import ./fraction { Fraction }
import ./helpers { f, whole, x, y }
import ./tests/common { counting }
import ./tests/reals { Real, exp, sine }
import ./tests/texts { real }

// Returns the next few values along the innermost axis, with a dash where there's none.
fn row<N: Arithmetic>(edit stepper: Stepper<N>, count: Size) -> Text {
  var cells = List<Text>()
  for _ in 0..count {
    cells.push(stepper.value().map(value => "{value}") else "-")
    stepper.step()
  }

  cells.join(" ")
}

test "a stepper carries on past a pole" {
  var stepper = Stepper(whole(1).over(x().minus(whole(2))), counting<Fraction>(["x"]))
  expect row(edit stepper, 5) == "-1/2 -1 - 1 1/2"
}

test "a new row starts from its first point, even after a row that has no values" {
  var stepper =
    Stepper(x().plus(whole(1).over(y().minus(whole(1)))), counting<Fraction>(["y", "x"]))
  for expected in ["-1 0 1", "- - -", "1 2 3"] {
    expect row(edit stepper, 3) == expected
    stepper.step_along(0)
  }

  expect stepper.position == [3, 0]
}

test "a bad grid is refused" {
  expect Stepper(whole(1), counting<Fraction>([])) fails BadGrid.no_axes
  expect Stepper(whole(0).times(y()), counting<Fraction>(["x"])) fails UnknownVariable { name: "y" }
}

test "the parts that are evaluated directly are listed with their axes" {
  stepper = Stepper(f(y()).times(f(whole(1).over(x()))), counting<Fraction>(["y", "x"]))
  expect stepper.direct_parts().map(part => "{part.formula} on {part.axis}")
    == ["f(y) on 0", "1 / x on 1", "f(1 / x) on 1"]
  expect stepper.cost() == Cost { additions: 1, multiplications: 1, direct_evaluations: 2 }
  expect stepper.cost_along(0) == Cost { additions: 1, multiplications: 1, direct_evaluations: 3 }
}

fn integers_from(start: Int, step: Int) -> List<Axis<Integer>> {
  [Axis { name: "x", start: Integer.from_int(start), step: Integer.from_int(step) }]
}

test "an exponential whose ratio isn't in the number type is evaluated directly" {
  halving = Formula<Integer>.variable("x").as_exponent_of(Integer.from_int(2))
  var stepper = Stepper(halving, integers_from(3, -1))
  expect row(edit stepper, 5) == "8 4 2 1 -"
  expect stepper.direct_parts().map(part => part.formula) == [halving]
}

test "a quotient of integers is a chain if it's whole at every step" {
  n = Formula<Integer>.variable("x")
  two = Formula<Integer>.whole(2)
  var triangles = Stepper(n.times(n).plus(n).over(two), integers_from(0, 1))
  expect row(edit triangles, 5) == "0 1 3 6 10" and triangles.cost() == Cost { additions: 2 }

  var halves = Stepper(n.over(two), integers_from(0, 1))
  expect row(edit halves, 5) == "0 - 1 - 2"
}

test "a formula that always divides by zero has no values" {
  var stepper = Stepper(each(x(), whole(0)).over(x().minus(x())), counting<Fraction>(["y", "x"]))
  expect row(edit stepper, 2) == "- -"
  stepper.step_along(0)
  expect row(edit stepper, 2) == "- -"
}

// Returns the share of a grid's points that are evaluated directly, where each axis has so many.
fn share_evaluated(formula: Real, start: F64, step: F64, sides: [Size]) -> F64 {
  axes = ["y", "x"][2 - sides.size..].map(name => Axis { name, start, step })
  (rows, columns) = (if sides.size == 2 { sides[0] } else { 1 }, sides[sides.size - 1])
  var stepper = Stepper(formula, axes), evaluated = 0
  for _ in 0..rows {
    for _ in 0..columns {
      if stepper.halt is not none { evaluated += 1 }
      stepper.step()
    }

    stepper.step_along(0)
  }

  F64(evaluated) / F64(rows * columns)
}

// A stepper that always evaluated directly would pass the tests of accuracy.
test "a chain of floats that has drifted is restarted, so nearly every point is still stepped" {
  (across, down) = (Real.variable("x"), Real.variable("y"))
  expect share_evaluated(across.to_the(10), -100.0, 0.1, [2000]) < 0.02
  expect share_evaluated(exp(across.to_the(6).negated()), -2.0, 0.001, [4000]) < 0.03
  expect share_evaluated(exp(across.to_the(2).negated()), -5.0, 1e-5, [1_000_000]) < 0.001
  expect share_evaluated(down.to_the(10).times(across.through("sin", sine)), -20.0, 0.1, [400, 400])
    < 0.05
  expect share_evaluated(down.through("sin", sine).times(across), -1.005, 0.01, [200, 200]) < 0.01
}

test "a root costs one direct evaluation" {
  expect share_evaluated(Real.whole(1).over(:variable("x")), -1.0, 0.01, [1000]) == 0.001
}

test "a negative base is stepped where its exponents are all whole" {
  expect share_evaluated(Real.variable("x").as_exponent_of(-1.001), -500.0, 1.0, [1000]) == 0.0
}

test "an angle is stepped until it's too large, and a user's own function of it always is" {
  tone = real("sin(2*pi*440*x)")
  expect share_evaluated(tone, 3000.0, 1.0 / 44100.0, [100_000]) < 0.02
  expect share_evaluated(tone, 1e6, 1.0 / 44100.0, [1000]) == 1.0
  expect share_evaluated(Real.variable("x").through("sin", sine), 1.7e9, 0.001, [1000]) == 0.0
}

test "every row can pay for its restart, however many there are" {
  dense = List.filled_by(12, k => "x^{k}/{k + 1}").join("+")
  waves = real("sin(y)*({dense})")
  expect share_evaluated(waves, 0.5, 0.001, [1000, 100]) == 0.01
}
