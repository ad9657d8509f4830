// Single cases at the corners of the rules, where several parts of the package meet.

import recurrences { Cost, Formula, Fraction, Stepper, UnknownVariable }
import ./common { by_ones, counting, shown }
import ./positions { both_ways, is_about, is_exactly, reached }
import ./reals { from, is_within }
import ./texts { real }

type Exact = Formula<Fraction>

test "an angle that's put in by a substitution doesn't drift" {
  wave = real("sin(u)").substitute("u", real("t + 1700000000"))
  stepper = Stepper(wave, from(0.0, 0.001, ["t"]))
  for found in both_ways(stepper, [1_000_000]) {
    expect found is some(value) and (value - 0.5296312).abs() <= 2e-6
  }

  expect stepper.cost() == Cost { additions: 1, direct_evaluations: 1 }
}

test "a part whose variable cancels out is right, and isn't out of range" {
  start = Stepper(real("x + sin(x) - x"), from(0.0, 0.1))
  for stepper in reached(start, [10]) {
    expect is_within(stepper.value(), 0.84147098, 1e-6) and not stepper.is_out_of_range()
  }

  expect start.cost() == Cost { additions: 1, direct_evaluations: 1 }
  expect start.direct_parts().map(part => "{part.formula}") == ["sin(x)"]
}

test "only the row whose exponential is multiplied by 0 is out of range" {
  start = Stepper(real("y*2^x"), counting<F64>(["y", "x"]))
  (row, expected, is_out_of_range) = each((0, 0.0, true), (2, 16.0, false))
  for stepper in reached(start, [row, 3]) {
    expect stepper.value() == expected and stepper.is_out_of_range() == is_out_of_range
  }

  expect start.cost() == Cost { multiplications: 1 }
}

test "a copy of a stepper is restarted just as the first one is" {
  var first = Stepper(real("sin(y)*x^10"), from(-2.0, 0.004, ["y", "x"]))
  expect is_about(first, [100, 250], -0.9995736)

  first.jump_to([100, 250])
  var second = copy first
  for _ in 0..10 {
    for _ in 0..1000 {
      expect shown(first.value()) == shown(second.value())
      first.step()
      second.step()
    }

    first.step_along(0)
    second.step_along(0)
  }

  expect first == second
}

test "terms that aren't polynomials in every variable keep their degree when they cancel" {
  stepper = Stepper(Exact.read("2^y*x^2 - 2^y*x^2 + x"), counting<Fraction>(["y", "x"]))
  expect is_exactly(stepper, [3, 5], Fraction(5)) and stepper.cost() == Cost { additions: 2 }
}

test "a formula that's added to itself has each named part twice" {
  square = real("s = sin(x); s*s")
  formula = square.plus(square)
  expect "{formula}" == "s = sin(x); s_2 = sin(x); s * s + s_2 * s_2"

  stepper = Stepper(formula, from(0.0, 0.5))
  expect stepper.direct_parts().size == 2 and is_about(stepper, [2], 1.4161468)
}

test "a part with no value hides a later variable from evaluate, but not from a stepper" {
  point = [("x", Fraction(0))]
  expect Exact.read("1/x + y").evaluate(point) is none
  expect Exact.read("y + 1/x").evaluate(point) fails UnknownVariable { name: "y" }
  expect by_ones(Exact.read("1/x + y"), "x", 0) fails UnknownVariable { name: "y" }
}
