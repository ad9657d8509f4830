// Putting a number or a formula in for a variable.

import big { Integer }
import recurrences { Arithmetic, Axis, Cost, Formula, Fraction, Stepper, UnknownVariable }
import ./common { by_ones, shown }
import ./positions { is_about, values }
import ./reals { Real }
import ./texts { real }

type Exact = Formula<Fraction>
type Whole = Formula<Integer>

fn evaluated<N: Arithmetic>(formula: Formula<N>, point: [(Str, Int)]) -> Text {
  shown(formula.evaluate(point.map(((name, number)) => (name, N.from_int(number)))))
}

test "numbers are put in for coefficients, and the first formula stays as it was" {
  general = Exact.read("a*x^2 + b")
  curve = general.substitute("a", Exact.whole(3)).substitute("b", :constant(Fraction(1, 2)))
  stepper = by_ones(curve, "x", 0)
  expect values(stepper, [0, 1, 2]) == "1/2, 7/2, 25/2"
  expect stepper.cost() == Cost { additions: 2 }
  expect "{curve}" == "3 * x^2 + 1/2"
  expect evaluated(general, [("a", 1), ("b", 1), ("x", 2)]) == "5"
}

test "a replacement may have the variable that it replaces" {
  shifted = Whole.read("x^2 - x").substitute("x", Whole.read("x + 1"))
  stepper = by_ones(shifted, "x", 0)
  expect values(stepper, [0, 1, 2, 3]) == "0, 2, 6, 12"
  expect stepper.cost() == Cost { additions: 2 }
  expect "{shifted}" == "part = x + 1; part^2 - part"
}

test "a curve is plotted on a logarithmic scale" {
  curve = real("ln(x)").substitute("x", real("10^u"))
  stepper = Stepper(curve, [Axis { name: "u", start: 0.0, step: 0.5 }])
  expect is_about(stepper, [1], 1.1512925) and is_about(stepper, [2], 2.3025851)
  expect stepper.direct_parts().size == 1
  expect by_ones(curve, "x", 0) fails UnknownVariable { name: "u" }
}

test "there's no value where the replacement has none" {
  formula = Exact.read(each("0*x + 1", "x^0", "a = x; a - a + 1"))
  expect values(by_ones(formula.substitute("x", Exact.read("1/t")), "t", -1), [0, 1, 2])
    == "1, none, 1"
}

test "a formula that doesn't use the variable is left as it is" {
  formula = Exact.read(each("y + 1", "unused = x; y + 1", "x = y; x + 1"))
  same = formula.substitute("x", Exact.read("z/0"))
  expect values(by_ones(same, "y", 0), [0, 1, 2]) == "1, 2, 3"
  expect same == formula
}

test "a named part isn't a variable" {
  formula = Whole.read("r = x + 1; r*y")
  expect evaluated(formula.substitute("r", Whole.whole(5)), [("x", 2), ("y", 3)]) == "9"
  expect evaluated(formula.substitute("y", Whole.read("x - 1")), [("x", 4)]) == "15"

  both = formula.plus(Whole.read("100 * r"))
  expect evaluated(both.substitute("r", Whole.whole(5)), [("x", 2), ("y", 3)]) == "509"
}

test "nor is a function" {
  formula = real("abs(x)").times(:variable("abs")).substitute("abs", real("x + 1"))
  expect evaluated(formula, [("x", -3)]) == "-6"
}

test "the formula and the replacement each keep their own names" {
  formula = Whole.read("a = x + 1; a*a").times(Whole.read("a = 2*x; a + a"))
  result = formula.substitute("x", Whole.read("a = x - 1; part = a + a; part + a"))
  expect values(by_ones(each(result, Whole.read("{result}")), "x", 0), [2]) == "192"
}

test "text reads back when the variable had a name that it can't define" {
  name = each("θ", "two words", "pi", "sin")
  formula = Real.variable(name).to_the(2).substitute(name, real("t + 1"))
  expect evaluated(real("{formula}"), [("t", 2)]) == "9"
}

test "a replacement is worked out once, and so is each named part" {
  formula = real("s = sin(x); s*s + x").plus(real("x*x"))
  stepper = by_ones(formula.substitute("x", real("c = cos(t); sqrt(c*c + 1)")), "t", 0)
  expect stepper.direct_parts().size == 3 and stepper.cost().direct_evaluations == 3
}

// Written out, this would have 3^60 leaves.
test "a result can be substituted into, or put in, again and again" {
  (round, is_inside) = (Whole.read("x + x - x + 1"), each(true, false))
  var formula = Whole.variable("x")
  for _ in 0..60 {
    formula = if is_inside {
      round.substitute("x", formula)
    } else {
      formula.substitute("x", round)
    }
  }

  stepper = by_ones(each(formula, Whole.read("{formula}")), "x", 0)
  expect values(stepper, [0, 5]) == "60, 65" and stepper.cost() == Cost { additions: 1 }
}

test "a growth rate is put in, and the power becomes an exponential" {
  balance = Exact.read("g = (1 + r)^n; 1000*g").substitute("r", :constant(Fraction(1, 20)))
  stepper = by_ones(balance, "n", 0)
  expect values(stepper, [0, 1, 2]) == "1000, 1050, 2205/2"
  expect stepper.direct_parts().is_empty()
}

test "a power only becomes an exponential when its base has no variables left" {
  (text, replacement, direct_parts) = each(
    ("r^n", "2", 0),
    ("r^n", "a = 1; a + a", 0),
    ("r^n", "unused = n; 2", 0),
    ("b = r + 1; c = b; c^n", "1", 0),
    ("(r^r / 2)^n", "2", 0),
    ("r^n", "n - n + 2", 1),
    ("r^n", "a = 0*n; a + 2", 1),
    ("b = 0*n; (r + b)^n", "2", 1),
  )

  stepper = by_ones(Exact.read(text).substitute("r", Exact.read(replacement)), "n", -1)
  expect values(stepper, [0, 1, 4]) == "1/2, 1, 8"
  expect stepper.direct_parts().size == direct_parts
}

test "a base may lose its variables one at a time, and inside a call" {
  halfway = real("sqrt(a + b)^n").substitute("a", Real.whole(1))
  stepper = by_ones(halfway.substitute("b", Real.whole(3)), "n", 0)
  expect is_about(stepper, [10], 1024.0) and stepper.cost() == Cost { multiplications: 1 }
}

test "an exponent doesn't become a count, even when it's printed and read" {
  cube = Exact.read("x^n").substitute("n", Exact.read(each("3", "1 + 2", "k = 3; k")))
  stepper = by_ones(each(cube, Exact.read("{cube}")), "x", -1)
  expect values(stepper, [0, 1, 2, 3]) == "-1, 0, 1, 8"
  expect stepper.direct_parts().size == 1
}

// As counts, these would be too large, be 0, have no value and round differently.
test "nor does an exponential's" {
  (text, n) = each(("1^n", 1e30), ("2^n", -1074.0), ("0.5^n", -2000.0), ("exp(n)", 100.0))
  power = real(text).substitute("n", :constant(n))
  expected = real(text).evaluate([("n", n)])
  expect power.evaluate([]) == expected and real("{power}").evaluate([]) == expected
}
