// What text means, and where it's refused.

import big { Integer }
import recurrences {
  Arithmetic, Axis, BadText, Cost, Formula, Fraction, Stepper, Vocabulary, float_vocabulary,
}
import ./common { by_ones }
import ./positions { is_about, values }
import ./texts { chebyshev, real }

type Exact = Formula<Fraction>
type Whole = Formula<Integer>

fn along_x<N: Arithmetic>(formula: Formula<N>, start: N, step: N) -> Stepper<N> {
  Stepper(formula, [Axis { name: "x", start, step }])
}

test "operators bind as they do at school" {
  (text, value) = each(
    ("-2^2", "-4"),
    ("2^3^2", "512"),
    ("2^-1", "1/2"),
    ("8/2/2 - 1 - 3", "-2"),
    (".1 + 0.2", "3/10"),
    ("2^-2^2 * 3", "3/16"),
    ("1 - --2 * -3", "7"),
    (" ( 1\r\n+\t2 ) ^ 2\n", "9"),
  )

  expect values(by_ones(Exact.read(text), "x", 0), [0, 1]) == "{value}, {value}"
}

test "a polynomial that's read is one chain" {
  stepper = along_x(Exact.read("x^3/6 - 0.1*x + 1e-3"), Fraction(0), Fraction(1, 10))
  expect values(stepper, [0, 1, 10]) == "1/1000, -53/6000, 203/3000"
  expect stepper.cost() == Cost { additions: 3 }
}

test "a power is a count, an exponential or a direct part, whichever fits first" {
  (text, expected, direct_parts) = each(
    ("x^-2", "1, none, 1, 1/4", 1),
    ("x^(2.0 * -(1 - 2) + 1e0)", "-1, 0, 1, 8", 0),
    ("n = 4; x^(n - 1)", "-1, 0, 1, 8", 0),
    ("n = 4/2; x^n", "1, 0, 1, 4", 1),
    ("b = 1 + 1; b^x", "1/2, 1, 2, 4", 0),
    ("b = x; b^x", "-1, 1, 1, 4", 1),
    ("(1 + 1/2)^x", "2/3, 1, 3/2, 9/4", 0),
    ("(-2)^(x^2)", "-2, 1, -2, 16", 0),
    ("(1/0)^x", "none, none, none, none", 2),
    ("x^x", "-1, 1, 1, 4", 1),
    ("x^(4/2)", "1, 0, 1, 4", 1),
    ("x^2^2", "1, 0, 1, 16", 1),
    ("(x - x + 2)^x", "1/2, 1, 2, 4", 1),
  )

  stepper = by_ones(Exact.read(text), "x", -1)
  expect values(stepper, [0, 1, 2, 3]) == expected
  expect stepper.direct_parts().size == direct_parts
}

// Whole numbers modulo 12, with no division or powers of their own.
data Hour { value: Int }

Hour is Shown {
  fn text(self) -> Text { "{@value}" }
}

Hour is Arithmetic {
  fn from_int(n: Int) -> Hour { Hour { value: n.floor_mod(12) } }
  fn plus(self, other: Hour) -> Hour { Hour.from_int(@value + other.value) }
  fn times(self, other: Hour) -> Hour { Hour.from_int(@value * other.value) }
}

test "a count is what's written, whatever that number is in the user's type" {
  expect values(by_ones(Formula<Hour>.read("x^13"), "x", 0), [2]) == "8"
  expect values(by_ones(Formula<Hour>.read("x + 1e30"), "x", 0), [2]) == "6"
}

test "the printer's ways of writing fractions, signs and exponents are read" {
  expect values(by_ones(Exact.read("x / (1/2) - -3/4 * (-1/2)^(-1 * x)"), "x", 0), [2]) == "7"
  expect is_about(by_ones(Formula<F64>.read("1e+305 * x + 1e-7 / (-0.1)"), "x", 0), [0], -1e-6)
}

test "floats have a ready-made vocabulary" {
  bell = along_x(real("exp(-x^2)"), 0.0, 0.5)
  expect is_about(bell, [2], 0.36787944) and bell.cost() == Cost { multiplications: 2 }
  expect real("exp(-x^2) * exp(2)") == real("e^-x^2 * e^2")

  (text, expected) = each(
    ("sqrt(x)", 1.22474487),
    ("ln(x * e)", 1.40546511),
    ("sin(x)", 0.99749499),
    ("cos(x)", 0.07073720),
    ("tan(x)", 14.10141995),
    ("abs(x - pi)", 1.64159265),
  )

  expect is_about(along_x(real(text), 0.0, 0.5), [3], expected)
}

test "its functions have no value outside their domains" {
  text = each("ln(x)", "ln(x - 1)", "sqrt(x - 1)", "sin(1e308 * 10)", "tan(1e308 * 10)")
  expect values(along_x(real(text), 0.0, 0.5), [0]) == "none"
  expect values(along_x(real("sqrt(x)"), 0.0, 0.5), [0]) == "0"
}

fn gap(pair: [F64]) -> F64? { pair[0] - pair[1] }
fn seven(_none: [F64]) -> F64? { 7.0 }

test "a caller adds constants and functions, and may replace those that are there" {
  var vocabulary = float_vocabulary()
  vocabulary.add_constant("e", 3.0)
  vocabulary.add_function("gap_2", 2, gap)
  vocabulary.add_function("seven", 0, seven)
  stepper = by_ones(Formula.read("gap_2(x^e, seven ()) + exp(0 * x)", vocabulary), "x", 0)
  expect values(stepper, [3]) == "21"
  expect stepper.direct_parts().size == 2
  expect Formula.read("gap_2(x)", vocabulary) fails BadText {
    at: 0,
    reason: "gap_2 takes 2 arguments",
  }

  expect Formula.read("gap_2(x,)", vocabulary) fails BadText { at: 8, .. }
  expect Formula.read("seven(x)", vocabulary) fails BadText { at: 0, .. }
}

fn place_of_fault(text: Str) -> Size? {
  _ = real(text) catch fault { return fault.at }
  none
}

test "bad text is refused at its first fault" {
  (text, at) = each(
    ("", 0),
    ("  ", 2),
    ("2x", 1),
    ("x +", 3),
    ("(x + 1", 6),
    ("1e999", 0),
    ("x + foo(x)", 4),
    ("1 + sin(x, y)", 4),
    ("1 + sin()", 4),
    ("1 + sin", 4),
    ("1 + pi(x)", 4),
    ("sin(1e999, y +", 0),
    ("sin(x,", 0),
    ("sin(x y)", 6),
    ("sin(,x)", 4),
    ("pi = 3; pi", 0),
    ("sin = 3; 1", 0),
    ("a = 1; a = 2; a", 7),
    ("b = a; a = 1; b", 7),
    ("a = a + 1; a", 0),
    ("a = 1e999 + a +", 0),
    ("a = 1; a(2)", 7),
    ("a = 1", 5),
    ("a = 1;", 6),
    ("a = b = 1; a", 6),
    ("x; x", 1),
    ("x + 1)", 5),
    ("+x", 0),
    ("x ** 2", 3),
    ("x * é", 4),
    ("1 + 1e999 +", 4),
    ("x^-99999999999999999999", 2),
  )

  expect place_of_fault(text) == at
}

test "a number has to fit its type" {
  expect Whole.read("x + 0.5") fails BadText { at: 4, .. }
  expect values(by_ones(Whole.read("x + 2.5e1"), "x", 0), [1]) == "26"
}

test "extreme text gives a formula or a refusal" {
  expect Exact.read("(".repeat(1_000_000)) fails BadText { at: 10_001, .. }
  expect Exact.read("-".repeat(1_000_000) + "x") fails BadText { at: 10_001, .. }
  expect Exact.read("x+".repeat(1_000_000) + "x") fails BadText { at: 200_003, .. }
  expect Exact.read("1e999999999") fails BadText { at: 0, .. }
  expect Exact.read("1e99999+".repeat(1000) + "x") fails BadText { at: 800, .. }
  expect Exact.read("x^99999999999999999999") fails BadText { at: 2, .. }
  expect "{Exact.read("(9^9^9)^x")}" == "(9^(9^9))^x"
}

test "a loan's balance has a named part, and no direct ones" {
  balance = Exact.read("g = (1 + 0.06/12)^n; 1000*g - 100*(g - 1)/0.005")
  stepper = Stepper(balance, [Axis { name: "n", start: Fraction(0), step: Fraction(1) }])
  expect values(stepper, [0, 1, 2]) == "1000, 905, 32381/40"
  expect stepper.direct_parts().is_empty()
}

test "a name for a count keeps a polynomial one chain" {
  expect by_ones(Exact.read("n = 4; x^(n - 1)"), "x", -1).cost() == Cost { additions: 3 }
}

test "a definition that's never used has no effect" {
  formula = Exact.read("unused = 1/0 + z; x")
  expect values(by_ones(formula, "x", -1), [0, 1, 2, 3]) == "-1, 0, 1, 2"
  expect "{formula}" == "x" and by_ones(formula, "x", -1).direct_parts().is_empty()
}

fn plus_square(numbers: [Integer]) -> Integer? { numbers[0].mul(numbers[0]).add(numbers[0]) }

test "a named call is one direct part" {
  wave = along_x(real("s = sin(pi * x / 3); s*s + s"), 0.0, 0.5)
  expect is_about(wave, [1], 0.75)
  expect wave.direct_parts().map(part => "{part.formula}") == ["sin(3.141592653589793 * x / 3)"]

  var vocabulary = Vocabulary<Integer>()
  vocabulary.add_function("f", 1, plus_square)
  stepper = by_ones(Whole.read("s = f(x); s*s + s", vocabulary), "x", 0)
  expect values(stepper, [2]) == "42"

  // A stored function can't count its calls, but cost.tests finds that a step does just its plan.
  expect stepper.cost() == Cost { additions: 2, multiplications: 1, direct_evaluations: 1 }
}

test "Chebyshev's polynomial of degree 60 is read from its recurrence" {
  formula = Whole.read(chebyshev(60))
  expect "{formula}".size < 10_000
  stepper = by_ones(each(formula, Whole.read("{formula}")), "x", 0)
  expect values(stepper, [0, 1, 2]) == "1, 1, 10371053063543435155375719067260001"
  expect stepper.cost() == Cost { additions: 60 } and stepper == copy stepper

  plot = along_x(real(chebyshev(60)), -1.0, 0.001)
  expect [0, 500, 1000, 1500, 2000].all(position => is_about(plot, [position], 1.0))
}

test "formulas that were read combine, and each keeps its own names" {
  product = Whole.read("a = x + 1; a*a").times(Whole.read("a = 2*x; a + a"))
  expect values(by_ones(each(product, Whole.read("{product}")), "x", 0), [3]) == "192"
}
