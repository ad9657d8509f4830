// Runs formulas that are too large for the other tests, and compares them with direct evaluation.

import big { Integer }
import recurrences { Arithmetic, Axis, Formula, Fraction, Stepper, Vocabulary }

type Whole = Formula<Integer>
type Real = Formula<F64>

data Mismatch { formula: Text }

fn check(title: Str, formula: Whole, names: [Str], additions: Int) {
  axes = names.map(name => Axis { name, start: Integer.from_int(-2), step: Integer.from_int(3) })
  var stepper = Stepper(formula, axes)
  stepper.jump_to(names.map(_ => Size(1_000_000_000)))
  for axis in 0..names.size { stepper.step_along(axis) }

  point = List.filled_by(names.size, axis => (names[axis], stepper.coordinate(axis)))
  if stepper.value() != formula.evaluate(point) or stepper.cost().additions != additions {
    fail Mismatch { formula: title }
  }
}

// Steps a formula in floats that direct evaluation gets right to nine digits, and checks each
// point.
fn check_floats(title: Str, formula: Real, start: F64, step: F64, steps: Size) {
  var stepper = Stepper(formula, [Axis { name: "x", start, step }])
  for _ in 0..=steps {
    value = stepper.value() else fail Mismatch { formula: title }
    expected = formula.evaluate([("x", stepper.coordinate(0))])
      else fail Mismatch { formula: title }
    if not ((value - expected).abs() <= 1e-6 * expected.abs()) { fail Mismatch { formula: title } }
    stepper.step()
  }
}

fn check_plots() {
  x = Real.variable("x")
  check_floats("a long way down to a root", x.to_the(10), -100.0, 1e-5, 20_000_000)
  check_floats("a long bell", x.to_the(2).negated().as_exponent_of(2.0), -40.0, 1e-5, 8_000_000)
  check_floats("a high degree in floats", x.to_the(300), -8.0, 1e-4, 160_000)

  var deepest = copy x
  for _ in 0..100_000 { deepest = deepest.plus(Real.whole(1)) }
  check_floats("floats of 100,000 levels", deepest, -100_000.0, 0.125, 200)
}

fn first<N: Arithmetic>(arguments: [N]) -> N? { arguments[0] }

// Returns definitions from a0, which is x, to the last one, which is the formula. In `next`, a ?
// stands for the name before.
fn definitions(last: Size, next: Str) -> Text {
  var text = "a0 = x; "
  for k in 1..=last { text.add("a{k} = {next.replace("?", "a{k - 1}")}; ") }
  text + "a{last}"
}

// Reads text that's at the reader's limits, and prints it, reads it back, evaluates it and steps
// it. It's also given a replacement, and used as one.
fn check_limits<N: Arithmetic>() {
  var vocabulary = Vocabulary<N>()
  vocabulary.add_function("f", 1, first<N>)
  texts: List<(Text, Int)> = [
    ("x" + "+1".repeat(100_000), 100_001),
    ("a = x; f(a)" + "+a".repeat(99_994), 99_995),
    ("f(x)" + "/f(x)".repeat(99_997), 1),
    ("f(".repeat(10_000) + "x" + ")".repeat(10_000), 1),
    ("1+(".repeat(10_000) + "x" + "+1".repeat(90_000) + ")".repeat(10_000), 100_001),
    (definitions(33_332, "?"), 1),
    (definitions(24_999, "? + x"), 25_000),
    (definitions(16_666, "f(?)"), 1),
    (definitions(12_000, "? + ? - ?"), 1),
    (definitions(12_000, "f(?) * ? / ?"), 1),
  ]

  one = N.from_int(1)
  for (text, value) in texts {
    formula = Formula.read(text, vocabulary)
    again = Formula.read("{formula}", vocabulary)
    var stepper = Stepper(formula, [Axis { name: "x", start: N.from_int(0), step: one }])
    stepper.step()
    if stepper.value() != N.from_int(value) or again.evaluate([("x", one)]) != N.from_int(value) {
      fail Mismatch { formula: text.first_bytes(40) }
    }

    shifted = formula.substitute("x", Formula<N>.read("t + 1"))
    for result in [shifted, Formula<N>.read("y + y - y").substitute("y", shifted)] {
      if Stepper(result, [Axis { name: "t", start: N.from_int(0), step: one }]).value()
            != N.from_int(value)
          or result.evaluate([("t", N.from_int(0))]) != N.from_int(value) {
        fail Mismatch { formula: "a substitution in {text.first_bytes(40)}" }
      }
    }
  }
}

data TooSlow { text: Text }

// Reads text within a second. If it's a formula and there's an axis, that includes 2,000 steps.
fn check_time<N: Arithmetic>(text: Str, axis: Axis<N>? = none) {
  started = Clock.monotonic()
  if axis is some(x) {
    var stepper = Stepper(Formula<N>.read(text), [x])
    for _ in 0..2000 {
      stepper.step()
      if stepper.value() is none { fail Mismatch { formula: text } }
    }
  } else {
    _ = Formula<N>.read(text) catch _ {}
  }

  if Clock.monotonic() - started > 1s { fail TooSlow { text: text.first_bytes(40) } }
}

fn check_reading() {
  check_limits<F64>()
  check_limits<Integer>()
  check_limits<Fraction>()

  var chebyshev = "t0 = 1; t1 = x; "
  for k in 2..=60 { chebyshev.add("t{k} = 2*x*t{k - 1} - t{k - 2}; ") }
  chebyshev.add("t60")
  check_time<F64>(chebyshev, Axis { name: "x", start: -1.0, step: 0.001 })
  check_time<Integer>(chebyshev, Axis {
    name: "x",
    start: Integer.from_int(0),
    step: Integer.from_int(1),
  })

  check_time<Fraction>("(".repeat(1_000_000))
  check_time<Fraction>("-".repeat(1_000_000) + "x")
  for text in ["1e999999999", "x^99999999999999999999", "(9^9^9)^x"] { check_time<Fraction>(text) }
  if "{Formula<Integer>.read("7".repeat(100_000))}" != "7".repeat(100_000) {
    fail Mismatch { formula: "the longest number" }
  }
}

fn absolute(n: Integer) -> Integer? { n.abs() }

fn main() {
  (x, y, z) = (Whole.variable("x"), Whole.variable("y"), Whole.variable("z"))
  check("a high degree", x.to_the(300), ["x"], 300)
  check("three axes", x.plus(y).plus(z).to_the(16), ["z", "y", "x"], 16)
  check("direct coefficients", x.plus(y.through("abs", absolute)).to_the(40), ["y", "x"], 40)

  var long_sum = copy x
  for k in 0..10_000 {
    long_sum = long_sum.plus(x.to_the(k % 8).times(Whole.whole(k)))
  }

  check("a deep tree", long_sum, ["x"], 7)

  var deepest = copy x
  for _ in 0..100_000 { deepest = deepest.plus(Whole.whole(1)) }
  check("a tree of 100,000 levels", deepest, ["x"], 1)
  check_plots()
  check_reading()
}
