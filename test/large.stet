// Runs formulas that are too large for the other tests, and compares them with direct evaluation.

import big { Integer }
import recurrences { Arithmetic, Axis, Formula, Fraction, Stepper, Vocabulary }
import ../tests/texts { chained, chebyshev }
import ./checks { Wrong, check_time, start_of }

type Whole = Formula<Integer>
type Real = Formula<F64>

fn check(title: Str, formula: Whole, names: [Str], additions: Int) {
  axes = names.map(name => Axis { name, start: Integer.from_int(-2), step: Integer.from_int(3) })
  var stepper = Stepper(formula, axes)
  stepper.jump_to(names.map(_ => Size(1_000_000_000)))
  for axis in 0..names.size { stepper.step_along(axis) }

  point = List.filled_by(names.size, axis => (names[axis], stepper.coordinate(axis)))
  if stepper.value() != formula.evaluate(point) or stepper.cost().additions != additions {
    fail Wrong { work: title }
  }
}

// Steps a formula in floats that direct evaluation gets right to nine digits, and checks each
// point.
fn check_floats(title: Str, formula: Real, start: F64, step: F64, steps: Size) {
  var stepper = Stepper(formula, [Axis { name: "x", start, step }])
  for _ in 0..=steps {
    value = stepper.value() else fail Wrong { work: title }
    expected = formula.evaluate([("x", stepper.coordinate(0))]) else fail Wrong { work: title }
    if not ((value - expected).abs() <= 1e-6 * expected.abs()) { fail Wrong { work: title } }
    stepper.step()
  }
}

fn check_plots() {
  x = Real.variable("x")
  check_floats("a long way down to a root", x.to_the(10), -100.0, 1e-5, 20_000_000)
  check_floats("a long bell", x.to_the(2).negated().as_exponent_of(2.0), -40.0, 1e-5, 8_000_000)
  check_floats("a high degree in floats", x.to_the(300), -8.0, 1e-4, 160_000)

  var deepest = copy x
  for _ in 0..100_000 { deepest = deepest.plus(Real.whole(1)) }
  check_floats("floats of 100,000 levels", deepest, -100_000.0, 0.125, 200)
}

fn first<N: Arithmetic>(arguments: [N]) -> N? { arguments[0] }

// Reads text that's at the reader's limits, and prints it, reads it back, evaluates it and steps
// it. It's also given a replacement, and used as one.
fn check_limits<N: Arithmetic>() {
  var vocabulary = Vocabulary<N>()
  vocabulary.add_function("f", 1, first<N>)
  texts: List<(Text, Int)> = [
    ("x" + "+1".repeat(100_000), 100_001),
    ("a = x; f(a)" + "+a".repeat(99_994), 99_995),
    ("f(x)" + "/f(x)".repeat(99_997), 1),
    ("f(".repeat(10_000) + "x" + ")".repeat(10_000), 1),
    ("1+(".repeat(10_000) + "x" + "+1".repeat(90_000) + ")".repeat(10_000), 100_001),
    (chained("x", "?", 33_332), 1),
    (chained("x", "? + x", 24_999), 25_000),
    (chained("x", "f(?)", 16_666), 1),
    (chained("x", "? + ? - ?", 12_000), 1),
    (chained("x", "f(?) * ? / ?", 12_000), 1),
  ]

  one = N.from_int(1)
  for (text, value) in texts {
    formula = Formula.read(text, vocabulary)
    again = Formula.read("{formula}", vocabulary)
    var stepper = Stepper(formula, [Axis { name: "x", start: N.from_int(0), step: one }])
    stepper.step()
    if stepper.value() != N.from_int(value) or again.evaluate([("x", one)]) != N.from_int(value) {
      fail Wrong { work: start_of(text) }
    }

    shifted = formula.substitute("x", Formula<N>.read("t + 1"))
    for result in [shifted, Formula<N>.read("y + y - y").substitute("y", shifted)] {
      if Stepper(result, [Axis { name: "t", start: N.from_int(0), step: one }]).value()
            != N.from_int(value)
          or result.evaluate([("t", N.from_int(0))]) != N.from_int(value) {
        fail Wrong { work: "a substitution in {start_of(text)}" }
      }
    }
  }
}

// Reads text and takes 2,000 steps, all within a second.
fn check_quick_steps<N: Arithmetic>(text: Str, start: N, step: N) {
  check_time(text, limit: 1.0, tries: 1, work: () => {
    var stepper = Stepper(Formula<N>.read(text), [Axis { name: "x", start, step }])
    for _ in 0..2000 {
      stepper.step()
      if stepper.value() is none { fail Wrong { work: start_of(text) } }
    }
  })
}

// Reads text, or refuses it, within a second.
fn check_quick_answer(text: Str) {
  check_time(text, limit: 1.0, tries: 1, work: () => _ = Formula<Fraction>.read(text) catch _ {})
}

fn check_reading() {
  check_limits<F64>()
  check_limits<Integer>()
  check_limits<Fraction>()

  check_quick_steps<F64>(chebyshev(60), -1.0, 0.001)
  check_quick_steps(chebyshev(60), Integer.from_int(0), Integer.from_int(1))

  check_quick_answer("(".repeat(1_000_000))
  check_quick_answer("-".repeat(1_000_000) + "x")
  for text in ["1e999999999", "x^99999999999999999999", "(9^9^9)^x"] { check_quick_answer(text) }
  if "{Formula<Integer>.read("7".repeat(100_000))}" != "7".repeat(100_000) {
    fail Wrong { work: "the longest number" }
  }
}

fn absolute(n: Integer) -> Integer? { n.abs() }

fn main() {
  (x, y, z) = (Whole.variable("x"), Whole.variable("y"), Whole.variable("z"))
  check("a high degree", x.to_the(300), ["x"], 300)
  check("three axes", x.plus(y).plus(z).to_the(16), ["z", "y", "x"], 16)
  check("direct coefficients", x.plus(y.through("abs", absolute)).to_the(40), ["y", "x"], 40)

  var long_sum = copy x
  for k in 0..10_000 {
    long_sum = long_sum.plus(x.to_the(k % 8).times(Whole.whole(k)))
  }

  check("a deep tree", long_sum, ["x"], 7)

  var deepest = copy x
  for _ in 0..100_000 { deepest = deepest.plus(Whole.whole(1)) }
  check("a tree of 100,000 levels", deepest, ["x"], 1)
  check_plots()
  check_reading()
}
