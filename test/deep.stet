// Makes, steps and jumps formulas of many shapes, each about as deep as the reader allows. None may
// run out of stack.

import recurrences { Arithmetic, Axis, Formula, Fraction, Stepper, Vocabulary }
import ../tests/texts { chained, real }
import ./checks { Wrong, check_time, start_of }

const levels = 99_980

// A formula's start, and what's then written again and again. The constant k is about 1, and the
// function f returns 1.
const runs: List<(Text, Text)> = [
  ("x*f(y)", "+x"),
  ("x+f(x)+f(y)", "+x"),
  ("x+f(x)+f(y)", "-x"),
  ("x+f(x)", "+y"),
  ("x+f(x)", "+f(y)"),
  ("x+f(y)", "+y"),
  ("x*f(y)", "*k"),
  ("k^x*f(y)", "*k^x"),
  ("f(x)*f(y)", "*k^x"),
  ("f(x)*f(y)", "/k^x"),
  ("f(x)*k^x", "/f(y)"),
  ("f(x)*k^y", "*k^y"),
  ("(-1)^(x", "+1"),
]

// The same for definitions, in which a ? is the name before, and how many levels each one adds.
const definitions: List<(Text, Text, Size)> = [
  ("x*f(y)", "?", 3),
  ("x*f(y)", "-?", 4),
  ("x+f(x)+f(y)", "?+x", 4),
  ("x+f(x)+f(y)", "x-?", 4),
  ("x+f(x)+f(y)", "(?+?)*1-?", 6),
  ("f(x)*k^x*f(y)", "?*k^x", 4),
  ("f(x)*k^x*f(y)", "k^x/?", 4),
  ("f(x)*f(y)", "?^255", 4),
  ("y", "f(?)", 6),
  ("y", "?^y", 4),
  ("y", "1^?", 4),
]

fn always_one<N: Arithmetic>(_arguments: [N]) -> N? { N.from_int(1) }

// Each row of floats starts at a root or from a function of y, so its chains are restarted.
fn check<N: Arithmetic>(text: Str, vocabulary: Vocabulary<N>, is_near: fn(N, N) -> Bool) {
  formula = Formula.read(text, vocabulary)
  one = N.from_int(1)
  var stepper =
    Stepper(formula, ["y", "x"].map(name => Axis { name, start: N.from_int(0), step: one }))
  stepper.step_along(0)
  stepper.jump_to([1, 0])
  for _ in 0..3 { stepper.step() }
  expected = formula.evaluate([("y", one), ("x", N.from_int(3))])
  if not (stepper.value() is some(a) and expected is some(b) and is_near(a, b)) {
    fail Wrong { work: start_of(text) }
  }
}

fn check_all<N: Arithmetic>(k: N, is_near: fn(N, N) -> Bool) {
  var vocabulary = Vocabulary<N>()
  vocabulary.add_constant("k", k)
  vocabulary.add_function("f", 1, always_one<N>)
  for (start, more) in runs {
    text = start + more.repeat(levels) + ")".repeat(start.count("(") - start.count(")"))
    check(text, vocabulary, is_near)
    if N.is_float { check("a=0; {text}+a", vocabulary, is_near) }
  }

  for (start, next, added) in definitions {
    text = chained(start, next, levels / added)
    for use in ["*x", "*k^x"] { check(text + use, vocabulary, is_near) }
  }
}

// The running value of y - 1 just misses 0 in the tenth row, where a restart finds that it's 0.
fn check_vanishing() {
  text = "cos(x)*(y-1)" + "*1.0000001^x".repeat(levels)
  axes = ["y", "x"].map(name => Axis { name, start: 0.0, step: 0.1 })
  var stepper = Stepper(real(text), axes)
  for _ in 0..10 { stepper.step_along(0) }
  check_time(text, limit: 20.0, tries: 1, work: () => {
    for _ in 0..3 { stepper.step() }
  })

  if stepper.value() != 0.0 { fail Wrong { work: start_of(text) } }
}

fn main() {
  check_vanishing()
  check_all<F64>(1.0000001, (a, b) => a.is_near(b, 1e-6 * b.abs()))

  // Of the exact types, fractions take the most stack.
  check_all(Fraction(1), (a, b) => a == b)
}
