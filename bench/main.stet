// Times steppers against direct evaluation of the same formulas.

import big { Integer }
import recurrences { Arithmetic, Axis, Formula, Stepper }

const steps = 1_000_000

// Returns 1 + 2x + 3x^2 and so on, in Horner's form, which is the cheapest to evaluate directly.
fn polynomial<N: Arithmetic>(degree: Size) -> Formula<N> {
  var formula = Formula<N>.whole(degree + 1)
  for k in reverse 0..degree {
    formula = formula.times(:variable("x")).plus(Formula<N>.whole(k + 1))
  }

  formula
}

fn compare<N: Arithmetic>(title: Str, formula: Formula<N>, axis: Axis<N>) {
  started = Clock.monotonic()
  var stepper = Stepper(formula, [axis]), stepped = N.from_int(0)
  for _ in 0..steps {
    stepped = stepper.value() else panic("these formulas have a value everywhere")
    stepper.step()
  }

  halfway = Clock.monotonic()
  var direct = N.from_int(0)
  for at in 0..steps {
    direct =
      formula.evaluate([("x", axis.at(at))]) else panic("these formulas have a value everywhere")
  }

  (stepping, evaluating) = (halfway - started, Clock.monotonic() - halfway)
  Console.print("{title}, {steps.with_commas()} points")
  Console.print("  stepped in {stepping.ms()} ms, to {stepped}")
  Console.print("  evaluated in {evaluating.ms()} ms, to {direct}")
}

fn sine(angle: F64) -> F64? { angle.sin() }

fn main() {
  x = Formula<F64>.variable("x")
  floats = Axis { name: "x", start: 0.0, step: 1e-6 }
  bell = x.to_the(2).negated().as_exponent_of(F64(1).exp())
  compare("degree 3", polynomial<F64>(3), floats)
  compare("degree 10", polynomial<F64>(10), floats)
  compare("bell curve", bell, floats)
  compare("bell curve times a sine", bell.times(x.through("sin", sine)), floats)

  integers = Axis { name: "x", start: Integer.from_int(0), step: Integer.from_int(1) }
  compare("degree 10 in big integers", polynomial<Integer>(10), integers)
}
