// The ready-made sine, cosine and tangent, whose angles have to be right to a millionth of a
// radian.

import recurrences { Axis, Cost, Stepper }
import ./texts { real }

// test/built/tables.stet steps all the way to these points, which takes too long here.
fn value_after_a_jump(text: Str, axis: Axis<F64>, position: Size, last_steps: Size) -> F64 {
  var stepper = Stepper(real(text), [axis])
  stepper.jump_to([position - last_steps])
  for _ in 0..last_steps { stepper.step() }
  stepper.value() else panic("these formulas have a value everywhere")
}

test "a sine of a Unix time doesn't drift" {
  clock = Axis { name: "t", start: 1_700_000_000.0, step: 0.001 }
  (position, expected) = each((1_000_000, 0.5296312), (11_000_000, -0.2450605))
  expect (value_after_a_jump("sin(t)", clock, position, each(0, 20_000)) - expected).abs() <= 2e-6
  expect Stepper(real("sin(t)"), [clock]).cost() == Cost { additions: 1, direct_evaluations: 1 }
}

test "nor does a tone, after 49 minutes" {
  samples = Axis { name: "t", start: 0.0, step: 1.0 / 44100.0 }
  (text, expected, error) = each(
    ("sin(2*pi*440*t)", 0.8242270, 2e-6),
    ("cos(2*pi*440*t)", 0.5662595, 2e-6),
    ("sin(2*pi*440*t + sin(t))", 0.9673313, 4e-6),
  )

  expect (value_after_a_jump(text, samples, 130_000_000, each(0, 50_000)) - expected).abs() <= error
}

test "nor does a chirp, whether or not it starts too small for a float" {
  formula = real(each("sin(exp(t))", "sin(1000 * exp(t))", "cos(t - exp(t))"))
  start = each(0.0, -800.0)
  var stepper = Stepper(formula, [Axis { name: "t", start, step: 0.001 }])
  stepper.jump_to([Size(1000 * (start.abs().to_int() else panic("it's whole")))])
  for _ in 0..22_000 {
    expected = formula.evaluate([("t", stepper.coordinate(0))]) else panic("it has a value")
    expect stepper.value() is some(value) and (value - expected).abs() <= 2e-6
    stepper.step()
  }
}
