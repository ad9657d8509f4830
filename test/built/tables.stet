// Sweeps long tables from their start, and checks their times and their last values, which a jump
// has to give too.

import big { Integer }
import recurrences { Arithmetic, Axis, Formula, Fraction, Stepper }
import ../../tests/texts { real }
import ../checks { Wrong, check_time, seconds_for, start_of }

// Asks for the value at every point of each row up to this position, and returns the last one.
fn sweep<N: Arithmetic>(formula: Formula<N>, axes: [Axis<N>], last: [Size]) -> N? {
  var stepper = Stepper(formula, axes), value = stepper.value()
  for row in 0..=(if last.size == 2 { last[0] } else { 0 }) {
    if row > 0 { stepper.step_along(0) }
    for _ in 0..=last[last.size - 1] {
      value = stepper.value()
      stepper.step()
    }
  }

  value
}

fn jump<N: Arithmetic>(formula: Formula<N>, axes: [Axis<N>], position: [Size]) -> N? {
  var stepper = Stepper(formula, axes)
  stepper.jump_to(position)
  stepper.value()
}

fn check_value(text: Str, axes: [Axis<F64>], position: [Size], expected: F64, error: F64) {
  for found in [sweep(real(text), axes, position), jump(real(text), axes, position)] {
    value = found else fail Wrong { work: "{start_of(text)} has no value" }
    if not ((value - expected).abs() <= error) {
      fail Wrong { work: "{start_of(text)} is {value}" }
    }
  }
}

fn check_sines() {
  clock = [Axis { name: "t", start: 1_700_000_000.0, step: 0.001 }]
  check_value("sin(t)", clock, [1_000_000], 0.5296312, 2e-6)
  check_value("sin(t)", clock, [11_000_000], -0.2450605, 2e-6)

  samples = [Axis { name: "t", start: 0.0, step: 1.0 / 44100.0 }]
  check_value("sin(2*pi*440*t)", samples, [130_000_000], 0.8242270, 2e-6)
  check_value("cos(2*pi*440*t)", samples, [130_000_000], 0.5662595, 2e-6)
  check_value("sin(2*pi*440*t + sin(t))", samples, [130_000_000], 0.9673313, 4e-6)
}

fn check_interest() {
  days = [Axis { name: "n", start: Fraction(0), step: Fraction(1) }]
  (top, bottom) = (Integer.from_int(146_021).pow(14_600), Integer.from_int(146_000).pow(14_600))
  balance = "1000*(1+0.0525/365)^n"
  for (less, fee, limit) in [("", 0, 5.0), (" - 100", 100, 10.0)] {
    text = "{balance}{less}"
    formula = Formula<Fraction>.read(text)
    expected = Fraction.of(top.mul_int(1000).sub(bottom.mul_int(fee)), bottom)
    check_time(text, limit, tries: 3, work: () => {
      if sweep(formula, days, [14_600]) != expected { fail Wrong { work: "{text} by steps" } }
    })

    if jump(formula, days, [14_600]) != expected { fail Wrong { work: "{text} by a jump" } }
    if sweep(formula, days, [1]) != Fraction(146_021 - 146 * fee, 146) {
      fail Wrong { work: "{text} after a day" }
    }
  }

  last = jump(Formula<Fraction>.read(balance), days, [14_600]) else panic("it has a value")
  amount = last.numerator.divide_to_float(last.denominator) else panic("it's in range")
  found = "{amount.to_fixed(4)} {last.numerator.decimal().size} {last.denominator.decimal().size}"
  if found != "8164.9368 75401 75397" { fail Wrong { work: "{balance} is {found}" } }
}

fn grid(y_start: F64, y_step: F64, x_start: F64, x_step: F64) -> List<Axis<F64>> {
  [
    Axis { name: "y", start: y_start, step: y_step },
    Axis { name: "x", start: x_start, step: x_step },
  ]
}

fn check_long_formulas() {
  axes = grid(1.0, 1.0, 0.0, 0.1)
  check_value("a=x;a+sin(x)+sin(y)" + "+x".repeat(70_000), axes, [0, 2], 14001.24, 0.014)
  check_value(
    "a=x;a*cos(x)*sin(y)" + "*1.0000001^x".repeat(99_000),
    axes,
    [0, 2],
    0.1652664,
    1.6e-7,
  )
}

fn check_peak() {
  (text, axes) = ("(cos(x)*exp(-x^2-y^2))^100000", grid(-0.015, 0.00003, -0.015, 0.00003))
  check_time(text, limit: 1.0, tries: 3, work: () => _ = sweep(real(text), axes, [999, 999]))
  check_value(text, axes, [500, 500], 1.0, 0.0001)
  check_value(text, axes, [500, 600], 0.25924, 0.0001)
}

fn check_payments() {
  text = "y*({List.filled_by(360, k => "(1+x)^{k + 1}").join(" + ")})"
  (formula, axes) = (real(text), grid(100.0, 1.0, 0.0, 0.00001))
  evaluating = seconds_for(1, () => {
    for at in 0..100_000 {
      _ = formula.evaluate([("y", axes[0].at(at / 1000)), ("x", axes[1].at(at % 1000))])
    }
  })

  limit = 3.0 * evaluating
  check_time(text, limit, tries: 3, work: () => _ = sweep(formula, axes, [99, 999]))
  check_value(text, axes, [0, 0], 36_000.0, 0.036)
  check_value(text, axes, [99, 999], 700_575.63, 0.7)
}

fn check_high_degree() {
  (text, axes) = ("y*x^1000", grid(1.0, 1.0, 0.0, 0.001))
  check_time(text, limit: 3.0, tries: 3, work: () => _ = sweep(real(text), axes, [999, 999]))
  check_value(text, axes, [999, 999], 367.69542, 0.00036)
}

fn main() {
  check_payments()
  check_high_degree()
  check_peak()
  check_long_formulas()
  check_interest()
  check_sines()
}
