// Sweeps long tables from their start, and checks their last values, which a jump has to give too.

import recurrences { Arithmetic, Axis, Formula, Stepper, float_vocabulary }

type Real = Formula<F64>

data Wrong { text: Text, value: Text }

fn real(text: Str) -> Real { Formula.read(text, float_vocabulary()) }

// Asks for the value at every point of each row up to this position, and returns the last one.
fn sweep<N: Arithmetic>(formula: Formula<N>, axes: [Axis<N>], last: [Size]) -> N? {
  var stepper = Stepper(formula, axes), value = stepper.value()
  for row in 0..=(if last.size == 2 { last[0] } else { 0 }) {
    if row > 0 { stepper.step_along(0) }
    for _ in 0..=last[last.size - 1] {
      value = stepper.value()
      stepper.step()
    }
  }

  value
}

fn jump<N: Arithmetic>(formula: Formula<N>, axes: [Axis<N>], position: [Size]) -> N? {
  var stepper = Stepper(formula, axes)
  stepper.jump_to(position)
  stepper.value()
}

fn check_value(text: Str, axes: [Axis<F64>], position: [Size], expected: F64, error: F64) {
  for found in [sweep(real(text), axes, position), jump(real(text), axes, position)] {
    value = found else fail Wrong { text: text.first_bytes(40), value: "none" }
    if not ((value - expected).abs() <= error) {
      fail Wrong { text: text.first_bytes(40), value: "{value}" }
    }
  }
}

fn check_sines() {
  clock = [Axis { name: "t", start: 1_700_000_000.0, step: 0.001 }]
  check_value("sin(t)", clock, [1_000_000], 0.5296312, 2e-6)
  check_value("sin(t)", clock, [11_000_000], -0.2450605, 2e-6)

  samples = [Axis { name: "t", start: 0.0, step: 1.0 / 44100.0 }]
  check_value("sin(2*pi*440*t)", samples, [130_000_000], 0.8242270, 2e-6)
  check_value("cos(2*pi*440*t)", samples, [130_000_000], 0.5662595, 2e-6)
  check_value("sin(2*pi*440*t + sin(t))", samples, [130_000_000], 0.9673313, 4e-6)
}

fn main() { check_sines() }
