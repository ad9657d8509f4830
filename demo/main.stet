// Makes a table of exact sums, a multiplication table and a plot, each by running updates.

import big { Integer }
import recurrences { Arithmetic, Axis, Formula, Fraction, Stepper }

fn describe<N: Arithmetic>(formula: Formula<N>, stepper: Stepper<N>) {
  cost = stepper.cost()
  Console.print("{formula}\n{stepper.plan}")
  Console.print("each step: {cost.additions} +, {cost.multiplications} *")
  for part in stepper.direct_parts() { Console.print("evaluated directly: {part.formula}") }
}

fn shown<N: Arithmetic>(value: N?) -> Text { value.map(number => "{number}") else "-" }

// The sum of the first n squares. The division disappears, since it's exact at every step.
fn sums_of_squares() {
  n = Formula<Integer>.variable("n")
  next = n.plus(Formula<Integer>.whole(1))
  formula = n.times(next).times(n.plus(next)).over(Formula<Integer>.whole(6))

  axis = Axis { name: "n", start: Integer.from_int(0), step: Integer.from_int(1) }
  var stepper = Stepper(formula, [axis])
  describe(formula, stepper)
  for _ in 0..4 {
    stepper.step()
    Console.print("  n = {stepper.coordinate(0)}: {shown(stepper.value())}")
  }

  stepper.jump_to([1_000_000_000])
  Console.print("  n = {stepper.coordinate(0)}: {shown(stepper.value())}")
}

// A nested grid. There's one division for each row, and the row where y is 0 has no values.
fn table_of_fractions() {
  formula = Formula<Fraction>.variable("x").to_the(2).over(:variable("y"))
  var stepper = Stepper(formula, [
    Axis { name: "y", start: Fraction(-1), step: Fraction(1) },
    Axis { name: "x", start: Fraction(0), step: Fraction(1, 2) },
  ])

  describe(formula, stepper)
  for _ in 0..4 {
    var line = ""
    for _ in 0..5 {
      line.add(shown(stepper.value()).pad_start(6))
      stepper.step()
    }

    Console.print(line)
    stepper.step_along(0)
  }
}

fn cosine(angle: F64) -> F64? { angle.cos() }

// A wave that dies away. Only its cosine is evaluated directly.
fn plot_of_a_wave() {
  t = Formula<F64>.variable("t")
  formula = t.as_exponent_of(0.75).times(Formula<F64>.whole(2).times(t).through("cos", cosine))
  var stepper = Stepper(formula, [Axis { name: "t", start: 0.0, step: 0.25 }])
  describe(formula, stepper)
  for _ in 0..20 {
    if stepper.value() is some(height) {
      Console.print(" ".repeat((24.0 + 24.0 * height).to_int_clamped(0, 48)) + "*")
    }

    stepper.step()
  }
}

fn main() {
  sums_of_squares()
  Console.print("")
  table_of_fractions()
  Console.print("")
  plot_of_a_wave()
}
