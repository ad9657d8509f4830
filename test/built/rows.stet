// Checks that sweeping rows of floats takes at most three times as long as their ordinary steps and
// evaluating every point would together. The formulas are random, and most need extra work.

import random { Rng }
import recurrences { Axis, Formula, Stepper }
import ../../tests/texts { real }
import ../checks { TooSlow, seconds_for, start_of }

const columns = 1000

// In a term, a # is its number, from 1.
fn series(term: Str, count: Size) -> Text {
  List.filled_by(count, k => term.replace("#", "{k + 1}")).join("+")
}

// Returns a part in the variable v, which is dear to restart or to bound, or often needs to be.
fn any_part(edit rng: Rng) -> Text {
  size = Size(1 + rng.below(1 << rng.below(11)))
  match rng.below(10) {
    0 => "v^{size}"
    1 => "(v-0.5)^{size}"
    2 => series("(1+v)^#", 1 + size / 4)
    3 => series("v^#/#", 1 + size / 4)
    4 => "exp(-v^{1 + size % 12})"
    5 => "sin({size}e{rng.below(8)}*v)"
    6 => "(cos(v)*exp(-v^2))^{size * size}"
    7 => "sin(v)+{series("#*v", size)}"
    8 => series("sin(#e5*v)", 1 + size / 4)
    else => series("cos(a+#*v)", 1 + size / 2)
  }
}

fn any_text(edit rng: Rng) -> Text {
  (across, down) = (any_part(edit rng).replace("v", "x"), any_part(edit rng).replace("v", "y"))
  body = match rng.below(6) {
    0 => across
    1 => "y*({across})"
    2 => "sin(y)*({across})"
    3 => "({down})*sin(x)"
    4 => "({down})*x"
    else => "abs({across})+abs({down})"
  }

  if body.contains("a+") { "a={series("#*x/9e3", 300)};{body}" } else { body }
}

fn any_axis(edit rng: Rng, name: Str) -> Axis<F64> {
  start = [0.0, 0.0, -1.0, 0.5, 1.0, 3000.0][rng.below(6)]
  Axis { name, start, step: [1e-5, 0.001, 0.002, 0.1][rng.below(4)] }
}

// Uses a total, so that the work of finding it can't be left out.
fn use(total: F64) {
  if total == F64.max_value() { Log.line("what a coincidence") }
}

fn sweep(take made: Stepper<F64>, rows: Size) -> F64 {
  var stepper = made, total = 0.0
  for _ in 0..rows {
    for _ in 0..columns {
      total += stepper.value() else 0.0
      stepper.step()
    }

    stepper.step_along(0)
  }

  total
}

// Evaluates every point, and does the additions and multiplications of an ordinary step there.
fn do_both(formula: Formula<F64>, axes: [Axis<F64>], operations: Size, rows: Size) -> F64 {
  var links = List.filled(operations + 1, 0.0), total = 0.0
  for row in 0..rows {
    for column in 0..columns {
      total += formula.evaluate([("y", axes[0].at(row)), ("x", axes[1].at(column))]) else 0.0
      for at in 0..operations { links[at] += links[at + 1] }
    }
  }

  total + links[0]
}

fn check(text: Str, axes: [Axis<F64>], rows: Size) {
  formula = real(text)
  stepper = Stepper(formula, axes)
  operations = stepper.cost().additions + stepper.cost().multiplications

  // A slow try is repeated, since the machine may be busy. Its limit is timed again too.
  for tries in 1..=8 {
    limit = 3.0 * seconds_for(1, () => use(do_both(formula, axes, operations, rows)))
    seconds = seconds_for(1, () => use(sweep(copy stepper, rows)))
    if seconds <= limit { return }
    if tries == 8 {
      fail TooSlow { work: "{rows} rows of {start_of(text)} on {axes}", seconds, limit }
    }
  }
}

fn main() {
  var rng = random.new(1)
  for _ in 0..300 {
    text = any_text(edit rng)
    axes = ["y", "x"].map(name => any_axis(edit rng, name))
    check(text, axes, [1, 4, 16][rng.below(3)])
  }
}
