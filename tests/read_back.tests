// A formula's printed text reads back with the same values.

import big { Integer }
import random
import recurrences { Arithmetic, Axis, Formula, Fraction, float_vocabulary }
import ./common { shown }
import ./model { functions_of, random_axes, random_formula, value_at, written_out }
import ./reals { Real }
import ./truth { any_axes, any_part }

fn expect_same_values<N: Arithmetic>(edit rng: random.Rng, formula: Formula<N>, axes: [Axis<N>]) {
  again = Formula.read("{formula}", functions_of(formula))
  for _ in 0..6 {
    position = axes.map(_ => Size(rng.below(5)))
    expect (formula, shown(value_at(again, axes, position)))
      == (formula, shown(value_at(formula, axes, position)))
  }
}

fn expect_exact_read_back<N: Arithmetic>(seed: u64) {
  var rng = random.new(seed)
  axes = random_axes<N>(edit rng)
  formula = random_formula(edit rng, axes, 3)
  expect_same_values(edit rng, formula, axes)
}

test "in integers and fractions" (seed: u64) {
  expect_exact_read_back<Integer>(seed)
  expect_exact_read_back<Fraction>(seed)
}

// Whether any part is an exponential of no variables, or could be read as one.
fn has_power_of_constants(formula: Real) -> Bool {
  match formula {
    :constant(_) | :variable(_) => false
    :sum(a, b) | :difference(a, b) | :product(a, b) | :quotient(a, b) | :raised(a, b, _) =>
      has_power_of_constants(a) or has_power_of_constants(b)
    :power(a, _) => has_power_of_constants(a)
    :exponential(_, a) =>
      not "{a}".bytes.any(byte => byte is 'x'..='z') or has_power_of_constants(a)
    :call(_, arguments) => arguments.value.any(argument => has_power_of_constants(argument))
    :named(_) | :with_names(_, _) => has_power_of_constants(written_out(formula))
  }
}

test "in floats, to the last digit" (seed: u64) {
  var rng = random.new(seed)
  axes = any_axes(edit rng)
  formula = random_formula(edit rng, axes, 3).plus(any_part(edit rng, axes))
  if not has_power_of_constants(formula) { expect_same_values(edit rng, formula, axes) }
}

test "a constant's power in floats only rounds differently" (count: i8, tenths: u8) {
  formula = Real.whole(count).as_exponent_of(0.1 * F64(tenths) - 12.85)
  (expected, found) = (formula.evaluate([]), Real.read("{formula}").evaluate([]))
  expect expected is some(a) and found is some(b) and (a - b).abs() <= 1e-13 * a.abs()
}

test "an exponent that wasn't a count doesn't become one" {
  var supplied = float_vocabulary()
  supplied.add_constant("k", 7.0)
  supplied.add_constant("huge", -1e30)
  (text, printed) = each(
    ("x^k", "x^(7 / 1)"),
    ("n = k - 1; x^(2 * n)", "n = 7 - 1; x^(2 * n / 1)"),
    ("x^7.0000000000000000001", "x^(7 / 1)"),
    ("exp(huge)", "2.718281828459045^(-1e+30 / 1)"),
    ("x^0.5 * x^k^2", "x^0.5 * x^(7^2)"),
  )

  formula = Real.read(text, supplied)
  expect "{formula}" == printed and "{Real.read(printed)}" == printed
  expect Real.read(printed).evaluate([("x", 1.1)]) == formula.evaluate([("x", 1.1)])
}
