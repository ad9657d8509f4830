// Substitutions in random formulas, against the plain evaluator and the reader.

import big { Integer }
import random { Rng }
import recurrences { Arithmetic, Axis, Cost, Formula, Fraction, Stepper }
import ./common { shown }
import ./model { Word, functions_of, random_axes, random_formula, random_polynomial, value_at }

fn fixed_at<N: Arithmetic>(name: Str, start: N) -> Axis<N> {
  Axis { name, start, step: N.from_int(0) }
}

// Returns the old formula's value, with the variable set to the replacement's.
fn expected_at<N: Arithmetic>(
  formula: Formula<N>,
  name: Str,
  replacement: Formula<N>,
  axes: [Axis<N>],
  position: [Size],
) -> N? {
  others = axes.filter(axis => axis.name != name)
  is_used = needs_more_than(formula, others)
  if not is_used { return value_at(formula, axes, position) }
  first: List<Axis<N>> = [fixed_at(name, try value_at(replacement, axes, position))]
  value_at(formula, first + axes, [Size(0)] + position)
}

fn needs_more_than<N: Arithmetic>(formula: Formula<N>, axes: [Axis<N>]) -> Bool {
  _ = Stepper(formula, [fixed_at("spare", N.from_int(0))] + axes) catch _ { return true }
  false
}

// The variable may be one of the grid's, or k, which has no axis once it's replaced.
fn expect_right_values<N: Arithmetic>(
  edit rng: Rng,
  replacement: Formula<N>,
  axes: [Axis<N>],
  depth: Int,
) {
  name = if rng.below(2) == 0 { "k" } else { axes[rng.below(axes.size)].name }
  variables = axes.filter(axis => axis.name != name) + [fixed_at(name, N.from_int(0))]
  formula = random_formula(edit rng, variables, depth)
  result = formula.substitute(name, replacement)
  again = Formula.read("{result}", functions_of(result))
  var stepper = Stepper(result, axes)
  for _ in 0..8 {
    position = copy stepper.position
    expected = expected_at(formula, name, replacement, axes, position)
    expect (formula, name, replacement, stepper.value()) == (formula, name, replacement, expected)

    // Text isn't promised to read back in a user's type.
    if N.is_integer or N.is_fraction {
      expect (result, value_at(again, axes, position)) == (result, expected)
    }

    if rng.below(3) == 0 {
      stepper.jump_to(axes.map(_ => Size(rng.below(3))))
    } else {
      stepper.step()
    }
  }
}

// The replacement may end up in an exponent, so it has to stay small.
fn expect_right_exact_values<N: Arithmetic>(seed: u64) {
  var rng = random.new(seed)
  axes = random_axes<N>(edit rng)
  texts = ["2", "-1", "1/0", "x", "1 - x", "2/x", "a = x - 1; a/a", "a = 3; b = x; a - 1", "(-1)^x"]
  expect_right_values(edit rng, Formula<N>.read(texts[rng.below(texts.size)]), axes, 3)
}

test "the value is the old one's at the replacement's value, in exact numbers" (seed: u64) {
  expect_right_exact_values<Integer>(seed)
  expect_right_exact_values<Fraction>(seed)
}

test "and for any replacement, in a type whose numbers don't grow" (seed: u64) {
  var rng = random.new(seed)
  axes = random_axes<Word>(edit rng)
  replacement = random_formula(edit rng, axes, rng.below(3))
  expect_right_values(edit rng, replacement, axes, 3)
}

fn expect_like_a_supplied_constant<N: Arithmetic>(seed: u64) {
  var rng = random.new(seed)
  axes = random_axes<N>(edit rng)
  k = axes[0].start
  built = random_formula(edit rng, axes + [fixed_at("k", k)], 3)
  var vocabulary = functions_of(built)
  result = Formula.read("{built}", vocabulary).substitute("k", :constant(k))
  vocabulary.add_constant("k", k)
  supplied = Formula.read("{built}", vocabulary)
  expect "{result}" == "{supplied}"

  var first = Stepper(result, axes), second = Stepper(supplied, axes)
  expect "{first.plan}" == "{second.plan}"
  for _ in 0..20 {
    expect (result, shown(first.value())) == (result, shown(second.value()))
    first.step()
    second.step()
  }
}

test "a number gives the text, plan and values that a supplied constant would" (seed: u64) {
  expect_like_a_supplied_constant<Integer>(seed)
  expect_like_a_supplied_constant<Fraction>(seed)
  expect_like_a_supplied_constant<F64>(seed)
}

fn expect_one_chain<N: Arithmetic>(seed: u64) {
  var rng = random.new(seed)
  axes = random_axes<N>(edit rng)
  (outer, outer_degree) = random_polynomial(edit rng, axes, 2)
  (inner, inner_degree) = random_polynomial(edit rng, axes, 2)
  cost = Stepper(outer.substitute("x", inner), axes).cost()
  expect cost.additions <= outer_degree * inner_degree
  expect cost == Cost { additions: cost.additions }
}

test "a polynomial in a polynomial is one chain" (seed: u64) {
  expect_one_chain<Fraction>(seed)
  expect_one_chain<Word>(seed)
}
