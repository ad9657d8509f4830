// The rules in NOTES.md, on random formulas and grids.

import big { Integer }
import random
import recurrences { Arithmetic, Cost, Fraction, Stepper }
import ./model { Word, random_axes, random_formula, random_polynomial, value_at }

const formulas_per_seed = 4

// Takes a step along a random axis, and notes where that leads.
fn wander<N: Arithmetic>(edit rng: random.Rng, edit stepper: Stepper<N>, edit position: [Size]) {
  axis = if rng.below(2) == 0 { position.size - 1 } else { rng.below(position.size) }
  stepper.step_along(axis)
  position[axis] += 1
  for inner in axis + 1..position.size { position[inner] = 0 }
}

fn expect_steps_match_the_model<N: Arithmetic>(seed: u64, depth: Int) {
  var rng = random.new(seed)
  for _ in 0..formulas_per_seed {
    axes = random_axes<N>(edit rng)
    formula = random_formula(edit rng, axes, depth)
    var stepper = Stepper(formula, axes), position = List.filled(axes.size, Size(0))
    for _ in 0..12 {
      expected = value_at(formula, axes, position)
      expect (formula, position, stepper.value()) == (formula, stepper.position, expected)
      point = List.filled_by(axes.size, at => (axes[at].name[..], stepper.coordinate(at)))
      expect formula.evaluate(point) == expected
      wander(edit rng, edit stepper, edit position)
    }
  }
}

test "every step equals direct evaluation, in integers" (seed: u64) {
  expect_steps_match_the_model<Integer>(seed, 3)
}

test "every step equals direct evaluation, in fractions" (seed: u64) {
  expect_steps_match_the_model<Fraction>(seed, 3)
}

test "every step equals direct evaluation, in a user's type" (seed: u64) {
  expect_steps_match_the_model<Word>(seed, 5)
}

fn expect_cost_within_degree<N: Arithmetic>(seed: u64) {
  var rng = random.new(seed)
  axes = random_axes<N>(edit rng)
  (polynomial, degree) = random_polynomial(edit rng, axes, 3)
  var stepper = Stepper(polynomial, axes), position = List.filled(axes.size, Size(0))
  cost = stepper.cost()
  expect cost.additions <= degree and cost == Cost { additions: cost.additions }
  for _ in 0..12 {
    expect stepper.value() == value_at(polynomial, axes, position)
    wander(edit rng, edit stepper, edit position)
  }
}

test "a polynomial takes no more additions than its degree, and nothing else" (seed: u64) {
  expect_cost_within_degree<Integer>(seed)
  expect_cost_within_degree<Fraction>(seed)
  expect_cost_within_degree<Word>(seed)
}

fn expect_jumps_match_steps<N: Arithmetic>(seed: u64, depth: Int) {
  var rng = random.new(seed)
  axes = random_axes<N>(edit rng)
  start = Stepper(random_formula(edit rng, axes, depth), axes)
  var stepped = copy start, jumped = copy start, position = List.filled(axes.size, Size(0))
  for _ in 0..12 {
    wander(edit rng, edit stepped, edit position)

    // Where a jump starts from makes no difference, and it may go backward.
    jumped.jump_to(axes.map(_ => Size(rng.below(9))))
    jumped.jump_to(position)
    expect jumped.running_values == stepped.running_values
    expect jumped == stepped
  }
}

test "jumping to a position gives the same state as stepping there" (seed: u64) {
  expect_jumps_match_steps<Integer>(seed, 3)
  expect_jumps_match_steps<Fraction>(seed, 2)
  expect_jumps_match_steps<Word>(seed, 4)
}

test "steps after a very long jump equal direct evaluation" (seed: u64) {
  var rng = random.new(seed)
  axes = random_axes<Word>(edit rng)
  formula = random_formula(edit rng, axes, 4)
  var stepper = Stepper(formula, axes), position = axes.map(_ => Size(rng.below(1 << 55)))
  stepper.jump_to(position)
  for _ in 0..6 {
    expect stepper.value() == value_at(formula, axes, position)
    wander(edit rng, edit stepper, edit position)
  }
}
