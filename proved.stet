// The spec's three rules and the rule for substitution, as laws about the calls that a user makes.
// This file is only here for its claims.

part proofs/integer_polynomials

import big { Integer }
import ./arithmetic { Arithmetic, exact, exact_or_none, exacts, is_proved_type }
import ./chain { Operator }
import ./formula { Formula }
import ./fraction { Fraction }
import ./grid { Axis, is_grid, names_of, next_position, point_at, value_on }
import ./plan { Cost }
import ./proofs/links { is_moved }
import ./rational { integer }
import ./stepper { Stepper, one_state_for_each_position }

// Any formula without a user's function, on any grid, in big integers or fractions.

pub type GridMove = step | step_along(Size) | jump_to(List<Size>)

spec fn is_covered<N: Arithmetic>(formula: Formula<N>, axes: [Axis<N>]) -> Bool {
  is_proved_type<N>() and is_grid(axes) and formula.is_arithmetic_in(names_of(axes))
}

spec fn outer_names<N: Arithmetic>(axes: [Axis<N>]) -> [[u8]] {
  names_of(axes)[..max(axes.size - 1, 0)]
}

// The laws below would say nothing about a type that `is_proved_type` left out.
pub proof fn both_types_are_proved() {
  claim is_proved_type<Integer>() and is_proved_type<Fraction>()
}

// Where some moves lead, on a grid with so many axes.
spec fn grid_position(moves: [GridMove], axes: Int) -> [Int] {
  last = moves.last() else return range_list(0, axes).map(_ => 0)
  match last {
    :step => next_position(grid_position(moves[..moves.size - 1], axes), axes - 1)
    :step_along(axis) => next_position(grid_position(moves[..moves.size - 1], axes), axis)
    :jump_to(position) => position
  }
}

fn moved<N: Arithmetic>(start: Stepper<N>, moves: [GridMove]) -> Stepper<N> {
  proved require start.is_on_course() and every steps in start.position { steps == 0 }
  claim result.is_on_course() and result.is_set_up_like(start)
  claim result.position == grid_position(moves, start.position.size)

  var stepper = copy start
  for done, move in moves {
    // Each move keeps the stepper on course, and takes it where the moves so far lead.
    invariant stepper.is_on_course()
      and stepper.position == grid_position(moves[..done], start.position.size)

    match move {
      :step => stepper.step()
      :step_along(axis) => stepper.step_along(axis)
      :jump_to(position) => stepper.jump_to(position)
    }
  }

  stepper
}

// The stepper's answer and direct evaluation's, at a position.
pub data Answers<N: Arithmetic> { position: List<Size>, stepped: N?, evaluated: N? }

// After any steps and jumps, a stepper has what direct evaluation gives at the point that they lead
// to, which is the formula's exact value. It has none just where the formula has none.
pub fn answers_after<N: Arithmetic>(
  formula: Formula<N>,
  axes: [Axis<N>],
  moves: [GridMove],
) -> Answers<N> {
  proved require is_covered(formula, axes)
  claim succeeds
    and result.position == grid_position(moves, axes.size)
    and exact_or_none(result.stepped) == value_on(formula, axes, result.position)
    and exact_or_none(result.evaluated) == value_on(formula, axes, result.position)

  stepper = moved(Stepper(formula, axes), moves)
  point = List.filled_by(axes.size, at => (axes[at].name[..], stepper.coordinate(at)))
  prove point.map(pair => pair.0.bytes) == names_of(axes)
  prove point.map(pair => exact(pair.1)) == point_at(axes, stepper.position)
  Answers {
    position: stepper.position,
    stepped: stepper.value(),
    evaluated: formula.evaluate(point),
  }
}

// A polynomial in the innermost variable takes at most its degree in additions, and nothing else.
pub fn cost_on_grid<N: Arithmetic>(
  polynomial: Formula<N>,
  axes: [Axis<N>],
  moves: [GridMove],
) -> Cost {
  proved require is_covered(polynomial, axes) and polynomial.is_polynomial_over(outer_names(axes))
  claim succeeds
    and result.additions <= polynomial.degree_in(axes[axes.size - 1].name.bytes)
    and result.multiplications == 0
    and result.direct_evaluations == 0

  moved(Stepper(polynomial, axes), moves).cost()
}

// One jump leaves the same state as any steps and jumps that lead to the same position.
pub fn jump_matches_moves<N: Arithmetic>(
  formula: Formula<N>,
  axes: [Axis<N>],
  moves: [GridMove],
) -> ProofOnly<Bool> {
  proved require is_covered(formula, axes)
  claim succeeds and result

  var jumped = Stepper(formula, axes)
  stepped = moved(jumped, moves)
  jumped.jump_to(stepped.position)
  proof one_state_for_each_position(jumped, stepped)
  proof_only(jumped.has_state_of(stepped))
}

// A generic function is proved for the types that it's called with, so these call each law in both.
pub fn laws_for_integers(formula: Formula<Integer>, axes: [Axis<Integer>], moves: [GridMove]) {
  proved require is_covered(formula, axes) and formula.is_polynomial_over(outer_names(axes))
  claim succeeds

  _ = (answers_after(formula, axes, moves), cost_on_grid(formula, axes, moves))
  _ = jump_matches_moves(formula, axes, moves)
}

pub fn laws_for_fractions(formula: Formula<Fraction>, axes: [Axis<Fraction>], moves: [GridMove]) {
  proved require is_covered(formula, axes) and formula.is_polynomial_over(outer_names(axes))
  claim succeeds

  _ = (answers_after(formula, axes, moves), cost_on_grid(formula, axes, moves))
  _ = jump_matches_moves(formula, axes, moves)
}

// The values of a substitution's result and of its replacement at a point, and of the old formula
// with the variable set to the second.
pub data Substituted<N: Arithmetic> { after: N?, replacement: N?, before: N? }

// The new formula's value is the old one's, with the variable set to the replacement's value. If
// the old one uses the variable, there's none where the replacement has none.
pub fn substitution_at<N: Arithmetic>(
  formula: Formula<N>,
  name: Str,
  replacement: Formula<N>,
  point: [(Str, N)],
) -> Substituted<N> {
  spec names = point.map(pair => pair.0.bytes)
  proved require is_proved_type<N>()
    and formula.is_arithmetic_in([name.bytes] + names)
    and replacement.is_arithmetic_in(names)
  claim succeeds
    and if result.replacement is none and formula.uses_after([], name) {
      result.after is none
    } else {
      exact_or_none(result.after) == exact_or_none(result.before)
    }

  value = replacement.evaluate(point)
  var wider: List<(Str, N)> = [(name, value else N.from_int(0))]
  wider.extend(point)
  Substituted {
    after: formula.substitute(name, replacement).evaluate(point),
    replacement: value,
    before: formula.evaluate(wider),
  }
}

pub fn substitution_in_integers(
  formula: Formula<Integer>,
  name: Str,
  replacement: Formula<Integer>,
  point: [(Str, Integer)],
) {
  spec names = point.map(pair => pair.0.bytes)
  proved require formula.is_arithmetic_in([name.bytes] + names)
    and replacement.is_arithmetic_in(names)
  claim succeeds

  _ = substitution_at(formula, name, replacement, point)
}

pub fn substitution_in_fractions(
  formula: Formula<Fraction>,
  name: Str,
  replacement: Formula<Fraction>,
  point: [(Str, Fraction)],
) {
  spec names = point.map(pair => pair.0.bytes)
  proved require formula.is_arithmetic_in([name.bytes] + names)
    and replacement.is_arithmetic_in(names)
  claim succeeds

  _ = substitution_at(formula, name, replacement, point)
}

// Polynomials over the integers on one axis. These laws are stated in plain Ints, so they also
// check the model of the rationals that the others rest on.

pub type Move = step | jump_to(Size)

// Whether the formula is made of constants, this variable, sums, differences, products and powers.
spec fn is_polynomial_in(formula: Formula<Integer>, variable: Str) -> Bool {
  match formula {
    :constant(_) => true
    :variable(name) => name == variable
    :sum(a, b) | :difference(a, b) | :product(a, b) =>
      is_polynomial_in(a, variable) and is_polynomial_in(b, variable)
    :power(base, _) => is_polynomial_in(base, variable)
    :quotient(_, _)
      | :exponential(_, _)
      | :raised(_, _, _)
      | :call(_, _)
      | :named(_)
      | :with_names(_, _) => false
  }
}

// A polynomial's degree as it's written, whether or not its highest terms cancel.
spec fn degree(polynomial: Formula<Integer>) -> Int {
  match polynomial {
    :variable(_) => 1
    :sum(a, b) | :difference(a, b) => max(degree(a), degree(b))
    :product(a, b) => degree(a) + degree(b)
    :power(base, exponent) => degree(base) * exponent
    else => 0
  }
}

// A polynomial's value, where its variable is x.
spec fn exact_at(polynomial: Formula<Integer>, x: Int) -> Int {
  match polynomial {
    :constant(number) => number.value()
    :variable(_) => x
    :sum(a, b) => exact_at(a, x) + exact_at(b, x)
    :difference(a, b) => exact_at(a, x) - exact_at(b, x)
    :product(a, b) => exact_at(a, x) * exact_at(b, x)
    :power(base, exponent) => exact_at(base, x).power(exponent)
    else => 0
  }
}

spec fn position_after(moves: [Move]) -> Int {
  last = moves.last() else return 0
  match last {
    :step => position_after(moves[..moves.size - 1]) + 1
    :jump_to(position) => position
  }
}

// After any steps and jumps, a polynomial's stepper has its exact value at the point that they lead
// to.
pub fn value_after_moves(
  polynomial: Formula<Integer>,
  axis: Axis<Integer>,
  moves: [Move],
) -> Integer? {
  spec x = axis.start.value() + axis.step.value() * position_after(moves)
  proved require is_polynomial_in(polynomial, axis.name)
  claim succeeds and result is some(value) and value.value() == exact_at(polynomial, x)

  proof on_one_axis(polynomial, axis, x)
  var stepper = Stepper(polynomial, [axis])
  for done, move in moves {
    invariant stepper.is_on_course() and stepper.is_for(polynomial, [axis])
    invariant stepper.position == [position_after(moves[..done])]

    match move {
      :step => stepper.step()
      :jump_to(position) => stepper.jump_to([position])
    }
  }

  prove point_at([axis], stepper.position) == [integer(x)]
  stepper.value()
}

// The cost of a polynomial's step is at most its degree in additions, and nothing else.
pub fn cost_of(polynomial: Formula<Integer>, axis: Axis<Integer>) -> Cost {
  proved require is_polynomial_in(polynomial, axis.name)
  claim succeeds
    and result.additions <= degree(polynomial)
    and result.multiplications == 0
    and result.direct_evaluations == 0

  proof on_one_axis(polynomial, axis, 0)
  cost_on_grid(polynomial, [axis], [])
}

// A polynomial's stepper has the same position and running values after a jump as after steps.
pub fn stepper_jump_matches_steps(
  polynomial: Formula<Integer>,
  axis: Axis<Integer>,
  steps: Size,
) -> Bool {
  proved require is_polynomial_in(polynomial, axis.name)
  claim succeeds and result

  proof on_one_axis(polynomial, axis, 0)
  start = Stepper(polynomial, [axis])
  var stepped = copy start, jumped = copy start
  for done in 0..steps {
    invariant stepped.is_on_course()
      and stepped.is_set_up_like(start)
      and stepped.position == [done]

    stepped.step()
  }

  jumped.jump_to([steps])
  proof one_state_for_each_position(jumped, stepped)
  proof equal_by_values(jumped.running_values, stepped.running_values)
  jumped.position == stepped.position and jumped.running_values == stepped.running_values
}

// Jumping along any chain, of sums or of products, leaves every link as stepping would.
pub fn chain_jump_matches_steps(links: [Integer], operator: Operator, steps: Size) -> Bool {
  claim result

  var stepped = copy links, jumped = copy links
  for done in 0..steps {
    invariant is_moved(exacts(links), exacts(stepped), operator, done)

    chain.step(edit stepped, operator)
  }

  chain.jump(edit jumped, operator, steps)
  proof equal_by_values(jumped, stepped)
  jumped == stepped
}
