// Laws about several calls, for big integers. This file is only here for its claims, which are
// tested until in_place.stet and sampled.stet have proofs.

import big { Integer }
import ./arithmetic { exacts }
import ./chain { Operator }
import ./formula { Formula }
import ./grid { Axis }
import ./plan { Cost }
import ./proofs/links { is_moved, one_more_step }
import ./stepper { Stepper }

pub type Move = step | jump_to(Size)

// After any steps and jumps, a polynomial's stepper has its exact value at the point that they lead
// to.
pub fn value_after_moves(
  polynomial: Formula<Integer>,
  axis: Axis<Integer>,
  moves: [Move],
) -> Integer? {
  proved require polynomial.is_polynomial_in(axis.name)
  tested claim succeeds
    and result is some(value)
    and value.value() == polynomial.exact_at(axis.exact_at(position_after(moves)))

  var stepper = Stepper(polynomial, [axis])
  for move in moves {
    match move {
      :step => stepper.step()
      :jump_to(position) => stepper.jump_to([position])
    }
  }

  stepper.value()
}

spec fn position_after(moves: [Move]) -> Int {
  last = moves.last() else return 0
  match last {
    :step => position_after(moves[..moves.size - 1]) + 1
    :jump_to(position) => position
  }
}

// The cost of a polynomial's step is at most its degree in additions, and nothing else.
pub fn cost_of(polynomial: Formula<Integer>, axis: Axis<Integer>) -> Cost {
  proved require polynomial.is_polynomial_in(axis.name)
  tested claim succeeds
    and result.additions <= polynomial.degree()
    and result.multiplications == 0
    and result.direct_evaluations == 0

  Stepper(polynomial, [axis]).cost()
}

// A polynomial's stepper has the same position and running values after a jump as after steps.
pub fn stepper_jump_matches_steps(
  polynomial: Formula<Integer>,
  axis: Axis<Integer>,
  steps: Size,
) -> Bool {
  proved require polynomial.is_polynomial_in(axis.name)
  tested claim succeeds and result

  start = Stepper(polynomial, [axis])
  var stepped = copy start, jumped = copy start
  for _ in 0..steps { stepped.step() }
  jumped.jump_to([steps])
  jumped.position == stepped.position and jumped.running_values == stepped.running_values
}

// Jumping along any chain, of sums or of products, leaves every link as stepping would.
pub fn chain_jump_matches_steps(links: [Integer], operator: Operator, steps: Size) -> Bool {
  claim result

  var stepped = copy links, jumped = copy links
  for done in 0..steps {
    invariant is_moved(exacts(links), exacts(stepped), operator, done)

    spec before = exacts(stepped)
    chain.step(edit stepped, operator)
    proof one_more_step(exacts(links), before, exacts(stepped), operator, done)
  }

  chain.jump(edit jumped, operator, steps)
  proof equal_by_values(jumped, stepped)
  jumped == stepped
}

proof fn equal_by_values(a: [Integer], b: [Integer]) {
  require exacts(a) == exacts(b)
  claim a == b

  prove every at in 0..a.size { a[at] == b[at] } by {
    prove exacts(a)[at] == exacts(b)[at]
    a[at].equals_by_value(b[at])
  }
}
