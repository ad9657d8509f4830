// Finds the parts of floats that go into the angle of a ready-made sine, cosine or tangent.
//
// Being right to one part in a million isn't enough for those, since that much of a large angle is
// many turns. A part's *leverage* is how many radians an angle moves when the part moves by 1. It's
// 0 for a part that's in no angle.

import ./arithmetic { Arithmetic }
import ./term { Computation }
import ./vocabulary { takes_an_angle }

// Returns the leverage of each computation's operands.
pub fn leverages<N: Arithmetic>(computations: [Computation<N>]) -> List<F64> {
  // An entry is its computation's own leverage, until all of those that use it have been visited.
  var found = List.filled(computations.size, 0.0)
  for index, computation in reverse computations {
    found[index] = operands_leverage(computation, found[index])
    for operand in computation.operands {
      if operand is :computed(used) { found[used.index] = max(found[used.index], found[index]) }
    }
  }

  found
}

// A polynomial exponent stands for its power, as it does in a Part.
fn operands_leverage<N: Arithmetic>(computation: Computation<N>, own: F64) -> F64 {
  match (computation.action, computation.operands[..]) {
    (:direct(:call(function), _), _) if takes_an_angle(function) => 1.0
    (:join(:add), _) => own
    (:join(:multiply), [:constant(factor), _] | [_, :constant(factor)]) => if own > 0.0 {
      own * factor.as_native_float().abs()
    } else {
      0.0
    }
    (:direct(:raise(_), _), [:chain(exponent)]) if exponent.operator == :add => own
    else => 0.0
  }
}
