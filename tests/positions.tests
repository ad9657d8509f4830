// A stepper's value at a position, checked by stepping and by a jump.

import recurrences { Arithmetic, Stepper }
import ./common { shown }
import ./reals { is_within }

// Returns a stepper that has stepped to a position, and one that has jumped there.
pub fn reached<N: Arithmetic>(start: Stepper<N>, position: [Size]) -> List<Stepper<N>> {
  var stepped = copy start, jumped = copy start
  for axis, steps in position {
    for _ in 0..steps {
      if axis == position.size - 1 { stepped.step() } else { stepped.step_along(axis) }
    }
  }

  jumped.jump_to(position)
  [stepped, jumped]
}

// Returns the values that those two have.
pub fn both_ways<N: Arithmetic>(start: Stepper<N>, position: [Size]) -> List<N?> {
  reached(start, position).map(stepper => stepper.value())
}

// Returns the text of the exact values at these positions along the only axis.
pub fn values<N: Arithmetic>(start: Stepper<N>, positions: [Size]) -> Text {
  texts = positions.map(position => {
    found = both_ways(start, [position])
    expect found[0] == found[1]
    shown(found[0])
  })

  texts.join(", ")
}

pub fn is_about(start: Stepper<F64>, position: [Size], expected: F64) -> Bool {
  both_ways(start, position).all(found => is_within(found, expected, 1e-6))
}

pub fn is_exactly<N: Arithmetic>(start: Stepper<N>, position: [Size], expected: N?) -> Bool {
  both_ways(start, position).all(found => found == expected)
}
