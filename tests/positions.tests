// A stepper's values along its one axis, checked by stepping and by a jump.

import recurrences { Arithmetic, Stepper }
import ./common { shown }

// Returns the values that stepping and a jump give at a position.
fn both_ways<N: Arithmetic>(start: Stepper<N>, position: Size) -> List<N?> {
  var stepped = copy start, jumped = copy start
  for _ in 0..position { stepped.step() }
  jumped.jump_to([position])
  [stepped.value(), jumped.value()]
}

// Returns the text of the exact values at these positions.
pub fn values<N: Arithmetic>(start: Stepper<N>, positions: [Size]) -> Text {
  texts = positions.map(position => {
    found = both_ways(start, position)
    expect found[0] == found[1]
    shown(found[0])
  })

  texts.join(", ")
}

pub fn is_about(start: Stepper<F64>, position: Size, expected: F64) -> Bool {
  both_ways(start, position).all(found => {
    found is some(value) and (value - expected).abs() <= 1e-6 * expected.abs()
  })
}
