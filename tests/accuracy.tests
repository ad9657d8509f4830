// The rules for floats, on random formulas and grids.

import random { Rng }
import recurrences { Axis, BadGrid, Formula, Stepper, UnknownVariable }
import ./model { random_formula }

type Real = Formula<F64>

fn evaluated(formula: Real, stepper: Stepper<F64>) -> F64? {
  formula.evaluate(List.filled_by(stepper.position.size, at => {
    (stepper.plan.levels[at].axis.name[..], stepper.coordinate(at))
  }))
}

// Visits runs of up to `side` points, which start after a jump or a step along any axis.
fn tour<E>(
  edit rng: Rng,
  formula: Real,
  axes: [Axis<F64>],
  side: Size,
  visit: fn(Stepper<F64>) fails E,
) fails E | BadGrid | UnknownVariable {
  var stepper = Stepper(formula, axes)
  for _ in 0..6 {
    for _ in 0..rng.below(side) {
      visit(stepper)
      stepper.step()
    }

    if rng.below(2) == 0 {
      stepper.jump_to(axes.map(_ => Size(rng.below(side))))
    } else {
      stepper.step_along(rng.below(axes.size))
    }
  }
}

// Returns axes whose steps are rounded, and that pass through whole numbers or just miss them.
fn decimal_axes(edit rng: Rng) -> List<Axis<F64>> {
  ["y", "x"][rng.below(2)..].map(name => {
    Axis { name, start: F64(rng.below(4) - 2), step: [0.1, -0.1, 0.2, 1.0 / 3.0][rng.below(4)] }
  })
}

fn up_to(number: F64, edge: F64) -> F64? {
  if number <= edge { number } else { none }
}

// Returns a formula that has no value wherever this one is on the wrong side of an edge.
fn with_an_edge(edit rng: Rng, formula: Real) -> Real {
  edge = F64(rng.below(5) - 2)
  match rng.below(3) {
    0 => formula.through("up_to", up_to(_, edge))
    1 => formula.as_exponent_of(-2.0)
    else => Real.whole(1).over(formula.minus(:constant(edge)))
  }
}

test "a stepper has a value wherever direct evaluation has one" (seed: u64) {
  var rng = random.new(seed)
  for _ in 0..8 {
    axes = decimal_axes(edit rng)
    part = random_formula(edit rng, axes, rng.below(3))
    formula = with_an_edge(edit rng, part).plus(random_formula(edit rng, axes, rng.below(2)))
    tour(edit rng, formula, axes, 40, stepper => {
      if stepper.value() is none {
        expect (formula, stepper.position, evaluated(formula, stepper))
          == (formula, stepper.position, none)
      }
    })
  }
}
