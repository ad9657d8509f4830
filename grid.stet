// The evenly spaced points that a formula is evaluated at.

import ./arithmetic { Arithmetic, exact, is_proved_type }
import ./formula { Formula }
import ./rational { Rational, integer }

// The variable with this name takes the values start, start + step, start + 2 step, and so on.
pub data Axis<N: Arithmetic> { name: Text, start: N, step: N }

pub fn Axis.at(self, steps: Size) -> N {
  claim if is_proved_type<N>() { exact(result) == @value_at(steps) }

  @start.plus(@step.times(N.from_int(steps)))
}

internal spec fn Axis.value_at(self, steps: Int) -> Rational {
  exact(@start).plus(exact(@step).times(integer(steps)))
}

pub spec fn steps_along(position: [Size], axis: Int) -> Int {
  claim result >= 0

  position.get(axis) else 0
}

// Where a step along an axis leads, as in nested loops.
pub spec fn next_position(position: [Int], axis: Int) -> [Int] {
  range_list(0, position.size).map(at => {
    if at < axis { position[at] } else if at == axis { position[at] + 1 } else { 0 }
  })
}

// Whether two positions are the same along the axes outside this one.
pub spec fn agree_before(here: [Size], there: [Size], axis: Int) -> Bool {
  every outer in 0..axis { steps_along(here, outer) == steps_along(there, outer) }
}

pub spec fn names_of<N: Arithmetic>(axes: [Axis<N>]) -> [[u8]] { axes.map(axis => axis.name.bytes) }

// The values that the variables have at a position.
pub spec fn point_at<N: Arithmetic>(axes: [Axis<N>], position: [Size]) -> [Rational] {
  range_list(0, axes.size).map(at => axes[at].value_at(steps_along(position, at)))
}

// A formula's exact value at a position.
pub inline spec fn value_on<N: Arithmetic>(
  formula: Formula<N>,
  axes: [Axis<N>],
  position: [Size],
) -> Rational? {
  formula.value_at(names_of(axes), point_at(axes, position))
}

pub type BadGrid = no_axes | repeated_axis(Text)

BadGrid is Shown {
  fn text(self) -> Text {
    match self {
      :no_axes => "a grid needs at least one axis"
      :repeated_axis(name) => "the grid has two axes for {name}"
    }
  }
}

pub spec fn is_grid<N: Arithmetic>(axes: [Axis<N>]) -> Bool {
  axes.size > 0 and every inner in 0..axes.size {
    every outer in 0..inner { axes[outer].name != axes[inner].name }
  }
}

pub fn check_axes<N: Arithmetic>(axes: [Axis<N>]) fails BadGrid {
  claim succeeds == is_grid(axes)

  if axes.is_empty() { fail :no_axes }
  var names = Set<Text>()
  for axis in axes {
    if not names.add(axis.name) { fail :repeated_axis(axis.name) }
  }
}
