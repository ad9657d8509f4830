// The evenly spaced points that a formula is evaluated at.

import ./arithmetic { Arithmetic }

// The variable with this name takes the values start, start + step, start + 2 step, and so on.
pub data Axis<N: Arithmetic> { name: Text, start: N, step: N }

pub fn Axis.at(self, steps: Size) -> N { @start.plus(@step.times(N.from_int(steps))) }

pub spec fn Axis.exact_at(self, steps: Int) -> Int { @start.integer() + @step.integer() * steps }

pub type BadGrid = no_axes | repeated_axis(Text)

BadGrid is Shown {
  fn text(self) -> Text {
    match self {
      :no_axes => "a grid needs at least one axis"
      :repeated_axis(name) => "the grid has two axes for {name}"
    }
  }
}

pub fn check_axes<N: Arithmetic>(axes: [Axis<N>]) fails BadGrid {
  if axes.is_empty() { fail :no_axes }
  var names = Set<Text>()
  for axis in axes {
    if not names.add(axis.name) { fail :repeated_axis(axis.name) }
  }
}
