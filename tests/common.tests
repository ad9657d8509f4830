// Helpers for tests in any number type.

import recurrences { Arithmetic, Axis, Formula, Plan, Stepper }

// The text of a float tells it from any other, and is the same for every NaN.
pub fn shown<N: Arithmetic>(value: N?) -> Text { value.map(number => "{number}") else "none" }

// Returns axes that count up from `start` in steps of 1.
pub fn counting<N: Arithmetic>(names: [Str], start: Int = 0) -> List<Axis<N>> {
  names.map(name => Axis { name, start: N.from_int(start), step: N.from_int(1) })
}

// Returns a stepper along one such axis.
pub fn by_ones<N: Arithmetic>(formula: Formula<N>, name: Str, start: Int) -> Stepper<N> {
  Stepper(formula, counting<N>([name], start))
}

pub fn chain_count<N: Arithmetic>(plan: Plan<N>) -> Int {
  plan.levels.sum(level => level.recurrences.size)
}
