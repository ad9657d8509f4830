// Helpers for tests in floats.

import recurrences { Axis, Formula }

pub type Real = Formula<F64>

pub fn x() -> Real { :variable("x") }
pub fn y() -> Real { :variable("y") }
pub fn exp(exponent: Real) -> Real { exponent.as_exponent_of(F64(1).exp()) }

// These are a user's own functions, which the package can't see into.
pub fn sine(angle: F64) -> F64? { angle.sin() }
pub fn itself(number: F64) -> F64? { number }

// Returns axes that all have this start and step.
pub fn from(start: F64, step: F64, names: [Str] = ["x"]) -> List<Axis<F64>> {
  names.map(name => Axis { name, start, step })
}

// Whether both have values, and the first is out by at most this share of the second.
pub fn is_within(value: F64?, expected: F64?, error: F64) -> Bool {
  value is some(a) and expected is some(b) and (a - b).abs() <= error * b.abs()
}
