// Turns a bound on a part's error into the range of values in which the part can be trusted.

import ./arithmetic { Arithmetic }
import ./drift { Stretch }
import ./float_part { Part }

// This is half of what's promised, which covers the rounding of the bounds themselves. It's a share
// of a part's value, and also a number of radians.
const tolerance = 5e-7

// A power is a normal float while its logarithm is within this of 0.
const largest_logarithm = 708.0

// A part can be trusted before step `until`, wherever its magnitude is in this range.
pub data Limits { until: Size, floor: F64 = 0.0, ceiling: F64 = F64.max_value() }

// These allow no value at any step.
pub const untrusted = Limits { until: 0 }

pub inline fn Limits.allow<N: Arithmetic>(self, steps: Size, value: N) -> Bool {
  steps < @until and @floor <= value.as_native_float().abs() <= @ceiling
}

// Returns the limits that hold for a part all along a stretch.
pub fn limits_in<N: Arithmetic>(stretch: Stretch<N>, part: Part<N>) -> Limits {
  match part.kind {
    :polynomial => polynomial_limits(stretch, part)
    :exponential => exponential_limits(stretch, part)
    :exponent(base) => exponent_limits(stretch, part, base)
  }
}

// A polynomial's error is the same whatever its value is, so the value mustn't be too small.
fn polynomial_limits<N: Arithmetic>(stretch: Stretch<N>, part: Part<N>) -> Limits {
  error = stretch.absolute_error(part)
  floor = error / tolerance
  if not floor.is_finite() or error * part.leverage > tolerance { return untrusted }
  Limits { until: stretch.end, floor }
}

// An exponential's error is a share of its value, so in an angle the value mustn't be too large.
fn exponential_limits<N: Arithmetic>(stretch: Stretch<N>, part: Part<N>) -> Limits {
  ceiling = largest_power(stretch.relative_error(part), part.leverage) else return untrusted
  Limits { until: stretch.end, ceiling }
}

// An exponent has one ceiling for both signs, which keeps its power from being too large, and from
// having too few digits to be within the tolerance.
fn exponent_limits<N: Arithmetic>(stretch: Stretch<N>, part: Part<N>, base: N) -> Limits {
  largest = largest_power(stretch.error_of_power(base, part), part.leverage) else return untrusted
  ceiling = min(largest.ln(), largest_logarithm) / base.as_native_float().abs().ln().abs()
  Limits { until: stretch.end, ceiling: min(ceiling, F64.max_value()) }
}

// Returns how large a power may be, if it's out by this share of itself, before that and its last
// rounding could turn an angle too far. Returns none unless the share is within the tolerance.
fn largest_power(share: F64, leverage: F64) -> F64? {
  if not (share <= tolerance) { return none }
  min(tolerance / ((share + F64.epsilon()) * leverage), F64.max_value())
}
