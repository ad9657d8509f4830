// Rewrites a formula in a stepping variable as a chain of recurrences, so that each next value
// costs a few additions or multiplications.

pub module

import ./arithmetic
import ./fraction

pub trait Arithmetic = arithmetic.Arithmetic
pub type Fraction = fraction.Fraction
