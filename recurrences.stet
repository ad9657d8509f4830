// Rewrites a formula in a stepping variable as a chain of recurrences, so that each next value
// costs a few additions or multiplications.

pub module

import ./arithmetic
import ./formula
import ./fraction

pub trait Arithmetic = arithmetic.Arithmetic
pub type Fraction = fraction.Fraction
pub type Formula<N: Arithmetic> = formula.Formula<N>
pub type Function<N: Arithmetic> = formula.Function<N>
pub type UnknownVariable = formula.UnknownVariable
