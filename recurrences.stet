// Rewrites a formula in a stepping variable as a chain of recurrences, so that each next value
// costs a few additions or multiplications.

pub module

import ./arithmetic
import ./chain
import ./formula
import ./fraction
import ./grid
import ./plan
import ./reader
import ./stepper
import ./term
import ./vocabulary

// Numbers. F64 and big.Integer have arithmetic too.
pub trait Arithmetic = arithmetic.Arithmetic
pub type Fraction = fraction.Fraction

// A formula, the grid that it's evaluated on, and the stepper that does that.
pub type Formula<N: Arithmetic> = formula.Formula<N>
pub type Function<N: Arithmetic> = formula.Function<N>
pub type Base = formula.Base
pub type Definition<N: Arithmetic> = formula.Definition<N>
pub type Axis<N: Arithmetic> = grid.Axis<N>
pub type Stepper<N: Arithmetic> = stepper.Stepper<N>

// What a stepper reports about its work.
pub type Cost = plan.Cost
pub type DirectPart<N: Arithmetic> = plan.DirectPart<N>

// The constants and functions that a formula's text may use.
pub type Vocabulary<N: Arithmetic> = vocabulary.Vocabulary<N>

// Returns pi, e, sqrt, ln, sin, cos, tan, abs and exp, to which more can be added.
pub fn float_vocabulary() -> Vocabulary<F64> { vocabulary.for_floats() }

// Why text can't be read.
pub type BadText = reader.BadText

// Why a stepper can't be made.
pub type BadGrid = grid.BadGrid
pub type UnknownVariable = formula.UnknownVariable

// The parts of a stepper's plan, for programs that write code from it.
pub type Plan<N: Arithmetic> = plan.Plan<N>
pub type Level<N: Arithmetic> = plan.Level<N>
pub type Recurrence<N: Arithmetic> = plan.Recurrence<N>
pub type Operation<N: Arithmetic> = plan.Operation<N>
pub type Input<N: Arithmetic> = plan.Input<N>
pub type Operator = chain.Operator
pub type Action<N: Arithmetic> = term.Action<N>
pub type Direct<N: Arithmetic> = term.Direct<N>
