// Short ways to write the tests' formulas in fractions.

import ./formula { Definition, Formula }
import ./fraction { Fraction }

pub type Exact = Formula<Fraction>

pub fn x() -> Exact { :variable("x") }
pub fn y() -> Exact { :variable("y") }
pub fn whole(n: Int) -> Exact { Exact.whole(n) }

pub fn two_to(exponent: Exact) -> Exact { exponent.as_exponent_of(Fraction(2)) }

pub fn named(index: Size) -> Exact { :named(index) }

pub fn with_names(parts: [(Str, Exact)], body: Exact) -> Exact {
  :with_names(
    Frozen.of(parts.map(((name, formula)) => Definition { name, formula })),
    Frozen.of(body),
  )
}

// Returns f(argument), for a function that the package can't see into.
pub fn f(argument: Exact) -> Exact { argument.through("f", numerator) }

fn numerator(number: Fraction) -> Fraction? { Fraction.of(number.numerator, Fraction(1).numerator) }
