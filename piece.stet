// Builds a formula from the pieces of its text, and decides which kind of power each `^` is.

import ./arithmetic { Arithmetic }
import ./formula { Formula, Function }

// A formula, and what's known of how it was written, so that it never has to be walked again.
pub data Piece<N: Arithmetic> {
  formula: Formula<N>,
  count: Count? = none,
  has_variables: Bool = false,
  // How many operations lie between it and its furthest leaf.
  levels: Size = 0,
}

// The value of a piece that only adds, subtracts, multiplies and negates written whole numbers.
pub type Count = exactly(Int) | too_large

pub fn Count.of(value: Int?) -> Count {
  if value is some(small) { :exactly(small) } else { :too_large }
}

// Walking through a call or a name takes more of the stack than an operator does.
const heavy_levels = 3

pub type Sign = plus | minus | times | over

pub fn Piece.joined(take self, sign: Sign, take other: Piece<N>) -> Piece<N> {
  Piece {
    count: joined_count(@count, sign, other.count),
    has_variables: @has_variables or other.has_variables,
    levels: 1 + max(@levels, other.levels),
    formula: match sign {
      :plus => @formula.plus(other.formula)
      :minus => @formula.minus(other.formula)
      :times => @formula.times(other.formula)
      :over => @formula.over(other.formula)
    },
  }
}

fn joined_count(left: Count?, sign: Sign, right: Count?) -> Count? {
  if sign == :over { return none }
  (:exactly(a), :exactly(b)) = (try left, try right) else return :too_large
  Count.of(
    if sign == :plus {
      a.checked_add(b)
    } else if sign == :minus {
      a.checked_sub(b)
    } else {
      a.checked_mul(b)
    }
  )
}

pub fn Piece.negated(take self) -> Piece<N> {
  minus_one = Piece { formula: Formula<N>.whole(-1), count: :exactly(-1) }

  // A negative number stays one number, so text doesn't grow each time it's printed and read.
  if @formula is :constant(number) {
    count = joined_count(minus_one.count, :times, @count)
    return Piece { formula: :constant(N.from_int(-1).times(number)), count }
  }

  minus_one.joined(:times, self)
}

pub fn Piece.call_of(function: Function<N>, arguments: [Piece<N>]) -> Piece<N> {
  Piece {
    formula: :call(function, Frozen.of(arguments.map(argument => argument.formula))),
    has_variables: arguments.any(argument => argument.has_variables),
    levels: heavy_levels + (arguments.map(argument => argument.levels).max() else 0),
  }
}

// Returns a use of this piece, once it's the definition with this index.
pub fn Piece.named(self, index: Size) -> Piece<N> {
  Piece {
    formula: :named(index),
    count: @count,
    has_variables: @has_variables,
    levels: @levels + heavy_levels,
  }
}

// Returns none if the exponent is a count that's too large.
pub fn Piece.raised_to(take self, take exponent: Piece<N>) -> Piece<N>? {
  if exponent.count is some(count) {
    :exactly(times) = count else return none
    size = try Size.of(if times < 0 { try times.checked_mul(-1) } else { times })
    power = Piece {
      formula: @formula.to_the(size),
      has_variables: @has_variables,
      levels: @levels + 1,
    }

    return if times < 0 {
      Piece { formula: Formula<N>.whole(1) }.joined(:over, power)
    } else {
      power
    }
  }

  Piece {
    formula: exponential_or_raised(
      @formula, @has_variables, exponent.formula, exponent.has_variables,
    ),
    has_variables: @has_variables or exponent.has_variables,
    levels: 1 + max(@levels, exponent.levels),
  }
}

// Returns a power whose exponent isn't a count, given which of its operands have variables.
pub fn exponential_or_raised<N: Arithmetic>(
  take base: Formula<N>,
  base_varies: Bool,
  take exponent: Formula<N>,
  exponent_varies: Bool,
) -> Formula<N> {
  // Any other base is left to be worked out later, since one such as 9^9^9 could take hours. And
  // an `exponential` of a whole number would be printed as a count.
  if exponent_varies and base is :constant(number) { return exponent.as_exponent_of(number) }
  :raised(Frozen.of(base), Frozen.of(exponent), if base_varies { :varying } else { :fixed })
}
