// Exact fractions of any size, for tables whose step isn't a whole number.

import big { Integer, Nat }
import ./arithmetic { Arithmetic, exact, exact_or_none, integer_power }
import ./ratio { Ratio, ratio_of }
import ./rational { Domain, Rational, integer, over }

// It's kept in lowest terms with a positive denominator, so `==` compares values.
pub type Fraction { pub readonly numerator: Integer, pub readonly denominator: Integer }
  claim @denominator.value() > 0

pub Fraction is Equal

// Returns a fraction such as `Fraction(1, 10)`, or a whole number such as `Fraction(3)`.
pub fn Fraction.new(numerator: Int, denominator: Int = 1) -> Fraction {
  require denominator != 0
  claim exact(result) == over(numerator, denominator)

  reduced(Integer.from_int(numerator), Integer.from_int(denominator))
}

// Returns none if the denominator is zero.
pub fn Fraction.of(numerator: Integer, denominator: Integer) -> Fraction? {
  claim exact_or_none(result)
    == if denominator.value() == 0 { none } else { over(numerator.value(), denominator.value()) }

  if denominator.is_zero() { none } else { reduced(numerator, denominator) }
}

fn reduced(numerator: Integer, denominator: Integer) -> Fraction {
  spec top = numerator.value()
  spec bottom = denominator.value()
  proved require bottom != 0
  claim exact(result) == over(top, bottom)

  if denominator.magnitude.to_u64() is some(word) and ratio_of(numerator, word) is some(ratio) {
    var short = Fraction.from_int(0)
    short.assign_word_ratio(
      Ratio(if denominator.negative { -ratio.numerator() } else { ratio.numerator() }, word)
    )
    return short
  }

  common = numerator.magnitude.gcd(denominator.magnitude)
  divisor = Integer.from_sign_and_magnitude(denominator.negative, common)
  (above, below) = (without_factor(numerator, divisor), without_factor(denominator, divisor))
  proof rational.equal_fractions(above.value(), below.value(), top, bottom)
  Fraction { numerator: above, denominator: below }
}

fn without_factor(number: Integer, factor: Integer) -> Integer {
  claim result.value() * factor.value() == number.value()

  rest = number.divided_by(factor) else panic("a common divisor leaves no remainder")
  rest
}

// Returns none for 0.
fn Fraction.inverse(self) -> Fraction? {
  claim exact_or_none(result)
    == if @numerator.value() == 0 { none } else { over(@denominator.value(), @numerator.value()) }

  if @numerator.is_zero() { return none }
  numerator = Integer.from_sign_and_magnitude(@numerator.negative, @denominator.magnitude)
  denominator = @numerator.abs()
  proof rational.equal_fractions(
    numerator.value(),
    denominator.value(),
    @denominator.value(),
    @numerator.value(),
  )

  Fraction { numerator, denominator }
}

// For two such fractions, it's quickest to reduce the whole answer. For longer ones, that takes the
// square of their length, so only the parts that can have a common factor are reduced.
fn Fraction.fits_in_words(self) -> Bool {
  @numerator.magnitude.limbs.size <= 1 and @denominator.magnitude.limbs.size <= 1
}

fn Fraction.is_whole(self) -> Bool { @denominator == Integer.from_int(1) }

Fraction is Shown {
  fn text(self) -> Text {
    if @is_whole() { "{@numerator}" } else { "{@numerator}/{@denominator}" }
  }
}

pub Fraction is Arithmetic {
  is_field = true
  is_fraction = true

  spec fn value_in_proofs(self) -> Rational { over(@numerator.value(), @denominator.value()) }

  fn from_int(n: Int) -> Fraction {
    Fraction { numerator: Integer.from_int(n), denominator: Integer.from_int(1) }
  }

  fn from_big_count(count: Nat) -> Fraction {
    Fraction { numerator: count.to_integer(), denominator: Integer.from_int(1) }
  }

  fn plus(self, other: Fraction) -> Fraction {
    proof school_rules(self, other)
    if @fits_in_words() and other.fits_in_words() {
      numerator = @numerator.mul(other.denominator).add(other.numerator.mul(@denominator))
      return reduced(numerator, @denominator.mul(other.denominator))
    }

    // Only a factor that the denominators share can cancel.
    common = @denominator.magnitude.gcd(other.denominator.magnitude).to_integer()
    (own, others) =
      (without_factor(@denominator, common), without_factor(other.denominator, common))
    part = reduced(@numerator.mul(others).add(other.numerator.mul(own)), common)
    proof sum_over_common_factor(self, other, common.value(), own.value(), others.value(), part)
    Fraction { numerator: part.numerator, denominator: part.denominator.mul(own).mul(others) }
  }

  fn times(self, other: Fraction) -> Fraction {
    proof school_rules(self, other)
    if @fits_in_words() and other.fits_in_words() {
      return reduced(@numerator.mul(other.numerator), @denominator.mul(other.denominator))
    }

    // A numerator can only cancel with the other fraction's denominator.
    (first, second) =
      (reduced(@numerator, other.denominator), reduced(other.numerator, @denominator))
    proof crossed_product(self, other, first, second)
    Fraction {
      numerator: first.numerator.mul(second.numerator),
      denominator: first.denominator.mul(second.denominator),
    }
  }

  fn divided_by(self, divisor: Fraction) -> Fraction? {
    proof school_rules(self, divisor)
    @times(try divisor.inverse())
  }

  fn as_word_ratio(self) -> Ratio? { ratio_of(@numerator, try @denominator.magnitude.to_u64()) }

  inline fn assign_word_ratio(edit self, ratio: Ratio) {
    ratio.copy_numerator(edit @numerator)
    ratio.copy_denominator(edit @denominator)
  }

  // Takes no roots, so the exponent has to be whole.
  fn raised_to(self, exponent: Fraction) -> Fraction? {
    proof is_whole_if_divisible(exponent.numerator.value(), exponent.denominator.value())
    count = try exponent.numerator.divided_by(exponent.denominator)
    top = integer_power(@numerator, count.magnitude)
    bottom = integer_power(@denominator, count.magnitude)
    proof {
      rational.power_of_fraction(@numerator.value(), @denominator.value(), count.magnitude.value())
      rational.quotient_of_fractions(1, 1, top.value(), bottom.value())
    }

    // The parts have no common factor, so nor do their powers.
    power = Fraction { numerator: top, denominator: bottom }
    if count.negative { power.inverse() } else { power }
  }
}

proof fn school_rules(left: Fraction, right: Fraction) {
  spec (a, b) = (left.numerator.value(), left.denominator.value())
  spec (c, d) = (right.numerator.value(), right.denominator.value())
  claim exact(left).plus(exact(right)) == over(a * d + c * b, b * d)
  claim exact(left).times(exact(right)) == over(a * c, b * d)
  claim Domain.rationals.quotient(exact(left), exact(right))
    == if c == 0 { none } else { over(a * d, b * c) }

  rational.sum_of_fractions(a, b, c, d)
  rational.product_of_fractions(a, b, c, d)
  rational.quotient_of_fractions(a, b, c, d)
}

proof fn sum_over_common_factor(
  left: Fraction,
  right: Fraction,
  common: Int,
  own: Int,
  others: Int,
  part: Fraction,
) {
  spec (a, b) = (left.numerator.value(), left.denominator.value())
  spec (c, d) = (right.numerator.value(), right.denominator.value())

  require own * common == b, others * common == d, exact(part) == over(a * others + c * own, common)

  spec (top, bottom) = (part.numerator.value(), part.denominator.value())
  claim over(top, bottom * own * others) == over(a * d + c * b, b * d)

  rational.product_of_fractions(top, bottom, 1, own * others)
  rational.product_of_fractions(a * others + c * own, common, 1, own * others)
  rational.equal_fractions(a * others + c * own, common * (own * others), a * d + c * b, b * d)
}

proof fn crossed_product(left: Fraction, right: Fraction, first: Fraction, second: Fraction) {
  spec (a, b) = (left.numerator.value(), left.denominator.value())
  spec (c, d) = (right.numerator.value(), right.denominator.value())

  require exact(first) == over(a, d), exact(second) == over(c, b)

  claim over(
    first.numerator.value() * second.numerator.value(),
    first.denominator.value() * second.denominator.value(),
  ) == over(a * c, b * d)

  school_rules(first, second)
  rational.product_of_fractions(a, d, c, b)
}

proof fn is_whole_if_divisible(top: Int, bottom: Int) {
  require bottom > 0

  spec number = over(top, bottom)
  claim Domain.integers.quotient(integer(top), integer(bottom))
    == if number.bottom == 1 { number } else { none }
}
