// Exact fractions of any size, for tables whose step isn't a whole number.

import big { Integer }
import ./arithmetic { Arithmetic, integer_power }
import ./ratio { Ratio, ratio_of }

// It's kept in lowest terms with a positive denominator, so `==` compares values.
pub type Fraction { pub readonly numerator: Integer, pub readonly denominator: Integer }

pub Fraction is Equal

// Returns a fraction such as `Fraction(1, 10)`, or a whole number such as `Fraction(3)`.
pub fn Fraction.new(numerator: Int, denominator: Int = 1) -> Fraction {
  require denominator != 0

  reduced(Integer.from_int(numerator), Integer.from_int(denominator))
}

// Returns none if the denominator is zero.
pub fn Fraction.of(numerator: Integer, denominator: Integer) -> Fraction? {
  if denominator.is_zero() { none } else { reduced(numerator, denominator) }
}

fn reduced(numerator: Integer, denominator: Integer) -> Fraction {
  if denominator.magnitude.to_u64() is some(bottom) and ratio_of(numerator, bottom) is some(ratio) {
    var fraction = Fraction.from_int(0)
    fraction.assign_word_ratio(
      Ratio(if denominator.negative { -ratio.numerator() } else { ratio.numerator() }, bottom)
    )
    return fraction
  }

  common = numerator.magnitude.gcd(denominator.magnitude)
  divisor = Integer.from_sign_and_magnitude(denominator.negative, common)
  Fraction {
    numerator: numerator.divided_by(divisor) else panic("a common divisor leaves no remainder"),
    denominator: denominator.divided_by(divisor) else panic("a common divisor leaves no remainder"),
  }
}

fn Fraction.is_whole(self) -> Bool { @denominator == Integer.from_int(1) }

Fraction is Shown {
  fn text(self) -> Text {
    if @is_whole() { "{@numerator}" } else { "{@numerator}/{@denominator}" }
  }
}

pub Fraction is Arithmetic {
  is_field = true
  is_fraction = true

  fn from_int(n: Int) -> Fraction {
    Fraction { numerator: Integer.from_int(n), denominator: Integer.from_int(1) }
  }

  fn plus(self, other: Fraction) -> Fraction {
    numerator = @numerator.mul(other.denominator).add(other.numerator.mul(@denominator))
    reduced(numerator, @denominator.mul(other.denominator))
  }

  fn times(self, other: Fraction) -> Fraction {
    reduced(@numerator.mul(other.numerator), @denominator.mul(other.denominator))
  }

  fn divided_by(self, divisor: Fraction) -> Fraction? {
    Fraction.of(@numerator.mul(divisor.denominator), @denominator.mul(divisor.numerator))
  }

  fn as_word_ratio(self) -> Ratio? { ratio_of(@numerator, try @denominator.magnitude.to_u64()) }

  inline fn assign_word_ratio(edit self, ratio: Ratio) {
    ratio.copy_numerator(edit @numerator)
    ratio.copy_denominator(edit @denominator)
  }

  // Takes no roots, so the exponent has to be whole.
  fn raised_to(self, exponent: Fraction) -> Fraction? {
    if not exponent.is_whole() { return none }
    top = integer_power(@numerator, exponent.numerator.magnitude)
    bottom = integer_power(@denominator, exponent.numerator.magnitude)
    if exponent.numerator.negative { Fraction.of(bottom, top) } else { Fraction.of(top, bottom) }
  }
}
