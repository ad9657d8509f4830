// The rational numbers, which are what claims mean by a number's exact value. There's no code.

part proofs/rational

import ./proofs/links

// Each number has just one form, so `==` compares values.
pub spec data Rational { top: Int, bottom: Int } where bottom > 0 and are_coprime(top, bottom)

// The greatest common divisor, by Euclid's rule.
pub spec fn gcd(a: Int, b: Int) -> Int {
  require a >= 0, b >= 0
  decreases b
  claim result >= 0 and (result == 0) == (a == 0 and b == 0)

  if b == 0 { a } else { gcd(b, a % b) }
}

pub spec fn are_coprime(a: Int, b: Int) -> Bool {
  opaque

  gcd(max(a, -a), max(b, -b)) == 1
}

pub spec fn integer(n: Int) -> Rational {
  opaque

  claim result.top == n and result.bottom == 1

  proof unfold gcd(max(n, -n), 1) 2

  Rational { top: n, bottom: 1 }
}

// The number top / bottom, or 0 if bottom is 0.
pub spec fn over(top: Int, bottom: Int) -> Rational {
  opaque

  claim bottom == 0 or result.top * bottom == top * result.bottom

  if bottom == 0 { return integer(0) }
  (a, b) = (max(top, -top), max(bottom, -bottom))
  common = gcd(a, b)
  (low, high) = (a / common, b / common)
  proof gcd_divides(a, b)
  proof gcd_scales(low, high, common)
  Rational { top: if (top < 0) == (bottom < 0) { low } else { -low }, bottom: high }
}

pub spec fn Rational.plus(self, other: Rational) -> Rational {
  opaque

  over(@top * other.bottom + other.top * @bottom, @bottom * other.bottom)
}

pub spec fn Rational.times(self, other: Rational) -> Rational {
  opaque

  over(@top * other.top, @bottom * other.bottom)
}

// This number to a power, which is 1 unless the exponent is positive.
pub spec fn Rational.power(self, exponent: Int) -> Rational {
  if exponent <= 0 { integer(1) } else { @power(exponent - 1).times(self) }
}

// The numbers that an answer has to be among.
pub type Domain = integers | rationals

pub spec fn Domain.has(self, number: Rational) -> Bool { self == :rationals or number.bottom == 1 }

// There's no quotient for a divisor of zero.
pub spec fn Domain.quotient(self, a: Rational, b: Rational) -> Rational? {
  opaque

  quotient = over(a.top * b.bottom, a.bottom * b.top)
  if b != integer(0) and @has(quotient) { quotient } else { none }
}

// No roots are taken, so the exponent has to be whole.
pub spec fn Domain.raised(self, base: Rational, exponent: Rational) -> Rational? {
  opaque

  if exponent.bottom != 1 { return none }
  if exponent.top >= 0 { return base.power(exponent.top) }
  @quotient(integer(1), base.power(-exponent.top))
}
