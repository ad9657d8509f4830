// The rationals obey the usual laws.

part of rational

pub proof fn gcd_divides(a: Int, b: Int) {
  require a >= 0, b >= 0, a > 0 or b > 0
  decreases b
  claim a == a / gcd(a, b) * gcd(a, b) and b == b / gcd(a, b) * gcd(a, b)

  if b > 0 {
    gcd_divides(b, a % b)
    common = gcd(a, b)
    exact_division(a, common, a / b * (b / common) + a % b / common)
  }
}

pub proof fn exact_division(n: Int, divisor: Int, quotient: Int) {
  require divisor > 0, n == quotient * divisor
  claim n / divisor == quotient and n % divisor == 0
}

proof fn gcd_scales(a: Int, b: Int, factor: Int) {
  require a >= 0, b >= 0, factor > 0
  decreases b
  claim gcd(a * factor, b * factor) == gcd(a, b) * factor

  if b > 0 {
    gcd_scales(b, a % b, factor)
    big.division_is_unique(a * factor, b * factor, a / b, a % b * factor)
  }
}

pub proof fn equal_if_crossed(a: Rational, b: Rational) {
  require a.top * b.bottom == b.top * a.bottom
  claim a == b

  gcd_scales(max(a.top, -a.top), a.bottom, b.bottom)
  gcd_scales(max(b.top, -b.top), b.bottom, a.bottom)
  prove max(a.top, -a.top) * b.bottom == max(b.top, -b.top) * a.bottom
  prove a.bottom == b.bottom
}

pub proof fn is_fraction(number: Rational, top: Int, bottom: Int) {
  require bottom != 0, number.top * bottom == top * number.bottom
  claim number == fraction(top, bottom)

  other = fraction(top, bottom)
  prove number.top * other.bottom * bottom == other.top * number.bottom * bottom
  equal_if_crossed(number, other)
}

pub proof fn own_fraction(number: Rational) {
  claim number == fraction(number.top, number.bottom)

  is_fraction(number, number.top, number.bottom)
}

pub proof fn equal_fractions(a: Int, b: Int, c: Int, d: Int) {
  require b != 0, d != 0, a * d == c * b
  claim fraction(a, b) == fraction(c, d)

  number = fraction(a, b)
  prove number.top * d * b == c * number.bottom * b
  is_fraction(number, c, d)
}

// Dividing both parts by their greatest common divisor puts a fraction in lowest terms.
pub proof fn cancel_gcd(top: Int, bottom: Int) {
  require bottom > 0

  spec size = max(top, -top)
  spec common = gcd(size, bottom)
  spec reduced = if top < 0 { -(size / common) } else { size / common }
  claim 0 < bottom / common <= bottom and are_coprime(reduced, bottom / common)
  claim fraction(reduced, bottom / common) == fraction(top, bottom)

  gcd_divides(size, bottom)
  gcd_scales(size / common, bottom / common, common)
  equal_fractions(reduced, bottom / common, top, bottom)
}

pub proof fn over_multiple(top: Int, bottom: Int, multiple: Int) {
  require bottom > 0, multiple > 0, multiple % bottom == 0
  claim fraction(top * (multiple / bottom), multiple) == fraction(top, bottom)

  equal_fractions(top * (multiple / bottom), multiple, top, bottom)
}

pub proof fn sum_of_fractions(a: Int, b: Int, c: Int, d: Int) {
  require b != 0, d != 0
  claim fraction(a, b).plus(fraction(c, d)) == fraction(a * d + c * b, b * d)

  (x, y) = (fraction(a, b), fraction(c, d))
  big.multiply_both_sides(y.bottom * d, x.top * b, a * x.bottom)
  big.multiply_both_sides(x.bottom * b, y.top * d, c * y.bottom)
  equal_fractions(x.top * y.bottom + y.top * x.bottom, x.bottom * y.bottom, a * d + c * b, b * d)
}

pub proof fn product_of_fractions(a: Int, b: Int, c: Int, d: Int) {
  require b != 0, d != 0
  claim fraction(a, b).times(fraction(c, d)) == fraction(a * c, b * d)

  (x, y) = (fraction(a, b), fraction(c, d))
  big.multiply_both_sides(y.top * d, x.top * b, a * x.bottom)
  big.multiply_both_sides(a * x.bottom, y.top * d, c * y.bottom)
  equal_fractions(x.top * y.top, x.bottom * y.bottom, a * c, b * d)
}

pub proof fn sums_associate(a: Rational, b: Rational, c: Rational) {
  claim a.plus(b).plus(c) == a.plus(b.plus(c))

  own_fraction(a)
  own_fraction(c)
  sum_of_fractions(a.top * b.bottom + b.top * a.bottom, a.bottom * b.bottom, c.top, c.bottom)
  sum_of_fractions(a.top, a.bottom, b.top * c.bottom + c.top * b.bottom, b.bottom * c.bottom)
}

pub proof fn products_associate(a: Rational, b: Rational, c: Rational) {
  claim a.times(b).times(c) == a.times(b.times(c))

  own_fraction(a)
  own_fraction(c)
  product_of_fractions(a.top * b.top, a.bottom * b.bottom, c.top, c.bottom)
  product_of_fractions(a.top, a.bottom, b.top * c.top, b.bottom * c.bottom)
}

pub proof fn distributes(a: Rational, b: Rational, c: Rational) {
  claim a.plus(b).times(c) == a.times(c).plus(b.times(c))

  (top, bottom) = (a.top * b.bottom + b.top * a.bottom, a.bottom * b.bottom)
  own_fraction(c)
  product_of_fractions(top, bottom, c.top, c.bottom)
  sum_of_fractions(a.top * c.top, a.bottom * c.bottom, b.top * c.top, b.bottom * c.bottom)
  equal_fractions(
    top * c.top,
    bottom * c.bottom,
    top * c.top * c.bottom,
    bottom * c.bottom * c.bottom,
  )
}

// The prover uses these without being asked.

pub proof fn over_one(n: Int) {
  about fraction(n, 1)
  claim fraction(n, 1) == whole(n)

  own_fraction(whole(n))
}

pub proof fn simple_sums(a: Rational, b: Rational) {
  about a.plus(b)
  claim a.plus(b) == b.plus(a)
  claim if b == whole(0) { a.plus(b) == a }
  claim if a.bottom == 1 and b.bottom == 1 { a.plus(b) == whole(a.top + b.top) }

  own_fraction(a)
}

pub proof fn simple_products(a: Rational, b: Rational) {
  about a.times(b)
  claim a.times(b) == b.times(a)
  claim if b == whole(1) { a.times(b) == a }
  claim (a.times(b) == whole(0)) == (a == whole(0) or b == whole(0))

  own_fraction(a)
  if a.top == 0 { equal_if_crossed(a, whole(0)) }
  if b.top == 0 { equal_if_crossed(b, whole(0)) }
  if a.times(b).top == 0 { equal_if_crossed(a.times(b), whole(0)) }
}
