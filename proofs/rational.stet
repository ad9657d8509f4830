// The rationals obey the usual laws.

part of rational

pub proof fn gcd_divides(a: Int, b: Int) {
  require a >= 0, b >= 0, a > 0 or b > 0
  decreases b
  claim a == a / gcd(a, b) * gcd(a, b) and b == b / gcd(a, b) * gcd(a, b)

  if b > 0 {
    gcd_divides(b, a % b)
    common = gcd(a, b)
    exact_division(a, common, a / b * (b / common) + a % b / common)
  }
}

pub proof fn exact_division(n: Int, divisor: Int, quotient: Int) {
  require divisor > 0, n == quotient * divisor
  claim n / divisor == quotient and n % divisor == 0
}

proof fn gcd_scales(a: Int, b: Int, factor: Int) {
  require a >= 0, b >= 0, factor > 0
  decreases b
  claim gcd(a * factor, b * factor) == gcd(a, b) * factor

  if b > 0 { gcd_scales(b, a % b, factor) }
}

// Every common divisor divides the greatest one.
proof fn divides_gcd(a: Int, b: Int, divisor: Int) {
  require a >= 0, b >= 0, divisor > 0, a % divisor == 0, b % divisor == 0
  claim gcd(a, b) % divisor == 0

  gcd_scales(a / divisor, b / divisor, divisor)
}

proof fn divides_both(a: Int, b: Int) {
  require a >= 0, b >= 0, a > 0 or b > 0
  claim a % gcd(a, b) == 0 and b % gcd(a, b) == 0
}

pub proof fn gcd_commutes(a: Int, b: Int) {
  require a >= 0, b >= 0
  claim gcd(a, b) == gcd(b, a)
}

pub proof fn gcd_of_difference(small: Int, large: Int) {
  require 0 < small <= large
  claim gcd(small, large - small) == gcd(small, large)

  gcd_commutes(small, large - small)
}

// A factor that `a` has nothing in common with changes no common divisor.
pub proof fn gcd_ignores(a: Int, b: Int, factor: Int) {
  require a >= 0, b > 0, factor > 0, gcd(a, factor) == 1
  claim gcd(a, b * factor) == gcd(a, b)

  (with_it, without_it) = (gcd(a, b * factor), gcd(a, b))
  divides_both(a, b * factor)
  gcd_scales(a, factor, b)
  divides_gcd(a * b, factor * b, with_it)
  divides_gcd(a, b, with_it)
  divides_gcd(a, b * factor, without_it)
}

pub inline spec fn is_prime(n: Int) -> Bool {
  n > 1 and every divisor in 2..n { n % divisor != 0 }
}

pub proof fn gcd_ignores_prime(a: Int, b: Int, prime: Int, count: Int) {
  require a >= 0, b > 0, is_prime(prime), count <= 0 or a % prime != 0
  decreases count
  claim prime.power(count) > 0 and gcd(a, b * prime.power(count)) == gcd(a, b)

  if count > 0 {
    gcd_ignores_prime(a, b, prime, count - 1)
    divides_both(a, prime)
    gcd_ignores(a, b * prime.power(count - 1), prime)
  }
}

// What has nothing in common with a number has nothing in common with its divisors.
pub proof fn divisor_is_coprime(a: Int, factor: Int, b: Int) {
  require a >= 0, factor > 0, b > 0, gcd(a * factor, b) == 1
  claim gcd(a, b) == 1

  divides_both(a, b)
  divides_gcd(a * factor, b, gcd(a, b))
}

// The greatest common divisor of two odd numbers times powers of two.
pub proof fn gcd_with_twos(a: Int, a_twos: Int, b: Int, b_twos: Int) {
  require a > 0, b > 0, a % 2 == 1, b % 2 == 1, a_twos >= 0, b_twos >= 0

  spec shared = min(a_twos, b_twos)
  claim gcd(a << a_twos, b << b_twos) == gcd(a, b) << shared

  (a_rest, b_rest) = (a << (a_twos - shared), b << (b_twos - shared))
  shift_of_sum(a_twos - shared, shared)
  shift_of_sum(b_twos - shared, shared)
  shift_is_power(a_twos - shared)
  shift_is_power(b_twos - shared)
  gcd_scales(a_rest, b_rest, 1 << shared)
  gcd_ignores_prime(a, b, 2, b_twos - shared)
  gcd_ignores_prime(b, a, 2, a_twos - shared)
  gcd_commutes(a_rest, b)
  gcd_commutes(a, b)
}

pub proof fn equal_if_crossed(a: Rational, b: Rational) {
  require a.top * b.bottom == b.top * a.bottom
  claim a == b

  gcd_scales(max(a.top, -a.top), a.bottom, b.bottom)
  gcd_scales(max(b.top, -b.top), b.bottom, a.bottom)
  prove max(a.top, -a.top) * b.bottom == max(b.top, -b.top) * a.bottom
}

pub proof fn is_fraction(number: Rational, top: Int, bottom: Int) {
  require bottom != 0, number.top * bottom == top * number.bottom
  claim number == over(top, bottom)

  other = over(top, bottom)
  equal_if_crossed(number, other)
}

pub proof fn own_fraction(number: Rational) { claim number == over(number.top, number.bottom) }

pub proof fn equal_fractions(a: Int, b: Int, c: Int, d: Int) {
  require b != 0, d != 0, a * d == c * b
  claim over(a, b) == over(c, d)

  number = over(a, b)
  is_fraction(number, c, d)
}

// Dividing both parts by their greatest common divisor puts a fraction in lowest terms.
pub proof fn cancel_gcd(top: Int, bottom: Int) {
  require bottom > 0

  spec size = max(top, -top)
  spec common = gcd(size, bottom)
  spec reduced = if top < 0 { -(size / common) } else { size / common }
  claim 0 < bottom / common <= bottom and are_coprime(reduced, bottom / common)
  claim over(reduced, bottom / common) == over(top, bottom)

  gcd_divides(size, bottom)
  equal_fractions(reduced, bottom / common, top, bottom)
}

pub proof fn over_multiple(top: Int, bottom: Int, multiple: Int) {
  require bottom > 0, multiple > 0, multiple % bottom == 0
  claim over(top * (multiple / bottom), multiple) == over(top, bottom)

  equal_fractions(top * (multiple / bottom), multiple, top, bottom)
}

pub proof fn sum_of_fractions(a: Int, b: Int, c: Int, d: Int) {
  require b != 0, d != 0
  claim over(a, b).plus(over(c, d)) == over(a * d + c * b, b * d)

  (x, y) = (over(a, b), over(c, d))
  equal_fractions(x.top * y.bottom + y.top * x.bottom, x.bottom * y.bottom, a * d + c * b, b * d)
}

pub proof fn product_of_fractions(a: Int, b: Int, c: Int, d: Int) {
  require b != 0, d != 0
  claim over(a, b).times(over(c, d)) == over(a * c, b * d)

  (x, y) = (over(a, b), over(c, d))
  equal_fractions(x.top * y.top, x.bottom * y.bottom, a * c, b * d)
}

pub proof fn numerators_add(a: Int, b: Int, bottom: Int) {
  require bottom != 0
  claim over(a, bottom).plus(over(b, bottom)) == over(a + b, bottom)

  sum_of_fractions(a, bottom, b, bottom)
  equal_fractions(a * bottom + b * bottom, bottom * bottom, a + b, bottom)
}

pub proof fn numerators_subtract(a: Int, b: Int, bottom: Int, difference: Rational) {
  require bottom != 0, over(a, bottom) == over(b, bottom).plus(difference)
  claim difference == over(a - b, bottom)

  numerators_add(-b, a, bottom)
  equal_fractions(0, bottom, 0, 1)
  sums_associate(over(-b, bottom), over(b, bottom), difference)
}

pub proof fn numerator_scales(top: Int, bottom: Int, factor: Int) {
  require bottom != 0
  claim over(top, bottom).times(integer(factor)) == over(top * factor, bottom)

  product_of_fractions(top, bottom, factor, 1)
}

pub proof fn sums_associate(a: Rational, b: Rational, c: Rational) {
  claim a.plus(b).plus(c) == a.plus(b.plus(c))

  own_fraction(c)
  sum_of_fractions(a.top * b.bottom + b.top * a.bottom, a.bottom * b.bottom, c.top, c.bottom)
  sum_of_fractions(a.top, a.bottom, b.top * c.bottom + c.top * b.bottom, b.bottom * c.bottom)
}

pub proof fn products_associate(a: Rational, b: Rational, c: Rational) {
  claim a.times(b).times(c) == a.times(b.times(c))

  own_fraction(a)
  own_fraction(c)
  product_of_fractions(a.top * b.top, a.bottom * b.bottom, c.top, c.bottom)
  product_of_fractions(a.top, a.bottom, b.top * c.top, b.bottom * c.bottom)
}

pub proof fn distributes(a: Rational, b: Rational, c: Rational) {
  claim a.plus(b).times(c) == a.times(c).plus(b.times(c))

  (top, bottom) = (a.top * b.bottom + b.top * a.bottom, a.bottom * b.bottom)
  own_fraction(c)
  product_of_fractions(top, bottom, c.top, c.bottom)
  sum_of_fractions(a.top * c.top, a.bottom * c.bottom, b.top * c.top, b.bottom * c.bottom)
  equal_fractions(
    top * c.top,
    bottom * c.bottom,
    top * c.top * c.bottom,
    bottom * c.bottom * c.bottom,
  )
}

pub proof fn zero_has_top_zero(number: Rational) {
  claim (number == integer(0)) == (number.top == 0)
}

// A quotient is the one number that gives `a` when it's multiplied by `b`.
pub proof fn quotient_undoes(domain: Domain, a: Rational, b: Rational, number: Rational) {
  claim (domain.quotient(a, b) == number)
    == (b != integer(0) and domain.has(number) and number.times(b) == a)

  zero_has_top_zero(b)
  if b.top != 0 {
    (top, bottom) = (number.top * b.top, number.bottom * b.bottom)
    if number.times(b) == a { is_fraction(number, a.top * b.bottom, a.bottom * b.top) }
    if domain.quotient(a, b) == number { is_fraction(a, top, bottom) }
  }
}

pub proof fn quotient_of_fractions(a: Int, b: Int, c: Int, d: Int) {
  require b != 0, d != 0
  claim Domain.rationals.quotient(over(a, b), over(c, d))
    == if c == 0 { none } else { over(a * d, b * c) }

  zero_has_top_zero(over(c, d))
  if c != 0 {
    product_of_fractions(a * d, b * c, c, d)
    equal_fractions(a * d * c, b * c * d, a, b)
    quotient_undoes(:rationals, over(a, b), over(c, d), over(a * d, b * c))
  }
}

pub proof fn quotient_of_integers(a: Int, b: Int, quotient: Int, remainder: Int) {
  require a == quotient * b + remainder, max(remainder, -remainder) < max(b, -b)
  claim Domain.integers.quotient(integer(a), integer(b))
    == if remainder == 0 { integer(quotient) } else { none }

  quotient_undoes(:integers, integer(a), integer(b), integer(quotient))
  if Domain.integers.quotient(integer(a), integer(b)) is some(other) { prove other.top == quotient }
}

pub proof fn power_of_fraction(top: Int, bottom: Int, exponent: Int) {
  require bottom > 0
  decreases exponent
  claim bottom.power(exponent) > 0
  claim over(top, bottom).power(exponent) == over(top.power(exponent), bottom.power(exponent))

  if exponent > 0 {
    power_of_fraction(top, bottom, exponent - 1)
    product_of_fractions(top.power(exponent - 1), bottom.power(exponent - 1), top, bottom)
  }
}

pub proof fn power_of_integer(n: Int, exponent: Int) {
  claim integer(n).power(exponent) == integer(n.power(exponent))
}

pub proof fn exponents_add(base: Rational, m: Int, n: Int) {
  require m >= 0, n >= 0
  decreases n
  claim base.power(m + n) == base.power(m).times(base.power(n))

  if n > 0 {
    exponents_add(base, m, n - 1)
    products_associate(base.power(m), base.power(n - 1), base)
  }
}

pub proof fn power_by_squaring(base: Rational, exponent: Int) {
  require exponent >= 0
  decreases exponent

  spec even = base.times(base).power(exponent / 2)
  claim base.power(exponent) == if exponent % 2 == 0 { even } else { even.times(base) }

  if exponent % 2 == 1 {
    power_by_squaring(base, exponent - 1)
  } else if exponent > 0 {
    power_by_squaring(base, exponent - 2)
    products_associate(base.power(exponent - 2), base, base)
  }
}

// Dividing by a number is multiplying by its inverse, if it has one.
pub proof fn quotient_by_inverse(domain: Domain, a: Rational, b: Rational) {
  require domain.has(a)
  claim if domain.quotient(integer(1), b) is some(inverse) {
    domain.quotient(a, b) == a.times(inverse)
  }

  claim if domain == :rationals {
    (domain.quotient(a, b) is none) == (domain.quotient(integer(1), b) is none)
  }

  if domain.quotient(integer(1), b) is some(inverse) {
    quotient_undoes(domain, integer(1), b, inverse)
    products_associate(a, inverse, b)
  }
}

proof fn cancels(a: Rational, b: Rational, factor: Rational) {
  require factor != integer(0), a.times(factor) == b.times(factor)
  claim a == b

  quotient_undoes(:rationals, a.times(factor), factor, a)
  quotient_undoes(:rationals, a.times(factor), factor, b)
}

pub proof fn power_stays_in(domain: Domain, base: Rational, exponent: Int) {
  require domain.has(base)
  claim domain.has(base.power(exponent))
  claim (base.power(exponent) == integer(0)) == (base == integer(0) and exponent > 0)
}

pub proof fn answers_are_in(domain: Domain, a: Rational, b: Rational) {
  require domain.has(a)
  claim if domain.quotient(a, b) is some(number) { domain.has(number) }
  claim if domain.raised(a, b) is some(number) { domain.has(number) }

  power_stays_in(domain, a, b.top)
}

// The power `up - down` is the one number that gives the power `up` when it's multiplied by the
// power `down`.
proof fn raised_undoes(domain: Domain, base: Rational, up: Int, down: Int, number: Rational) {
  require up >= 0, down >= 0, domain.has(base), base != integer(0) or down == 0
  claim (domain.raised(base, integer(up - down)) == number)
    == (domain.has(number) and number.times(base.power(down)) == base.power(up))

  (shared, rest) = (base.power(min(up, down)), base.power(max(up - down, down - up)))
  exponents_add(base, max(up - down, down - up), min(up, down))
  power_stays_in(domain, base, min(up, down))
  power_stays_in(domain, base, max(up - down, down - up))
  if up >= down {
    if number.times(shared) == rest.times(shared) { cancels(number, rest, shared) }
  } else {
    quotient_undoes(domain, integer(1), rest, number)
    products_associate(number, rest, shared)
    if number.times(rest).times(shared) == shared {
      cancels(number.times(rest), integer(1), shared)
    }
  }
}

// Wherever two powers exist, so does the power of the exponents' sum, and it's their product.
pub proof fn raised_adds(domain: Domain, base: Rational, m: Rational, n: Rational) {
  require domain.has(base)
  claim domain.raised(base, integer(0)) == integer(1)
  claim if domain.raised(base, m) is some(a) and domain.raised(base, n) is some(b) {
    domain.raised(base, m.plus(n)) == a.times(b)
  }

  if domain.raised(base, m) is some(a) and domain.raised(base, n) is some(b) {
    (m_up, m_down, n_up, n_down) = (max(m.top, 0), max(-m.top, 0), max(n.top, 0), max(-n.top, 0))
    raised_undoes(domain, base, m_up, m_down, a)
    raised_undoes(domain, base, n_up, n_down, b)
    raised_undoes(domain, base, m_up + n_up, m_down + n_down, a.times(b))
    exponents_add(base, m_up, n_up)
    exponents_add(base, m_down, n_down)
    links.interchange(:multiply, a, b, base.power(m_down), base.power(n_down))
  }
}

// The prover uses these without being asked.

pub proof fn over_one(n: Int) {
  about over(n, 1)
  claim over(n, 1) == integer(n)
}

pub proof fn simple_sums(a: Rational, b: Rational) {
  about a.plus(b)
  claim a.plus(b) == b.plus(a)
  claim if b == integer(0) { a.plus(b) == a }
  claim if a.bottom == 1 and b.bottom == 1 { a.plus(b) == integer(a.top + b.top) }
}

pub proof fn simple_products(a: Rational, b: Rational) {
  about a.times(b)
  claim a.times(b) == b.times(a)
  claim if b == integer(1) { a.times(b) == a }
  claim if a.bottom == 1 and b.bottom == 1 { a.times(b) == integer(a.top * b.top) }
  claim (a.times(b) == integer(0)) == (a == integer(0) or b == integer(0))

  zero_has_top_zero(a)
  zero_has_top_zero(b)
  zero_has_top_zero(a.times(b))
}
