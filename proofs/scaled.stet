// Why multiplying by a prime's inverse divides by it, and why that ends in lowest terms.

part of scaled

// The product of the factors' powers.
spec fn product_of(factors: [Factor]) -> Int {
  claim result > 0

  first = factors.first() else return 1
  Int(first.of.prime).power(first.power) * product_of(factors[1..])
}

proof fn one_more_factor(factors: [Factor], last: Factor) {
  claim product_of(factors + [last]) == product_of(factors) * Int(last.of.prime).power(last.power)

  if factors.size > 0 {
    one_more_factor(factors[1..], last)
    prove (factors + [last])[1..] == factors[1..] + [last]
  }
}

// If the inverse undoes the prime in arithmetic modulo `size`, then `n` times it is the one number
// below `size` that the prime takes to `n`, give or take a multiple of `size`.
proof fn inverse_divides(prime: Int, inverse: Int, size: Int, n: Int, image: Int) {
  require prime > 1, 0 <= n < size, inverse * prime % size == 1, inverse >= 0
  require image == n * inverse % size
  claim (image * prime < size) == (n % prime == 0)
  claim if n % prime == 0 { image * prime == n }

  (laps, turns) = (inverse * prime / size, n * inverse / size)
  big.multiply_both_sides(n, inverse * prime, laps * size + 1)
  big.multiply_both_sides(prime, n * inverse, turns * size + image)
  big.division_is_unique(image * prime, size, n * laps - turns * prime, n)
  if image * prime < size { exact_division(n, prime, image) }
  if n % prime == 0 {
    quotient = n / prime
    big.multiply_both_sides(quotient, inverse * prime, laps * size + 1)
  }
}

proof fn divides_one_limb(prime: Prime, n: u64) {
  spec image = n *% u64.wrap(prime.inverse)
  claim (image <= prime.max_limb) == (n % prime.prime == 0)
  claim if n % prime.prime == 0 { image * prime.prime == n }

  inverse_divides(prime.prime, u64.wrap(prime.inverse), 1 << 64, n, image)
}

proof fn divides_two_limbs(prime: Prime, n: i128) {
  require 0 <= n <= (1 << 126)

  spec image = n *% prime.inverse
  claim (split(image).1 < prime.max_limb) == (n % prime.prime == 0)
  claim if n % prime.prime == 0 { image * prime.prime == n }

  inverse_divides(prime.prime, unsigned(prime.inverse), 1 << 128, n, unsigned(image))
  has_room(prime.prime, prime.max_limb, split(image).0, split(image).1)
}

proof fn has_room(prime: u64, max_limb: u64, low: u64, high: u64) {
  require prime > 0, max_limb == u64.max_value() / prime
  claim if high < max_limb { (low + (high << 64)) * prime < (1 << 128) }
  claim if prime < (1 << 62) and (low + (high << 64)) * prime <= (1 << 126) { high < max_limb }
}

// Whether top / bottom is this number, and only `rest` of the bottom may still have a factor in
// common with the top.
spec fn is_cancelling(top: Int, bottom: Int, rest: Int, number: Rational) -> Bool {
  top >= 0
    and bottom > 0
    and rest > 0
    and bottom % rest == 0
    and gcd(top, bottom / rest) == 1
    and over(top, bottom) == number
}

proof fn cancel_once(top: Int, bottom: Int, prime: Int, left: Int, later: Int, number: Rational) {
  require prime > 1, left > 0, later > 0, top % prime == 0
  require is_cancelling(top, bottom, prime.power(left) * later, number)
  claim bottom % prime == 0
  claim is_cancelling(top / prime, bottom / prime, prime.power(left - 1) * later, number)

  rest = prime.power(left - 1) * later
  kept = bottom / (prime.power(left) * later)
  exact_division(bottom, prime, kept * rest)
  rational.divisor_is_coprime(top / prime, prime, kept)
  rational.equal_fractions(top / prime, bottom / prime, top, bottom)
}

proof fn keep_the_rest(top: Int, bottom: Int, prime: Int, left: Int, later: Int, number: Rational) {
  require is_prime(prime), later > 0, left == 0 or top % prime != 0
  require is_cancelling(top, bottom, prime.power(left) * later, number)
  claim is_cancelling(top, bottom, later, number)

  kept = bottom / (prime.power(left) * later)
  rational.gcd_ignores_prime(top, kept, prime, left)
}

// Shifting out the twos that both parts have leaves just the odd factors to cancel.
proof fn cancel_twos(top: Int, odd: Int, all_twos: Int, twos: Int) {
  require top >= 0, odd > 0, 0 <= twos <= all_twos, top % (1 << twos) == 0
  require twos == all_twos or top / (1 << twos) % 2 == 1

  spec bottom = odd << all_twos
  claim is_cancelling(top / (1 << twos), bottom / (1 << twos), odd, over(top, bottom))

  shift_is_power(all_twos - twos)
  exact_division(bottom, 1 << twos, odd << (all_twos - twos))
  rational.gcd_ignores_prime(top / (1 << twos), 1, 2, all_twos - twos)
  rational.equal_fractions(top / (1 << twos), bottom / (1 << twos), top, bottom)
}

proof fn shared_twos(low: u64, high: u64, all_twos: Int) {
  require 0 <= all_twos < 64

  spec twos = (low | u64(1 << all_twos)).trailing_zeros()
  spec top = low + (high << 64)
  claim twos <= all_twos and top % (1 << twos) == 0
  claim twos == all_twos or top / (1 << twos) % 2 == 1

  prove twos <= all_twos and (low >> twos) << twos == low by bits
  prove twos == all_twos or ((low >> twos) & 1) == 1 by bits
  shift_of_sum(64 - twos, twos)
  exact_division(top, 1 << twos, (low >> twos) + 2 * (high << (63 - twos)))
}

// Whether the ratio is in lowest terms, and has this magnitude.
spec fn is_reduced(ratio: Ratio, magnitude: Rational) -> Bool {
  ratio.is_valid()
    and is_cancelling(ratio.low + (ratio.high << 64), ratio.denominator, 1, magnitude)
}

proof fn with_sign(ratio: Ratio, numerator: Int, denominator: Int) {
  require denominator > 0, ratio.is_negative == (numerator < 0)
  require is_reduced(ratio, over(max(numerator, -numerator), denominator))
  claim ratio.value() == over(numerator, denominator)
    and are_coprime(ratio.top(), ratio.denominator)

  rational.numerator_scales(ratio.low + (ratio.high << 64), ratio.denominator, -1)
  rational.numerator_scales(-numerator, denominator, -1)
}

// Whether this has the same links as fractions have, from link `first` on.
spec fn ScaledChain.has_from(self, links: [Rational], first: Int) -> Bool {
  @numerators.size == links.size and every at in max(first, 0)..links.size {
    fits(@numerators[at]) and over(@numerators[at], @denominator) == links[at]
  }
}

// Whether the numerators before `done` are those of a chain's links after some steps.
spec fn ScaledChain.has_moved(self, start: [Rational], steps: Int, done: Int) -> Bool {
  done <= @numerators.size and every at in 0..done {
    fits(@numerators[at])
      and over(@numerators[at], @denominator) == link_after(start, :add, at, steps)
  }
}

proof fn one_more_product(total: Int, numerator: Int, weight: Int, denominator: Int) {
  require denominator > 0
  claim over(total + numerator * weight, denominator)
    == over(total, denominator).plus(over(numerator, denominator).times(integer(weight)))

  rational.numerator_scales(numerator, denominator, weight)
  rational.numerators_add(total, numerator * weight, denominator)
}
