// The binomial coefficients of a jump, and the bits of a product of powers.

part of chain

// The binomial coefficient C(n, k).
pub spec fn choose(n: Int, k: Int) -> Int {
  decreases n
  claim result >= 0
  claim if k > n >= 0 { result == 0 }

  if k <= 0 { 1 } else if n <= 0 { 0 } else { choose(n - 1, k - 1) + choose(n - 1, k) }
}

pub proof fn next_in_row(n: Int, k: Int) {
  require n >= 0, k >= 0
  decreases n
  claim choose(n, k + 1) * (k + 1) == choose(n, k) * (n - k)

  if n > 0 {
    next_in_row(n - 1, k)
    if k > 0 { next_in_row(n - 1, k - 1) }
  }
}

spec fn naturals(numbers: [Nat]) -> [Int] { numbers.map(number => number.value()) }

spec fn counts_in<N: Arithmetic>(weights: [N]) -> [Int] { weights.map(weight => exact(weight).top) }

spec fn powers(links: [Rational], exponents: [Int], count: Int) -> Rational {
  require count <= links.size, count <= exponents.size

  combination(:multiply, links, exponents, count)
}

// The exponents without their lowest bits.
spec fn shifted(exponents: [Int], bits: Int) -> [Int] {
  require bits >= 0

  exponents.map(exponent => exponent / big.power(2, bits))
}

// The product of the links whose exponents have this bit.
spec fn picked(links: [Rational], exponents: [Int], bit: Int, count: Int) -> Rational {
  require bit >= 0, count <= links.size, count <= exponents.size

  if count <= 0 { return integer(1) }
  has_bit = exponents[count - 1] / big.power(2, bit) % 2 == 1
  picked(links, exponents, bit, count - 1)
    .times(if has_bit { links[count - 1] } else { integer(1) })
}

proof fn no_high_bits(links: [Rational], exponents: [Int], bits: Int, count: Int) {
  require bits >= 0, count <= links.size, count <= exponents.size
  require every at in 0..count { 0 <= exponents[at] < big.power(2, bits) }
  claim powers(links, shifted(exponents, bits), count) == integer(1)

  if count > 0 { no_high_bits(links, exponents, bits, count - 1) }
}

proof fn one_more_bit(links: [Rational], exponents: [Int], bit: Int, count: Int) {
  require bit >= 0, count <= links.size, count <= exponents.size
  require every exponent in exponents { exponent >= 0 }

  spec high = powers(links, shifted(exponents, bit + 1), count)
  claim powers(links, shifted(exponents, bit), count)
    == high.times(high.times(picked(links, exponents, bit, count)))

  if count > 0 {
    one_more_bit(links, exponents, bit, count - 1)
    base = links[count - 1]
    before = powers(links, shifted(exponents, bit + 1), count - 1)
    chosen = picked(links, exponents, bit, count - 1)
    half = base.power(exponents[count - 1] / big.power(2, bit + 1))
    odd = if exponents[count - 1] / big.power(2, bit) % 2 == 1 { base } else { integer(1) }
    square_and_multiply(base, exponents[count - 1], bit)
    interchange(:multiply, before, before.times(chosen), half, half.times(odd))
    interchange(:multiply, before, chosen, half, odd)
  }
}

proof fn square_and_multiply(base: Rational, exponent: Int, bit: Int) {
  require exponent >= 0, bit >= 0

  spec low = exponent / big.power(2, bit)
  spec high = exponent / big.power(2, bit + 1)
  claim base.power(low)
    == base.power(high).times(base.power(high).times(if low % 2 == 1 { base } else { integer(1) }))

  big.division_by_product(exponent, big.power(2, bit), 2)
  rational.exponents_add(base, high, high + low % 2)
}
