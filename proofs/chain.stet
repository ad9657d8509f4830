// Why a jump lands where steps would: both follow Pascal's triangle.

part of chain

// The binomial coefficient C(n, k).
pub spec fn choose(n: Int, k: Int) -> Int {
  decreases n
  claim result >= 0
  claim if k > n >= 0 { result == 0 }

  if k <= 0 { 1 } else if n <= 0 { 0 } else { choose(n - 1, k - 1) + choose(n - 1, k) }
}

pub proof fn next_in_row(n: Int, k: Int) {
  require n >= 0, k >= 0
  decreases n
  claim choose(n, k + 1) * (k + 1) == choose(n, k) * (n - k)

  if n > 0 {
    next_in_row(n - 1, k)
    if k > 0 { next_in_row(n - 1, k - 1) }
  }
}

// The first `size` binomial coefficients of n.
spec fn pascal_row(n: Int, size: Int) -> [Int] { range_list(0, size).map(k => choose(n, k)) }

spec fn is_pascal_row(row: [Int], n: Int) -> Bool {
  every k in 0..row.size { row[k] == choose(n, k) }
}

spec fn naturals(numbers: [Nat]) -> [Int] { numbers.map(number => number.value()) }

// Chains of sums.

spec fn dot(links: [Int], weights: [Int], count: Int) -> Int {
  require count <= links.size, count <= weights.size

  if count <= 0 {
    0
  } else {
    dot(links, weights, count - 1) + links[count - 1] * weights[count - 1]
  }
}

pub proof fn sum_after(links: [Int], row: [Int], steps: Int) {
  require steps >= 0, links.size <= row.size
  decreases steps
  claim if is_pascal_row(row, steps) {
    value_after(links, :add, steps) == dot(links, row, links.size)
  }

  if links.size > 0 and is_pascal_row(row, steps) {
    if steps == 0 {
      prove every count in 1..links.size + 1 { dot(links, row, count) == links[0] }
    } else {
      above = pascal_row(steps - 1, row.size)
      sum_after(links, above, steps - 1)
      sum_after(links[1..], above, steps - 1)
      prove every count in 1..links.size + 1 {
        dot(links, row, count) == dot(links, above, count) + dot(links[1..], above, count - 1)
      }
    }
  }
}

// Chains of products.

spec fn powers(links: [Int], exponents: [Int], count: Int) -> Int {
  require count <= links.size, count <= exponents.size

  if count <= 0 { return 1 }
  powers(links, exponents, count - 1) * links[count - 1].power(exponents[count - 1])
}

pub proof fn product_after(links: [Int], row: [Int], steps: Int) {
  require steps >= 0, links.size <= row.size, is_pascal_row(row, steps)
  decreases steps
  claim value_after(links, :multiply, steps) == powers(links, row, links.size)

  if links.size > 0 {
    if steps == 0 {
      prove every count in 1..links.size + 1 { powers(links, row, count) == links[0] }
    } else {
      above = pascal_row(steps - 1, row.size)
      product_after(links, above, steps - 1)
      product_after(links[1..], above, steps - 1)
      powers_of_next_row(links, above, row, steps, links.size)
    }
  }
}

proof fn powers_of_next_row(links: [Int], above: [Int], row: [Int], n: Int, count: Int) {
  require n > 0, 1 <= count <= links.size <= row.size, above.size == row.size
  require is_pascal_row(above, n - 1), is_pascal_row(row, n)
  claim powers(links, row, count)
    == powers(links, above, count) * powers(links[1..], above, count - 1)

  if count > 1 {
    powers_of_next_row(links, above, row, n, count - 1)
    prove row[count - 1] == above[count - 1] + above[count - 2]
    power_of_sum(links[count - 1], above[count - 1], above[count - 2])
  }
}

// The exponents without their lowest bits.
spec fn shifted(exponents: [Int], bits: Int) -> [Int] {
  require bits >= 0

  exponents.map(exponent => exponent / big.power(2, bits))
}

// The product of the links whose exponents have this bit.
spec fn picked(links: [Int], exponents: [Int], bit: Int, count: Int) -> Int {
  require bit >= 0, count <= links.size, count <= exponents.size

  if count <= 0 { return 1 }
  has_bit = exponents[count - 1] / big.power(2, bit) % 2 == 1
  picked(links, exponents, bit, count - 1) * if has_bit { links[count - 1] } else { 1 }
}

proof fn no_high_bits(links: [Int], exponents: [Int], bits: Int, count: Int) {
  require bits >= 0, count <= links.size, count <= exponents.size
  require every at in 0..count { 0 <= exponents[at] < big.power(2, bits) }
  claim powers(links, shifted(exponents, bits), count) == 1

  if count > 0 { no_high_bits(links, exponents, bits, count - 1) }
}

proof fn one_more_bit(links: [Int], exponents: [Int], bit: Int, count: Int) {
  require bit >= 0, count <= links.size, count <= exponents.size
  require every exponent in exponents { exponent >= 0 }

  spec high = powers(links, shifted(exponents, bit + 1), count)
  claim powers(links, shifted(exponents, bit), count)
    == high * high * picked(links, exponents, bit, count)

  if count > 0 {
    one_more_bit(links, exponents, bit, count - 1)
    square_and_multiply(links[count - 1], exponents[count - 1], bit)
  }
}

proof fn square_and_multiply(base: Int, exponent: Int, bit: Int) {
  require exponent >= 0, bit >= 0

  spec low = exponent / big.power(2, bit)
  spec high = exponent / big.power(2, bit + 1)
  claim base.power(low) == base.power(high) * base.power(high) * if low % 2 == 1 { base } else { 1 }

  power_of_sum(base, high, high)
}
