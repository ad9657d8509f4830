// Exact numbers that fit in machine words, which are far cheaper to work with than big ones.

import big { Integer }
import ./in_place { joined, split }
import ./rational { Rational, are_coprime, exact_division, gcd, over }

// The numerator's magnitude is below 2^127, and is kept as two limbs.
pub data Ratio { is_negative: Bool, low: u64, high: u64, denominator: u64 }

pub spec fn Ratio.is_valid(self) -> Bool { @high < (1 << 63) and @denominator > 0 }

pub spec fn Ratio.top(self) -> Int {
  if @is_negative { -(@low + (@high << 64)) } else { @low + (@high << 64) }
}

pub spec fn Ratio.value(self) -> Rational { over(@top(), @denominator) }

pub fn Ratio.numerator(self) -> i128 {
  claim if @is_valid() { result == @top() }

  if @is_negative { -joined(@low, @high) } else { joined(@low, @high) }
}

// Returns a ratio in lowest terms.
pub fn Ratio.new(numerator: i128, denominator: u64) -> Ratio {
  require denominator > 0
  claim result.is_valid() and result.value() == over(numerator, denominator)
  claim are_coprime(result.top(), result.denominator) and result.denominator <= denominator

  magnitude = numerator.abs()
  common = if denominator == 1 {
    1
  } else {
    greatest_common_divisor(denominator, u64(magnitude % denominator))
  }

  // Taking the remainder was the first step of Euclid's rule.
  prove common == gcd(magnitude, denominator)
  proof rational.cancel_gcd(numerator, denominator)
  (low, high) = split(if common == 1 { magnitude } else { magnitude / common })
  Ratio { is_negative: numerator < 0, low, high, denominator: denominator / common }
}

// Returns the numerator that goes with a multiple of the denominator, unless it's too large.
pub fn Ratio.numerator_over(self, denominator: u64) -> i128? {
  spec is_multiple = @is_valid() and denominator > 0 and denominator % @denominator == 0
  claim if is_multiple and result is some(top) { over(top, denominator) == @value() }

  proof if is_multiple { rational.over_multiple(@top(), @denominator, denominator) }
  product(@numerator(), denominator / @denominator)
}

// The same as `checked_mul`, but quicker for factors of one word.
pub inline fn product(a: i128, b: i128) -> i128? {
  claim if result is some(number) { number == a * b }
  claim (result is not none) == (i128.min_value() <= a * b <= i128.max_value())

  (short_a, short_b) = (Int.wrap(a), Int.wrap(b))
  if short_a == a and short_b == b { i128(short_a) * short_b } else { a.checked_mul(b) }
}

// Returns none if it's too large.
pub fn least_common_multiple(a: u64, b: u64) -> u64? {
  claim if a > 0 and b > 0 and result is some(multiple) {
    0 < multiple <= a * b and multiple % a == 0 and multiple % b == 0
  }

  if a % b == 0 { return a }
  common = greatest_common_divisor(a, b)
  proof {
    rational.gcd_divides(a, b)
    exact_division(a * (b / common), a, b / common)
  }

  a.checked_mul(b / common)
}

// Unlike std's `gcd`, this claims what its result is. It only shifts and subtracts, which takes
// half as long as dividing.
fn greatest_common_divisor(a: u64, b: u64) -> u64 {
  claim result == gcd(a, b)

  if a == 0 or b == 0 { return max(a, b) }
  var first = odd_part(a), second = odd_part(b)
  proof rational.gcd_with_twos(first, a.trailing_zeros(), second, b.trailing_zeros())
  spec odd_gcd = gcd(first, second)
  while first != second {
    invariant first % 2 == 1 and second % 2 == 1 and gcd(first, second) == odd_gcd
    decreases max(first, second)

    (small, large) = (min(first, second), max(first, second))

    // Either difference has as many twos, so counting them doesn't have to wait for the comparison.
    twos = (first -% second).trailing_zeros() & 63
    rest = (large -% small) >> twos
    prove twos == (large - small).trailing_zeros() by bits
    prove rest == odd_part(large - small)
    proof {
      rational.gcd_commutes(first, second)
      rational.gcd_of_difference(small, large)
      rational.gcd_with_twos(small, 0, rest, twos)
    }

    (first, second) = (small, rest)
  }

  first << min(a.trailing_zeros(), b.trailing_zeros())
}

pub inline fn odd_part(n: u64) -> u64 {
  require n > 0
  claim result % 2 == 1 and result <= n and result << n.trailing_zeros() == n

  n >> n.trailing_zeros()
}

// Returns this number over a denominator, unless it's too large.
pub inline fn ratio_of(number: Integer, denominator: u64) -> Ratio? {
  claim if result is some(ratio) {
    ratio.top() == number.value()
      and ratio.denominator == denominator
      and (denominator == 0 or ratio.is_valid())
  }

  (low, high): (u64, u64) = match number.magnitude.limbs {
    [] => (0, 0)
    [only] => (only, 0)
    [first, second] if second < (1 << 63) => (first, second)
    else => return none
  }

  Ratio { is_negative: number.negative, low, high, denominator }
}

// Changes a big integer without giving up its memory.
pub inline fn Ratio.copy_numerator(self, edit number: Integer) {
  claim number.value() == @top()

  edit limbs = number.magnitude.limbs
  if limbs.size == 1 and @high == 0 and @low != 0 {
    limbs[0] = @low
  } else if limbs.size == 2 and @high != 0 {
    (limbs[1], limbs[0]) = (@high, @low)
  } else {
    number.negative = false
    assign_limbs(edit number.magnitude.limbs, @low, @high)
  }

  number.negative = @is_negative
}

pub inline fn Ratio.copy_denominator(self, edit number: Integer) {
  require number.magnitude.limbs.size == 1
  claim if (old number).value() > 0 { number.value() == @denominator and @denominator > 0 }

  number.magnitude.limbs[0] = @denominator
}

inline fn assign_limbs(edit limbs: List<u64>, low: u64, high: u64) {
  limbs.clear()
  if (low | high) != 0 { limbs.push(low) }
  if high != 0 { limbs.push(high) }
}
