// Exact numbers that fit in machine words, which are far cheaper to work with than big ones.

import big { Integer }
import ./in_place { joined, split }

// The numerator's magnitude is below 2^127, and is kept as two limbs.
pub data Ratio { is_negative: Bool, low: u64, high: u64, denominator: u64 }

pub fn Ratio.numerator(self) -> i128 {
  if @is_negative { -joined(@low, @high) } else { joined(@low, @high) }
}

// Returns a ratio in lowest terms. The denominator mustn't be 0.
pub fn Ratio.new(numerator: i128, denominator: u64) -> Ratio {
  magnitude = numerator.abs()
  common = if denominator == 1 { 1 } else { denominator.gcd(u64(magnitude % denominator)) }
  (low, high) = split(if common == 1 { magnitude } else { magnitude / common })
  Ratio { is_negative: numerator < 0, low, high, denominator: denominator / common }
}

// Returns the numerator that goes with a multiple of the denominator, unless it's too large.
pub fn Ratio.numerator_over(self, denominator: u64) -> i128? {
  product(@numerator(), denominator / @denominator)
}

// The same as `checked_mul`, but quicker for factors of one word.
pub inline fn product(a: i128, b: i128) -> i128? {
  (short_a, short_b) = (Int.wrap(a), Int.wrap(b))
  if short_a == a and short_b == b { i128(short_a) * short_b } else { a.checked_mul(b) }
}

pub fn least_common_multiple(a: u64, b: u64) -> u64? {
  if a % b == 0 { a } else { a.checked_mul(b / a.gcd(b)) }
}

// Returns this number over a denominator, unless it's too large.
pub inline fn ratio_of(number: Integer, denominator: u64) -> Ratio? {
  (low, high): (u64, u64) = match number.magnitude.limbs {
    [] => (0, 0)
    [only] => (only, 0)
    [first, second] if second < (1 << 63) => (first, second)
    else => return none
  }

  Ratio { is_negative: number.negative, low, high, denominator }
}

// Changes a big integer without giving up its memory.
pub inline fn Ratio.copy_numerator(self, edit number: Integer) {
  edit limbs = number.magnitude.limbs
  if limbs.size == 1 and @high == 0 and @low != 0 {
    limbs[0] = @low
  } else if limbs.size == 2 and @high != 0 {
    (limbs[1], limbs[0]) = (@high, @low)
  } else {
    number.negative = false
    assign_limbs(edit number.magnitude.limbs, @low, @high)
  }

  number.negative = @is_negative
}

// The number has to be positive, and have one limb.
pub inline fn Ratio.copy_denominator(self, edit number: Integer) {
  number.magnitude.limbs[0] = @denominator
}

inline fn assign_limbs(edit limbs: List<u64>, low: u64, high: u64) {
  limbs.clear()
  if (low | high) != 0 { limbs.push(low) }
  if high != 0 { limbs.push(high) }
}
