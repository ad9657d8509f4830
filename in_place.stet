// Arithmetic on big integers that reuses their memory, where std's would allocate each result.
//
// A limb is one 64-bit digit of a number, and the lowest comes first.

import big { Integer, Nat }

// Adds `other` to `total`.
pub inline fn add(edit total: Integer, other: Integer) {
  if total.negative != other.negative or not add_short(edit total, other.magnitude.limbs) {
    add_any(edit total, other)
  }
}

// Adds to a magnitude of up to four limbs, in straight-line code, as most steps of a table can.
// Returns false, and changes nothing, if the sum may need another limb or the sizes are far apart.
inline fn add_short(edit total: Integer, other: [u64]) -> Bool {
  size = total.magnitude.limbs.size
  if size <= 2 {
    if size == 2 { add_two(edit total, other) } else { size == 1 and add_one(edit total, other) }
  } else {
    if size == 3 { add_three(edit total, other) } else { size == 4 and add_four(edit total, other) }
  }
}

// Returns the limb that lines up with the top of a number of `size` limbs. It's none if that's all
// ones, since only then could a sum wrap around without its top limb getting smaller.
inline fn top_limb(limbs: [u64], size: Size) -> u64? {
  if limbs.size == size - 1 { return 0 }
  if limbs.size == size and limbs[size - 1] != u64.max_value() { limbs[size - 1] } else { none }
}

inline fn add_one(edit total: Integer, b: [u64]) -> Bool {
  edit a = total.magnitude.limbs
  if b.size != 1 { return false }
  sum = a[0] +% b[0]
  if sum < a[0] { return false }
  a[0] = sum
  true
}

inline fn add_two(edit total: Integer, b: [u64]) -> Bool {
  edit a = total.magnitude.limbs
  top = top_limb(b, 2) else return false
  (low, high) = split(joined(a[0], a[1]) +% joined(b[0], top))
  if high < a[1] { return false }
  (a[1], a[0]) = (high, low)
  true
}

inline fn add_three(edit total: Integer, b: [u64]) -> Bool {
  edit a = total.magnitude.limbs
  top = top_limb(b, 3) else return false
  (low, carry) = split(i128(a[0]) + b[0])
  (middle, high) = split(joined(a[1], a[2]) +% joined(b[1], top) +% i128(carry))
  if high < a[2] { return false }
  (a[2], a[1], a[0]) = (high, middle, low)
  true
}

inline fn add_four(edit total: Integer, b: [u64]) -> Bool {
  edit a = total.magnitude.limbs
  top = top_limb(b, 4) else return false
  if b[1] == u64.max_value() { return false }
  (first, second) = split(joined(a[0], a[1]) +% joined(b[0], b[1]))
  (third, fourth) = split(joined(a[2], a[3]) +% joined(b[2], top) +% i128(Int(second < a[1])))
  if fourth < a[3] { return false }
  (a[3], a[2], a[1], a[0]) = (fourth, third, second, first)
  true
}

fn add_any(edit total: Integer, other: Integer) {
  if total.negative == other.negative {
    add_limbs(edit total.magnitude.limbs, other.magnitude.limbs)
  } else if total.magnitude.compare(other.magnitude) > 0 {
    subtract_limbs(edit total.magnitude.limbs, other.magnitude.limbs)
  } else {
    total = total.add(other)
  }
}

fn add_limbs(edit total: List<u64>, other: [u64]) {
  total.grow_to(other.size, 0)
  var carry: u64 = 0
  for at, limb in other { (total[at], carry) = split(i128(total[at]) + limb + carry) }
  carry_from(edit total, other.size, carry)
}

// Adds a word to limb `first`, and carries on upward.
inline fn carry_from(edit total: List<u64>, first: Size, word: u64) {
  var carry = word, at = first
  while carry != 0 {
    if at == total.size { return total.push(carry) }
    (total[at], carry) = split(i128(total[at]) + carry)
    at += 1
  }
}

// `other` has to be the smaller.
fn subtract_limbs(edit total: List<u64>, other: [u64]) {
  var borrow: i128 = 0
  for at, edit limb in total {
    difference = i128(limb) - (if at < other.size { other[at] } else { 0 }) + borrow
    (limb, borrow) = (u64.wrap(difference), difference >> 64)
  }

  while total.last() == 0 { _ = total.pop() }
}

// Beyond this many limbs in both factors, std's multiplication has a faster method.
const max_schoolbook_limbs = 16

// Adds the product of `a` and `b` to `total`.
pub fn add_product(edit total: Integer, a: Integer, b: Integer) {
  (left, right) = (a.magnitude.limbs[..], b.magnitude.limbs[..])
  (short, long) = if left.size < right.size { (left, right) } else { (right, left) }
  if short.is_empty() { return }
  if total.negative == (a.negative != b.negative) and short.size <= max_schoolbook_limbs {
    add_product_of_limbs(edit total.magnitude.limbs, short, long)
  } else {
    add_any(edit total, a.mul(b))
  }
}

inline fn add_product_of_limbs(edit total: List<u64>, short: [u64], long: [u64]) {
  if total.size < short.size + long.size - 1 { total.grow_to(short.size + long.size - 1, 0) }
  for shift, factor in short {
    var carry: u64 = 0
    for at, limb in long {
      // This is below 2^128, though it may wrap into the sign bit.
      sum = i128(factor) *% i128(limb) +% i128(total[shift + at]) +% i128(carry)
      (total[shift + at], carry) = split(sum)
    }

    carry_from(edit total, shift + long.size, carry)
  }
}

// Multiplies a number by `factor`, and then divides it by `divisor`, rounding down.
pub fn scale(edit number: Nat, factor: u64, divisor: u64) {
  require divisor > 0

  scale_limbs(edit number.limbs, factor, divisor)
}

inline fn scale_limbs(edit limbs: List<u64>, factor: u64, divisor: u64) {
  var carry: u64 = 0, remainder: u64 = 0
  for edit limb in limbs {
    (limb, carry) = split(i128(factor) *% i128(limb) +% i128(carry))
  }

  if carry != 0 { limbs.push(carry) }
  for edit limb in reverse limbs { (limb, remainder) = remainder.div_wide(limb, divisor) }
  while limbs.last() == 0 { _ = limbs.pop() }
}

// These two treat an i128 as a pair of limbs, with the low one first.
pub inline fn joined(low: u64, high: u64) -> i128 { (i128(high) <<% 64) | low }
pub inline fn split(pair: i128) -> (u64, u64) { (u64.wrap(pair), u64.wrap(pair >> 64)) }
