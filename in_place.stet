// Arithmetic on big integers that reuses their memory, where std's would allocate each result.
//
// A limb is one 64-bit digit of a number, and the lowest comes first.

part proofs/in_place

import big { Integer, Nat, limbs_value }

// Adds `other` to `total`.
pub inline fn add(edit total: Integer, other: Integer) {
  claim total.value() == (old total).value() + other.value()

  if total.negative != other.negative or not add_short(edit total, other.magnitude.limbs) {
    add_any(edit total, other)
  }
}

// Adds to a magnitude of up to four limbs, in straight-line code, as most steps of a table can.
// Returns false, and changes nothing, if the sum may need another limb or the sizes are far apart.
inline fn add_short(edit total: Integer, other: [u64]) -> Bool {
  claim is_added_if(result, old total, other, total)

  size = total.magnitude.limbs.size
  if size <= 2 {
    if size == 2 { add_two(edit total, other) } else { size == 1 and add_one(edit total, other) }
  } else {
    if size == 3 { add_three(edit total, other) } else { size == 4 and add_four(edit total, other) }
  }
}

// Returns the limb that lines up with the top of a number of `size` limbs. It's none if that's all
// ones, since only then could a sum wrap around without its top limb getting smaller.
inline fn top_limb(limbs: [u64], size: Size) -> u64? {
  if limbs.size == size - 1 { return 0 }
  if limbs.size == size and limbs[size - 1] != u64.max_value() { limbs[size - 1] } else { none }
}

inline fn add_one(edit total: Integer, b: [u64]) -> Bool {
  proved require total.magnitude.limbs.size == 1
  claim is_added_if(result, old total, b, total)

  edit a = total.magnitude.limbs
  if b.size != 1 { return false }
  sum = a[0] +% b[0]
  if sum < a[0] { return false }
  a[0] = sum
  true
}

inline fn add_two(edit total: Integer, b: [u64]) -> Bool {
  proved require total.magnitude.limbs.size == 2
  claim is_added_if(result, old total, b, total)

  edit a = total.magnitude.limbs
  top = top_limb(b, 2) else return false
  (low, high) = split(joined(a[0], a[1]) +% joined(b[0], top))
  if high < a[1] { return false }
  (a[1], a[0]) = (high, low)
  true
}

inline fn add_three(edit total: Integer, b: [u64]) -> Bool {
  proved require total.magnitude.limbs.size == 3
  claim is_added_if(result, old total, b, total)

  edit a = total.magnitude.limbs
  top = top_limb(b, 3) else return false
  (low, carry) = split(i128(a[0]) + b[0])
  (middle, high) = split(joined(a[1], a[2]) +% joined(b[1], top) +% i128(carry))
  if high < a[2] { return false }
  prove low + (middle << 64) + (high << 128) == short_value(a) + short_value(b)
  proof { written_out(b) }

  (a[2], a[1], a[0]) = (high, middle, low)
  true
}

inline fn add_four(edit total: Integer, b: [u64]) -> Bool {
  proved require total.magnitude.limbs.size == 4
  claim is_added_if(result, old total, b, total)

  edit a = total.magnitude.limbs
  top = top_limb(b, 4) else return false
  if b[1] == u64.max_value() { return false }
  (first, second) = split(joined(a[0], a[1]) +% joined(b[0], b[1]))
  (third, fourth) = split(joined(a[2], a[3]) +% joined(b[2], top) +% i128(Int(second < a[1])))
  if fourth < a[3] { return false }
  spec carry = Int(second < a[1])
  prove first + (second << 64) + (carry << 128) == a[0] + b[0] + ((a[1] + b[1]) << 64)
  prove third + (fourth << 64) == a[2] + b[2] + ((a[3] + top) << 64) + carry
  proof { written_out(b) }

  (a[3], a[2], a[1], a[0]) = (fourth, third, second, first)
  true
}

fn add_any(edit total: Integer, other: Integer) {
  claim total.value() == (old total).value() + other.value()

  if total.negative == other.negative {
    add_limbs(edit total.magnitude.limbs, other.magnitude.limbs)
  } else if total.magnitude.compare(other.magnitude) > 0 {
    subtract_limbs(edit total.magnitude.limbs, other.magnitude.limbs)
  } else {
    total = total.add(other)
  }
}

fn add_limbs(edit total: List<u64>, other: [u64]) {
  claim limbs_value(total) == limbs_value(old total) + limbs_value(other)

  total.grow_to(other.size, 0)
  proof zeros_on_top(old total, total)
  var carry: u64 = 0
  for at, limb in other {
    invariant limbs_value(total) + weight(at) * carry
      == limbs_value(old total) + limbs_value(other[..at])

    spec (before, carried) = (total, carry)
    (total[at], carry) = split(i128(total[at]) + limb + carry)
    proof stored_with_carry(before, at, total[at], carry, limb + carried)
    proof big.prefix_value_step(other, at)
  }

  carry_from(edit total, other.size, carry)
}

// Adds a word to limb `first`, and carries on upward.
inline fn carry_from(edit total: List<u64>, first: Size, word: u64) {
  claim limbs_value(total) == limbs_value(old total) + weight(first) * word
  claim total.size >= (old total).size

  var carry = word, at = first
  while carry != 0 {
    invariant limbs_value(total) + weight(at) * carry
      == limbs_value(old total) + weight(first) * word

    proof big.value_after_push(total, carry)
    if at == total.size { return total.push(carry) }
    spec (before, carried) = (total, carry)
    (total[at], carry) = split(i128(total[at]) + carry)
    proof stored_with_carry(before, at, total[at], carry, carried)
    at += 1
  }
}

fn subtract_limbs(edit total: List<u64>, other: [u64]) {
  proved require limbs_value(other) <= limbs_value(total)
  claim limbs_value(total) == limbs_value(old total) - limbs_value(other)

  var borrow: i128 = 0
  for at, edit limb in total {
    invariant limbs_value(total) + weight(at) * borrow
      == limbs_value(old total) - limbs_value(other[..min(at, other.size)])

    spec (before, borrowed) = (total, borrow)
    difference = i128(limb) - (if at < other.size { other[at] } else { 0 }) + borrow
    (limb, borrow) = (u64.wrap(difference), difference >> 64)
    proof stored_with_carry(before, at, limb, borrow, difference - before[at])
    proof if at < other.size { big.prefix_value_step(other, at) }
  }

  proof big.value_upper_bound(total)
  proof fits_in_as_many(other, old total)
  trim(edit total)
}

inline fn trim(edit limbs: List<u64>) {
  claim limbs_value(limbs) == limbs_value(old limbs)

  while limbs.last() == 0 {
    proof zeros_on_top(limbs[..limbs.size - 1], limbs)
    _ = limbs.pop()
  }
}

// Beyond this many limbs in both factors, std's multiplication has a faster method.
const max_schoolbook_limbs = 16

// Adds the product of `a` and `b` to `total`.
pub fn add_product(edit total: Integer, a: Integer, b: Integer) {
  claim total.value() == (old total).value() + a.value() * b.value()

  (left, right) = (a.magnitude.limbs[..], b.magnitude.limbs[..])
  (short, long) = if left.size < right.size { (left, right) } else { (right, left) }
  if short.is_empty() { return }
  if total.negative == (a.negative != b.negative) and short.size <= max_schoolbook_limbs {
    add_product_of_limbs(edit total.magnitude.limbs, short, long)
  } else {
    add_any(edit total, a.mul(b))
  }
}

inline fn add_product_of_limbs(edit total: List<u64>, short: [u64], long: [u64]) {
  claim limbs_value(total) == limbs_value(old total) + limbs_value(short) * limbs_value(long)

  if total.size < short.size + long.size - 1 { total.grow_to(short.size + long.size - 1, 0) }
  proof zeros_on_top(old total, total)
  for shift, factor in short {
    invariant limbs_value(total)
      == limbs_value(old total) + limbs_value(short[..shift]) * limbs_value(long)

    spec start = limbs_value(total)
    var carry: u64 = 0
    for at, limb in long {
      invariant limbs_value(total) + weight(shift + at) * carry
        == start + weight(shift) * factor * limbs_value(long[..at])

      spec (before, carried) = (total, carry)
      (total[shift + at], carry) = multiply_add(factor, limb, total[shift + at], carry)
      proof stored_with_carry(before, shift + at, total[shift + at], carry, factor * limb + carried)
      proof big.prefix_value_step(long, at)
      proof big.place_value_of_sum(2 * shift, 2 * at)
    }

    proof big.prefix_value_step(short, shift)
    carry_from(edit total, shift + long.size, carry)
  }
}

// Returns a * b + c + d as two limbs.
inline fn multiply_add(a: u64, b: u64, c: u64, d: u64) -> (u64, u64) {
  claim result.0 + (result.1 << 64) == a * b + c + d

  // This is below 2^128, though it may wrap into the sign bit.
  split(i128(a) *% i128(b) +% i128(c) +% i128(d))
}

// Multiplies a number by `factor`, and then divides it by `divisor`, rounding down.
pub fn scale(edit number: Nat, factor: u64, divisor: u64) {
  require divisor > 0
  claim number.value() == (old number).value() * factor / divisor

  scale_limbs(edit number.limbs, factor, divisor)
}

inline fn scale_limbs(edit limbs: List<u64>, factor: u64, divisor: u64) {
  proved require divisor > 0
  claim limbs_value(limbs) == limbs_value(old limbs) * factor / divisor

  var carry: u64 = 0, remainder: u64 = 0
  for at, edit limb in limbs {
    invariant limbs.size == (old limbs).size and limbs[at..] == (old limbs)[at..]
    invariant limbs_value(limbs[..at]) + weight(at) * carry
      == limbs_value((old limbs)[..at]) * factor

    spec (before, carried) = (limbs, carry)
    (limb, carry) = multiply_add(factor, limb, 0, carry)
    proof big.limb_and_carry_value(at, limb, carry, factor * before[at] + carried)
    proof big.prefix_value_step(old limbs, at)
    proof big.prefix_value_step(before.with_item_at(at, limb), at)
    prove before.with_item_at(at, limb)[..at] == before[..at]
  }

  proof big.value_after_push(limbs, carry)
  if carry != 0 { limbs.push(carry) }

  // The product is complete, and is now divided from its highest limb down.
  spec product = limbs
  prove limbs_value(product) == limbs_value(old limbs) * factor
  for at, edit limb in reverse limbs {
    invariant limbs_value(limbs[at..]) * divisor + remainder == limbs_value(product[at..])

    (limb, remainder) = remainder.div_wide(limb, divisor)
  }

  proof big.division_is_unique(limbs_value(product), divisor, limbs_value(limbs), remainder)
  trim(edit limbs)
}

// These two treat an i128 as a pair of limbs, with the low one first.
pub inline fn joined(low: u64, high: u64) -> i128 {
  claim unsigned(result) == low + (high << 64)

  (i128(high) <<% 64) | low
}

pub inline fn split(pair: i128) -> (u64, u64) {
  claim result.0 + (result.1 << 64) == unsigned(pair)

  (u64.wrap(pair), u64.wrap(pair >> 64))
}

// The number that an i128's bits make if none of them is a sign.
pub inline spec fn unsigned(pair: Int) -> Int {
  if pair < 0 { pair + (1 << 128) } else { pair }
}

// Whether the limbs were added to the magnitude, or else nothing changed.
spec fn is_added_if(is_added: Bool, before: Integer, limbs: [u64], after: Integer) -> Bool {
  after.negative == before.negative
    and after.magnitude.value()
      == before.magnitude.value() + if is_added { limbs_value(limbs) } else { 0 }
}
