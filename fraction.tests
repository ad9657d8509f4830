import random

test "a fraction is kept in lowest terms" {
  expect Fraction(6, -4) == Fraction(-3, 2)
  expect "{Fraction(6, -4)} {Fraction(8, 4)} {Fraction(0, -5)}" == "-3/2 2 0"
  expect Fraction.of(Integer.from_int(1), Integer.from_int(0)) is none
}

test "fractions follow the school rules" (a: i16, b: i16, c: i16, d: i16) {
  if b == 0 or d == 0 { return }
  (left, right) = (Fraction(a, b), Fraction(c, d))
  expect left.plus(right) == Fraction(Int(a) * d + Int(c) * b, Int(b) * d)
  expect left.times(right) == Fraction(Int(a) * c, Int(b) * d)
  expect left.divided_by(right) == if c == 0 { none } else { Fraction(Int(a) * d, Int(b) * c) }
}

test "a fraction has whole powers" {
  expect Fraction(-2, 3).raised_to(Fraction(-3)) == Fraction(-27, 8)
  expect Fraction(0).raised_to(Fraction(0)) == Fraction(1)
  expect Fraction(0).raised_to(Fraction(-1)) is none
  expect Fraction(4).raised_to(Fraction(1, 2)) is none
}

test "a fraction is in lowest terms, whether or not its parts fit in words" (
  a: Int,
  b: Int,
  common: u16,
) {
  if b == 0 or common == 0 { return }
  top = Integer.from_int(a).mul_int(common).shl(each(0, 48, 64))
  bottom = Integer.from_int(b).mul_int(common)
  fraction = Fraction.of(top, bottom) else panic("the denominator isn't zero")
  expect fraction.numerator.mul(bottom) == fraction.denominator.mul(top)
  expect fraction.numerator.magnitude.gcd(fraction.denominator.magnitude).to_u64() == 1
  expect fraction.denominator.sign() == 1
}

test "a count of any size becomes the same number" (limbs: [u64; 3], size: u8) {
  count = big.Nat.from_limbs(limbs[..size % 4])
  expect Fraction.from_big_count(count) == Fraction.of(count.to_integer(), Integer.from_int(1))
}

// Returns a fraction of any length, whose parts often have factors in common with another's.
fn any_fraction(edit rng: random.Rng) -> Fraction {
  var parts = [rng.below(5) - 2, 1].map(n => Integer.from_int(n))
  for factor in [2, 3, 10, 146_021, (1 << 61) - 1] {
    edit part = parts[rng.below(2)]
    part = part.mul(Integer.from_int(factor).pow(rng.below(1 << rng.below(5))))
  }

  Fraction.of(parts[0], parts[1]) else panic("the denominator is positive")
}

test "fractions of any length follow the school rules, and stay in lowest terms" (seed: u64) {
  var rng = random.new(seed)
  left = any_fraction(edit rng)
  right = each(any_fraction(edit rng), left, left.times(Fraction(-1)))
  (a, b, c, d) = (left.numerator, left.denominator, right.numerator, right.denominator)
  expect left.plus(right) == Fraction.of(a.mul(d).add(c.mul(b)), b.mul(d))
  expect left.times(right) == Fraction.of(a.mul(c), b.mul(d))
  expect left.divided_by(right) == Fraction.of(a.mul(d), b.mul(c))

  count = Size(rng.below(4))
  expect left.raised_to(Fraction(count)) == Fraction.of(a.pow(count), b.pow(count))
  expect left.raised_to(Fraction(-count)) == Fraction.of(b.pow(count), a.pow(count))
}
