// Facts about the bytes and the powers of whole numbers.

part of arithmetic

proof fn no_bytes_above(n: Int) {
  require n >= 0
  claim n / pow256(big.bit_size(n).ceil_div(8)) == 0

  big.fits_in_bytes(n, big.bit_size(n).ceil_div(8))
}

proof fn one_more_byte(limbs: [u64], at: Int) {
  require 0 <= at < 8 * limbs.size

  spec n = big.limbs_value(limbs)
  claim n / pow256(at) == n / pow256(at + 1) * 256 + (limbs[at / 8] >> (8 * (at % 8))) % 256

  (limb, byte) = (at / 8, at % 8)
  high = big.limbs_value(limbs[limb..])
  big.value_split_at_limb(limbs, limb)
  big.limb_place_value(limb)
  big.division_is_unique(n, pow256(8 * limb), high, big.limbs_value(limbs[..limb]))
  prove every k in 0..9 { pow256(8 * limb + k) == pow256(8 * limb) * pow256(k) }
  big.division_by_product(n, pow256(8 * limb), pow256(byte))
  big.division_by_product(n, pow256(at), 256)
  byte_of_low_limb(limbs[limb], big.limbs_value(limbs[limb + 1..]), byte)
}

proof fn byte_of_low_limb(low: u64, high: Int, byte: Int) {
  require high >= 0, 0 <= byte < 8
  claim (low + (high << 64)) / pow256(byte) % 256 == (low >> (8 * byte)) % 256

  // The higher limbs only add a multiple of 256.
  prove pow256(byte) == 1 << (8 * byte) by { cases byte }
  prove (low + (high << 64)) >> (8 * byte)
      == (low >> (8 * byte)) + 256 * (high << (56 - 8 * byte)) by {
    cases byte
  }
}

proof fn simple_powers(base: Int, exponent: Int) {
  require exponent >= 0
  claim big.power(base, exponent) == base.power(exponent)
  claim if -1 <= base <= 1 and exponent > 0 {
    base.power(exponent) == if exponent % 2 == 1 { base } else { base * base }
  }

  claim if (base < -1 or base > 1) and exponent > 0 {
    base.power(exponent) < -1 or base.power(exponent) > 1
  }
}

// Among the integers, only 1 and -1 have negative powers.
proof fn whole_powers(base: Int, exponent: Int) {
  spec power = base.power(max(exponent, -exponent))
  claim Domain.integers.raised(integer(base), integer(exponent))
    == if exponent >= 0 or base == 1 or base == -1 { integer(power) } else { none }

  simple_powers(base, max(exponent, -exponent))
  rational.power_of_integer(base, max(exponent, -exponent))
  if power == 1 or power == -1 { rational.quotient_of_integers(1, power, power, 0) }
}

// Only a user's type uses `from_bytes` for exact numbers. A generic function is proved for the
// types that it's called with, so this calls it with one that the proofs are about.
pub fn count_by_bytes(count: big.Nat) -> big.Integer {
  claim exact(result) == integer(count.value())

  from_bytes<big.Integer>(count)
}
