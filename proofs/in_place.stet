// What a change to one limb does to a number's value.

part of in_place

// What a 1 is worth in this limb.
inline spec fn weight(at: Int) -> Int { big.place_value(2 * at) }

// The value of at most four limbs.
inline spec fn short_value(limbs: [u64]) -> Int {
  (limbs.get(0) else 0)
    + ((limbs.get(1) else 0) << 64)
    + ((limbs.get(2) else 0) << 128)
    + ((limbs.get(3) else 0) << 192)
}

proof fn written_out(limbs: [u64]) {
  require limbs.size <= 4
  claim limbs_value(limbs) == short_value(limbs)
}

proof fn zeros_on_top(short: [u64], long: [u64]) {
  require short.is_prefix_of(long), every at in short.size..long.size { long[at] == 0 }
  claim limbs_value(long) == limbs_value(short)
}

// Adding to a limb, and carrying what doesn't fit, adds to the number at that limb's weight.
proof fn stored_with_carry(limbs: [u64], at: Int, limb: u64, carry: Int, added: Int) {
  require 0 <= at < limbs.size, limb + carry * (1 << 64) == limbs[at] + added
  claim limbs_value(limbs.with_item_at(at, limb)) + weight(at + 1) * carry
    == limbs_value(limbs) + weight(at) * added
}

// A number is worth nothing beyond the limbs of a larger one.
proof fn fits_in_as_many(small: [u64], large: [u64]) {
  require limbs_value(small) <= limbs_value(large)
  claim limbs_value(small[..min(large.size, small.size)]) == limbs_value(small)

  if large.size < small.size {
    big.value_upper_bound(large)
    big.value_split_at_limb(small, large.size)
  }
}
