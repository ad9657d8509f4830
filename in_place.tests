import random { Rng }

// Returns a number whose limbs are mostly at the edges, where sums carry and differences borrow.
fn any_integer(edit rng: Rng) -> Integer {
  edges: [u64; 6] = [0, 1, 1 << 63, (1 << 63) - 1, u64.max_value() - 1, u64.max_value()]
  size = if rng.below(20) == 0 { rng.below(20) } else { rng.below(6) }
  limbs = List.filled_by(size, _ => {
    if rng.below(4) == 0 { u64(rng.below(1 << 62)) * 4 } else { edges[rng.below(6)] }
  })

  Integer.from_sign_and_magnitude(rng.below(4) == 0, Nat.from_limbs(limbs))
}

test "sums and products that are added in place are the same as std's" (seed: u64) {
  var rng = random.new(seed)
  for _ in 0..200 {
    (start, a, b) = (any_integer(edit rng), any_integer(edit rng), any_integer(edit rng))
    var sum = copy start, with_product = copy start
    add(edit sum, a)
    add_product(edit with_product, a, b)
    expect sum == start.add(a) and with_product == start.add(a.mul(b))
  }
}

test "a number that's scaled in place is the same as std's" (seed: u64, factor: u64, divisor: u64) {
  var rng = random.new(seed)
  start = any_integer(edit rng).magnitude
  expected = start.mul(Nat.from_u64(factor)).div_rem(Nat.from_u64(divisor)) else return
  var scaled = copy start
  scale(edit scaled, factor, divisor)
  expect scaled == expected.quotient
}
