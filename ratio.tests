test "the greatest common divisor is the same as std's" (a: u32, b: u32, common: u32) {
  (first, second) = (u64(a) * common, u64(b) * common)
  expect greatest_common_divisor(first, second) == first.gcd(second)
}

test least_common_multiple {
  4, 6               => 12
  6, 3               => 6
  u64.max_value(), 5 => u64.max_value()
  u64.max_value(), 2 => none
}
