// What the package needs of a number type, and how std's numbers provide it.

part proofs/arithmetic

import big
import ./in_place
import ./ratio { Ratio, ratio_of }
import ./rational { Domain, Rational, integer }

// A type of number that formulas can be written over.
//
// Its arithmetic is *exact* if `plus` and `times` obey the usual laws of a commutative ring, and
// the other members keep the laws in their comments. Only the first three have to be given.
pub trait Arithmetic: Owned + Copy + Equal + Shown {
  from_int(n: Int) -> Self
    claim if is_proved_type<Self>() { exact(result) == integer(n) }

  plus(self, other: Self) -> Self
    claim if is_proved_type<Self>() { exact(result) == exact(self).plus(exact(other)) }

  times(self, other: Self) -> Self
    claim if is_proved_type<Self>() { exact(result) == exact(self).times(exact(other)) }

  // Returns the one number that gives this one when it's multiplied by `divisor`, or none if there
  // isn't exactly one.
  divided_by(self, divisor: Self) -> Self? {
    claim if is_proved_type<Self>() {
      exact_or_none(result) == domain<Self>().quotient(exact(self), exact(divisor))
    }

    if divisor == Self.from_int(1) { self } else { none }
  }

  // Returns this number to a power, or none if the type has no such number. Wherever the powers
  // `a` and `b` exist, the power `a + b` has to exist too, and be their product.
  raised_to(self, _exponent: Self) -> Self? {
    claim if is_proved_type<Self>() {
      exact_or_none(result) == domain<Self>().raised(exact(self), exact(_exponent))
    }

    none
  }

  // Whether dividing by any number but zero has an answer. If so, a divisor that's the same along
  // a row is inverted once for the row.
  const is_field: Bool = false

  // Whether this may be a product that overflowed or underflowed, so that multiplying it further
  // would give wrong answers. An exact type has no such numbers.
  is_out_of_range(self) -> Bool {
    claim not (is_proved_type<Self>() and result)

    false
  }

  // Whether this may be a sum that overflowed, so that adding to it further would give wrong
  // answers. Unlike a product, a sum may be zero or tiny. An exact type has no such numbers.
  is_overflowed_sum(self) -> Bool {
    claim not (is_proved_type<Self>() and result)

    false
  }

  // These change a running value to what `plus` and `times` would give. A type that owns memory can
  // save time by reusing it.
  accumulate_sum(edit self, other: Self) {
    claim if is_proved_type<Self>() { exact(self) == exact(old self).plus(exact(other)) }

    self = @plus(other)
  }

  accumulate_product(edit self, a: Self, b: Self) {
    claim if is_proved_type<Self>() {
      exact(self) == exact(old self).plus(exact(a).times(exact(b)))
    }

    self = @plus(a.times(b))
  }

  // Returns a count that may be too large for `from_int`.
  from_big_count(count: big.Nat) -> Self {
    claim if is_proved_type<Self>() { exact(result) == integer(count.value()) }

    from_bytes<Self>(count)
  }

  // These six are only for the package's own number types. Leave them out.
  // Their ratios are in lowest terms. A type can't meet this trait if it has a method with the name
  // of a member that it leaves out, so optional members need unusual names.
  const is_float: Bool = false
  const is_fraction: Bool = false

  as_native_float(self) -> F64 uses nothing { panic("only a float is asked for one") }
  from_native_float(_number: F64) -> Self uses nothing { panic("only a float is given one") }

  as_word_ratio(self) -> Ratio? {
    claim if is_proved_type<Self>() and result is some(ratio) {
      can_hold<Self>(ratio) and ratio.value() == exact(self)
    }

    none
  }

  assign_word_ratio(edit self, _ratio: Ratio) {
    claim if is_proved_type<Self>() and can_hold<Self>(_ratio) { exact(self) == _ratio.value() }

    panic("only a type that has ratios is given one")
  }

  // These are only for the package's proofs, which are about big.Integer and Fraction. Leave them
  // out.
  const is_integer: Bool = false

  spec value_in_proofs(self) -> Rational { integer(0) }
}

// Whether this is big.Integer or Fraction, which are the types that the proofs are about. A user's
// own type can be exact too, but is only tested.
pub inline spec fn is_proved_type<N: Arithmetic>() -> Bool {
  N.is_integer != N.is_fraction and N.is_field == N.is_fraction and not N.is_float
}

// The rational number that a big.Integer or a Fraction stands for.
pub spec fn exact<N: Arithmetic>(number: N) -> Rational {
  claim domain<N>().has(result)

  if N.is_integer { integer(number.value_in_proofs().top) } else { number.value_in_proofs() }
}

pub spec fn exact_or_none<N: Arithmetic>(number: N?) -> Rational? {
  if number is some(known) { exact(known) } else { none }
}

pub spec fn exacts<N: Arithmetic>(numbers: [N]) -> [Rational] {
  numbers.map(number => exact(number))
}

pub spec fn domain<N: Arithmetic>() -> Domain {
  if N.is_integer { :integers } else { :rationals }
}

pub spec fn can_hold<N: Arithmetic>(ratio: Ratio) -> Bool {
  ratio.is_valid() and (not N.is_integer or ratio.denominator == 1)
}

// Builds a number from its highest byte down. A float is rounded at each one.
fn from_bytes<N: Arithmetic>(count: big.Nat) -> N {
  claim if is_proved_type<N>() { exact(result) == integer(count.value()) }

  proof no_bytes_above(count.value())
  var total = N.from_int(0)
  for at in reverse 0..count.bit_length().ceil_div(8) {
    invariant if is_proved_type<N>() { exact(total) == integer(count.value() / pow256(at)) }

    byte = u8.wrap(count.limbs[at / 8] >> (8 * (at % 8)))
    proof one_more_byte(count.limbs, at)
    total = total.times(N.from_int(256)).plus(N.from_int(byte))
  }

  total
}

F64 is Arithmetic {
  is_field = true
  is_float = true

  fn from_int(n: Int) -> F64 { F64(n) }
  fn plus(self, other: F64) -> F64 { self + other }
  fn times(self, other: F64) -> F64 { self * other }
  fn as_native_float(self) -> F64 { self }
  fn from_native_float(number: F64) -> F64 { number }

  fn from_big_count(count: big.Nat) -> F64 {
    if count.limbs is [only] and only < (1 << 53) { F64(Int(only)) } else { from_bytes<F64>(count) }
  }

  fn divided_by(self, divisor: F64) -> F64? {
    if divisor == 0.0 { none } else { self / divisor }
  }

  fn raised_to(self, exponent: F64) -> F64? {
    power = @pow(exponent)
    if power.is_nan() or (self == 0.0 and exponent < 0.0) { none } else { power }
  }

  fn is_out_of_range(self) -> Bool { not (F64.smallest_normal() <= @abs() <= F64.max_value()) }
  fn is_overflowed_sum(self) -> Bool { not @is_finite() }
}

big.Integer is Arithmetic {
  is_integer = true

  spec fn value_in_proofs(self) -> Rational { integer(@value()) }
  fn from_int(n: Int) -> big.Integer { big.Integer.from_int(n) }
  fn plus(self, other: big.Integer) -> big.Integer { @add(other) }
  fn times(self, other: big.Integer) -> big.Integer { @mul(other) }
  fn from_big_count(count: big.Nat) -> big.Integer { count.to_integer() }
  fn as_word_ratio(self) -> Ratio? { ratio_of(self, 1) }
  fn assign_word_ratio(edit self, ratio: Ratio) { ratio.copy_numerator(edit self) }
  inline fn accumulate_sum(edit self, other: big.Integer) { in_place.add(edit self, other) }

  fn accumulate_product(edit self, a: big.Integer, b: big.Integer) {
    in_place.add_product(edit self, a, b)
  }

  fn divided_by(self, divisor: big.Integer) -> big.Integer? {
    division = try @div_rem_truncated(divisor)
    proof rational.quotient_of_integers(
      @value(),
      divisor.value(),
      division.quotient.value(),
      division.remainder.value(),
    )

    if division.remainder.is_zero() { division.quotient } else { none }
  }

  fn raised_to(self, exponent: big.Integer) -> big.Integer? {
    is_unit = @magnitude == big.Nat.from_u64(1)
    proof {
      @magnitude.equals_by_value(big.Nat.from_u64(1))
      exponent.magnitude.equals_by_value(big.Nat.zero())
      whole_powers(@value(), exponent.value())
    }

    if exponent.negative and not is_unit { none } else { integer_power(self, exponent.magnitude) }
  }
}

pub fn integer_power(base: big.Integer, exponent: big.Nat) -> big.Integer {
  claim result.value() == base.value().power(exponent.value())

  proof simple_powers(base.value(), exponent.value())
  if exponent.is_zero() { return big.Integer.from_int(1) }

  // The powers of -1, 0 and 1 stay small, however large the exponent is.
  if base.magnitude.bit_length() <= 1 {
    return if exponent.is_odd() { base } else { base.abs() }
  }

  count = exponent.to_integer().to_int() else power_is_too_large()
  base.pow(Size.of(count) else power_is_too_large())
}

fn power_is_too_large() -> never { panic("this power has more digits than memory can hold") }
