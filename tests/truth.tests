// Random polynomials and exponentials in floats, and their true values, which come from fractions.

import big { Integer }
import random { Rng }
import recurrences { Arithmetic, Axis, Definition, Fraction }
import ./model { value_at }
import ./reals { Real, sine }

fn exactly(number: F64) -> Fraction? {
  (fraction, exponent) = number.frexp()
  digits = try Integer.from_float(fraction.ldexp(53))
  Fraction.of(digits.shl(max(exponent - 53, 0)), Integer.from_int(1).shl(max(53 - exponent, 0)))
}

fn rounded(number: Fraction) -> F64? { number.numerator.divide_to_float(number.denominator) }

// Returns a polynomial's true value at a position's coordinates, as floats round them.
fn true_polynomial(polynomial: Real, axes: [Axis<F64>], position: [Size]) -> Fraction? {
  match polynomial {
    :constant(number) => exactly(number)
    :variable(_) => exactly(try value_at(polynomial, axes, position))
    :sum(a, b) | :difference(a, b) | :product(a, b) | :quotient(a, b) => {
      (left, right) =
        (try true_polynomial(a, axes, position), try true_polynomial(b, axes, position))
      match polynomial {
        :sum(_, _) => left.plus(right)
        :difference(_, _) => left.plus(right.times(Fraction(-1)))
        :product(_, _) => left.times(right)
        else => left.divided_by(right)
      }
    }
    :power(base, exponent) =>
      (try true_polynomial(base, axes, position)).raised_to(Fraction(exponent))
    :exponential(_, _) | :raised(_, _, _) | :call(_, _) | :named(_) | :with_names(_, _) =>
      panic("this isn't a polynomial")
  }
}

// The same for a polynomial or an exponential of one, to at least twelve digits. It's none if
// there's no such number, or a float can't hold those digits.
pub fn true_value(part: Real, axes: [Axis<F64>], position: [Size]) -> F64? {
  value = if part is :exponential(base, polynomial) {
    exponent = try true_polynomial(polynomial, axes, position)
    if base < 0.0 and exponent.denominator != Integer.from_int(1) { return none }
    sign = if base < 0.0 and exponent.numerator.magnitude.is_odd() { -1.0 } else { 1.0 }
    sign * base.abs().pow(try rounded(exponent))
  } else {
    exact = try true_polynomial(part, axes, position)
    if exact == Fraction(0) { return 0.0 }
    try rounded(exact)
  }

  if 1e-311 < value.abs() <= F64.max_value() { value } else { none }
}

// A number's sign and the logarithm of its magnitude, which reach far beyond a float's range.
pub data Logarithm { sign: F64, size: F64 }

pub fn Logarithm.of(number: F64) -> Logarithm {
  Logarithm { sign: number.sign(), size: number.abs().ln() }
}

fn Logarithm.of_fraction(number: Fraction) -> Logarithm? {
  (top, bottom) = (number.numerator, number.denominator)
  bits = top.magnitude.bit_length() - bottom.magnitude.bit_length()
  near_one = Logarithm.of(try top.shl(max(-bits, 0)).divide_to_float(bottom.shl(max(bits, 0))))
  Logarithm { ..near_one, size: near_one.size + F64(bits) * F64(2).ln() }
}

// The same true value, for a part whose own may be out of range.
pub fn true_logarithm(part: Real, axes: [Axis<F64>], position: [Size]) -> Logarithm? {
  :exponential(base, polynomial) =
    part else return Logarithm.of_fraction(try true_polynomial(part, axes, position))
  exponent = try true_polynomial(polynomial, axes, position)
  if base < 0.0 and exponent.denominator != Integer.from_int(1) { return none }
  sign = if base < 0.0 and exponent.numerator.magnitude.is_odd() { -1.0 } else { 1.0 }
  largest = if exponent.numerator.negative { -1e300 } else { 1e300 }
  Logarithm { sign, size: (rounded(exponent) else largest) * base.abs().ln() }
}

fn pick(edit rng: Rng, numbers: [F64]) -> F64 { numbers[rng.below(numbers.size)] }

// Some of these are so far out, or so fine, that their coordinates are badly rounded.
pub fn any_axes(edit rng: Rng) -> List<Axis<F64>> {
  ["z", "y", "x"][[0, 1, 1, 2, 2, 2][rng.below(6)]..].map(name => {
    if rng.below(4) == 0 {
      start = pick(edit rng, [0.0, 1.0, 1e9, -3e12, 9007199254740900.0, 1e-150, -1e30])
      step = pick(edit rng, [0.0, 1.0, 0.1, 1e-7, 3e-17, 1e-40, 1e-160, 1e-320, 1e28])
      return Axis { name, start, step }
    }

    step = pick(edit rng, [1.0, 2.0, 0.5, 0.1, -0.3, 0.01, 0.001, 1e-5, rng.float()])
    Axis { name, start: step * F64(-rng.below(2) * rng.below(400)), step }
  })
}

fn any_constant(edit rng: Rng) -> Real {
  :constant(pick(edit rng, [0.0, 1.0, -1.0, 2.0, 3.0, 0.1, -0.7, 1e-9, 1e16, 1e-170, 1e170]))
}

// Returns a polynomial of at most this degree. Many have roots on the grid, or terms that cancel.
fn any_polynomial(edit rng: Rng, axes: [Axis<F64>], degree: Size, depth: Int) -> Real {
  if degree == 0 { return any_constant(edit rng) }
  if depth == 0 {
    axis = axes[max(rng.below(axes.size), rng.below(axes.size))]
    variable = Real.variable(axis.name)
    if rng.below(2) == 0 { return variable }
    return variable.minus(:constant(axis.at(rng.below(300))))
  }

  share = 1 + rng.below(degree)
  a = any_polynomial(edit rng, axes, share, depth - 1)
  b = any_polynomial(edit rng, axes, degree - share, rng.below(depth))
  match rng.below(12) {
    0..=1 => a.plus(b)
    2 => a.minus(b)
    3..=5 => a.times(b)
    6 => a.plus(b).minus(b)
    7 => a.plus(b).minus(a)
    8 => a.over(any_constant(edit rng))
    else => a.to_the(rng.below(degree / share + 1))
  }
}

// Returns a polynomial, or an exponential of one.
pub fn any_part(edit rng: Rng, axes: [Axis<F64>]) -> Real {
  if rng.below(5) < 3 {
    degree = if axes.size == 1 and rng.below(8) == 0 { 60 } else { 16 / axes.size + 2 }
    return any_polynomial(edit rng, axes, degree, rng.below(4))
  }

  scale = pick(edit rng, [1.0, 1.0, -1.0, -1.0, 10.0, 0.01, -1e-6, 1e-17])
  base = pick(edit rng, [2.718281828459045, 2.0, 0.5, 0.999, 1.000000000001, -1.0, -2.0, 1.0, 0.0])
  any_polynomial(edit rng, axes, 6, rng.below(3)).times(:constant(scale)).as_exponent_of(base)
}

pub fn defining(parts: [Real], body: Real) -> Real {
  :with_names(Frozen.of(parts.map(formula => Definition { name: "a", formula })), Frozen.of(body))
}

// Returns a formula that has such parts as named ones, and may merge them across a call.
pub fn any_named_parts(edit rng: Rng, axes: [Axis<F64>]) -> Real {
  (a, b, c) = (Real.named(0), Real.named(1), Real.named(2))
  wave = Real.variable("x").through("sin", sine)
  mixed = [a.plus(wave), a.times(wave), a.over(b), b.as_exponent_of(-2.0)][rng.below(4)]
  body = [a, a.times(b), c.plus(c).plus(b), c.times(c).times(b), c.minus(a)][rng.below(5)]
  first = defining([any_part(edit rng, axes), any_part(edit rng, axes), mixed], body)
  second = defining([any_part(edit rng, axes)], a)
  [first, first.plus(second), first.times(second)][rng.below(3)]
}
