// The package's shortcuts change no plan, value or running value, down to a float's last bit.

import big { Integer }
import random { Rng }
import ./recurrences { Arithmetic, Axis, Formula, Fraction, Stepper }
import ./tests/model { Word, random_axes, random_formula, random_polynomial }
import ./plain_stepper { PlainStepper }
import ./tests/reals { sine }

// A stepper and the plain one, which are compared after every move.
data Twins<N: Arithmetic> { fast: Stepper<N>, plain: PlainStepper<N>, is_same: fn(N, N) -> Bool }

fn Twins.new(formula: Formula<N>, axes: [Axis<N>], take is_same: fn(N, N) -> Bool) -> Twins<N> {
  twins = Twins { fast: Stepper(formula, axes), plain: PlainStepper(formula, axes), is_same }
  expect "{twins.fast.plan}" == "{twins.plain.plan}"
  expect "{twins.fast.direct_parts()}" == "{twins.plain.plan.direct_parts()}"
  twins.compare()
  twins
}

fn equal<N: Arithmetic>(a: N, b: N) -> Bool { a == b }

// Unlike `==`, this tells 0 from -0, and finds one NaN to be the same as another.
fn same_bits(a: F64, b: F64) -> Bool { a.bits() == b.bits() }

fn Twins.compare(self) {
  expect @fast.position == @plain.position
  expect @fast.is_out_of_range()
    == (@plain.halt is some(halt) and halt.reason is not :no_value | :doubtful)
  expect @fast.running_values.size == @plain.slots.size
  for at, slot in @plain.slots { expect @is_same(@fast.running_values[at], slot) }
  match @plain.value() {
    some(expected) => expect @fast.value() is some(value) and @is_same(value, expected)
    none => expect @fast.value() is none
  }
}

fn Twins.step(edit self, count: Size) {
  for _ in 0..count {
    @fast.step()
    @plain.step_along(@plain.position.size - 1)
    @compare()
  }
}

fn Twins.step_along(edit self, axis: Size) {
  @fast.step_along(axis)
  @plain.step_along(axis)
  @compare()
}

fn Twins.jump_to(edit self, position: [Size]) {
  @fast.jump_to(position)
  @plain.jump_to(position)
  @compare()
}

// Makes a few moves at random, with jumps to positions of at most this many bits.
fn Twins.wander(edit self, edit rng: Rng, bits: Size) {
  for _ in 0..8 {
    if rng.below(3) == 0 {
      @jump_to(@plain.position.map(_ => Size(rng.below(1 << rng.below(bits + 1)))))
    } else {
      @step_along(rng.below(@plain.position.size))
    }

    @step(rng.below(4))
  }
}

fn expect_same_on_a_random_formula<N: Arithmetic>(seed: u64, depth: Int, bits: Size) {
  var rng = random.new(seed)
  axes = random_axes<N>(edit rng)
  var twins = Twins(random_formula(edit rng, axes, 1 + rng.below(depth)), axes, equal<N>)
  twins.wander(edit rng, bits)
}

test "random formulas in exact numbers" (seed: u64) {
  expect_same_on_a_random_formula<Integer>(seed, 3, 2)
  expect_same_on_a_random_formula<Fraction>(seed, 2, 2)
  expect_same_on_a_random_formula<Word>(seed, 4, 55)
}

// Most of these round, and some overflow, underflow or aren't numbers.
fn any_float(edit rng: Rng) -> F64 {
  match rng.below(24) {
    0 => [0.0, -0.0, 1e300, -1e-300, F64.infinity(), 0.0 / 0.0][rng.below(6)]
    1..=4 => F64(rng.below(7) - 3)
    5..=8 => 60.0 * rng.float() - 30.0
    else => 2.0 * rng.float() - 1.0
  }
}

fn redrawn<N: Arithmetic>(edit rng: Rng, draw: fn(edit Rng) -> N) -> List<Axis<N>> {
  random_axes<N>(edit rng).map(axis => {
    Axis { name: axis.name, start: draw(edit rng), step: draw(edit rng) }
  })
}

test "random formulas in floats" (seed: u64) {
  var rng = random.new(seed)
  for _ in 0..4 {
    axes = redrawn(edit rng, any_float)
    var twins = Twins(random_formula(edit rng, axes, 1 + rng.below(3)), axes, same_bits)
    twins.wander(edit rng, if rng.below(4) == 0 { 55 } else { 6 })
  }
}

// These are near powers of two, where sums carry and words overflow.
fn any_integer(edit rng: Rng) -> Integer {
  bits = [0, 1, 3, 10, 31, 62, 63, 64, 126, 127, 128][rng.below(1 + rng.below(11))]
  Integer.from_int(2 * rng.below(2) - 1).shl(bits).add_int(rng.below(5) - 2)
}

fn any_fraction(edit rng: Rng) -> Fraction {
  denominator = if rng.below(2) == 0 {
    any_integer(edit rng)
  } else {
    Integer.from_int(rng.below(200))
  }

  Fraction.of(any_integer(edit rng), denominator) else Fraction(1, 100)
}

fn expect_same_on_a_random_polynomial<N: Arithmetic>(
  seed: u64,
  draw: fn(edit Rng) -> N,
  take is_same: fn(N, N) -> Bool,
) {
  var rng = random.new(seed)
  axes = redrawn(edit rng, draw)
  (polynomial, _) = random_polynomial(edit rng, axes[axes.size - 1..], rng.below(3))
  scaled = polynomial.times(:constant(draw(edit rng))).over(:constant(draw(edit rng)))
  formula = match rng.below(3) {
    0 => polynomial
    1 => polynomial.minus(scaled)
    else => polynomial.times(:variable(axes[0].name))
  }

  var twins = Twins(formula, axes, is_same)
  twins.wander(edit rng, 55)
}

test "polynomials whose numbers are near the size of a word" (seed: u64) {
  expect_same_on_a_random_polynomial(seed, any_integer, equal<Integer>)
  expect_same_on_a_random_polynomial(seed, any_fraction, equal<Fraction>)
  expect_same_on_a_random_polynomial(seed, any_float, same_bits)
}

// Returns a polynomial with a term for each power, whose signs alternate.
fn dense<N: Arithmetic>(name: Str, degree: Size, denominator: Int = 1) -> Formula<N> {
  var sum = Formula<N>.whole(1)
  for k in 1..=degree {
    coefficient =
      Formula<N>.whole(if k % 2 == 0 { k } else { -k }).over(Formula<N>.whole(denominator))
    sum = sum.plus(coefficient.times(Formula<N>.variable(name).to_the(k)))
  }

  sum
}

test "a plotter's surfaces" {
  (x, y) = (Formula<F64>.variable("x"), Formula<F64>.variable("y"))
  bell = x.to_the(2).negated().minus(y.to_the(2)).as_exponent_of(F64(1).exp())
  formulas = [
    dense<F64>("x", 3),
    dense<F64>("x", 10),
    dense<F64>("x", 3).times(dense<F64>("y", 3)),
    bell,
    bell.times(x.through("sin", sine)),
    x.over(x.to_the(2).plus(y.to_the(2)).plus(Formula<F64>.whole(1))),
  ]

  axes = ["y", "x"].map(name => Axis { name, start: -2.0, step: 0.001 })
  var twins = Twins(formulas[each(0..6)], axes, same_bits), rng = random.new(1)
  for _ in 0..3 {
    twins.step(4000)
    twins.step_along(0)
  }

  for _ in 0..10 { twins.wander(edit rng, 12) }
}

test "a table maker's polynomials" {
  var rng = random.new(1)
  start = each(0, -300)
  units = Axis { name: "x", start: Integer.from_int(start), step: Integer.from_int(1) }
  var integers = Twins(dense<Integer>("x", 10), [units], equal<Integer>)
  integers.step(600)
  for _ in 0..10 { integers.wander(edit rng, 21) }

  hundredths = Axis { name: "x", start: Fraction(start, 100), step: Fraction(1, 100) }
  var fractions = Twins(dense<Fraction>("x", 5, 21), [hundredths], equal<Fraction>)
  fractions.step(600)
  for _ in 0..10 { fractions.wander(edit rng, 40) }
}

fn logarithm(number: F64) -> F64? {
  if number <= 0.0 { none } else { number.ln() }
}

// Returns a chain of sums or of products, a function of one, or something that a row doesn't
// change.
fn any_side(edit rng: Rng) -> Formula<F64> {
  y = Formula<F64>.variable("y")
  polynomial = dense<F64>("x", 1 + rng.below(1 + rng.below(14)))
  inner = match rng.below(6) {
    0 => :constant(any_float(edit rng))
    1 => y.through("sin", sine)
    2 => polynomial.plus(y)
    3 => dense<F64>("x", 1 + rng.below(4)).as_exponent_of(any_float(edit rng).abs())
    else => polynomial
  }

  match rng.below(4) {
    0 => inner.through("sin", sine)
    1 => inner.through("ln", logarithm)
    else => inner
  }
}

test "one operation on two sides, with poles and overflows, row after row" (seed: u64) {
  var rng = random.new(seed)
  (left, right) = (any_side(edit rng), any_side(edit rng))
  formula = [left.plus(right), left.times(right), left.over(right), left][rng.below(4)]
  axes =
    ["y", "x"].map(name => Axis { name, start: any_float(edit rng), step: any_float(edit rng) })
  var twins = Twins(formula, axes, same_bits)
  for _ in 0..8 {
    twins.step(rng.below(16))
    if rng.below(3) == 0 {
      twins.jump_to([rng.below(3), rng.below(4)])
    } else {
      twins.step_along(0)
    }
  }
}

test "chains of floats of every length" {
  polynomial = dense<F64>("x", each(1..20))
  formula = if each(true, false) { polynomial } else { polynomial.as_exponent_of(1.5) }
  var twins = Twins(formula, [Axis { name: "x", start: -0.7, step: 0.07 }], same_bits)
  twins.step(60)
}

test "rows that are longer than a stepper remembers" {
  wave = Formula<F64>.variable("x").through("sin", sine).times(:variable("y"))
  axes = ["y", "x"].map(name => Axis { name, start: 1.0, step: 0.001 })
  var twins = Twins(wave, axes, same_bits)
  for _ in 0..2 {
    twins.step_along(0)
    twins.step(66_000)
  }

  // What it remembers isn't part of its state.
  var fresh = Stepper(wave, axes)
  fresh.jump_to([1, 7])
  twins.jump_to([1, 7])
  expect twins.fast == fresh
}
