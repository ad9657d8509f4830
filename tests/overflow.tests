// A running value that overflows or underflows mustn't spoil the values after it. These random
// formulas leave a float's range and come back. They're compared with direct evaluation, which
// shares nothing with the way that a stepper handles that.

import random { Rng }
import recurrences { Axis, Stepper }
import ./model
import ./reals { Real }

const side = 24

// Returns the formula's value straight from the definitions, unless one of its parts is out of
// range. Then direct evaluation has lost digits itself, so it can't say what's right. But a
// constant or a function's result is just what the user gave, however small it is.
fn value_in_range(formula: Real, axes: [Axis<F64>], position: [Size]) -> F64? {
  value = match formula {
    :exponential(base, exponent) => base.pow(try model.value_at(exponent, axes, position))
    :sum(a, b) | :product(a, b) | :quotient(a, b) => {
      (left, right) = (try value_in_range(a, axes, position), try value_in_range(b, axes, position))
      match formula {
        :sum(_, _) => left + right
        :product(_, _) => left * right
        else => left / right
      }
    }
    :power(base, exponent) => (try value_in_range(base, axes, position)).powi(exponent)
    else => try model.value_at(formula, axes, position)
  }

  if formula is :constant(_) | :call(_, _) and 0.0 < value < F64.smallest_normal() { return value }
  if F64.smallest_normal() <= value <= F64.max_value() { value } else { none }
}

// Returns an exponent of up to third degree, which sweeps across much of a float's range. Its
// numbers are short, so its own chain is exact.
fn any_exponent(edit rng: Rng, axes: [Axis<F64>]) -> Real {
  var sum = Real.whole([0, 0, 520, -520, -535, 1000, -1000][rng.below(7)] + rng.below(21) - 10)
  for _ in 0..1 + rng.below(2) {
    degree = 1 + rng.below(3)
    limit = [64, 8, 2][degree - 1]
    var term = Real.whole(rng.below(2 * limit + 1) - limit)
    for _ in 0..degree {
      term = term.times(:variable(axes[rng.below(axes.size)].name))
    }

    sum = sum.plus(term)
  }

  sum
}

fn root(number: F64) -> F64? { number.abs().sqrt() + 1.0 }
fn tiny(number: F64) -> F64? { (number + 20.0) * 1e-311 }

// Every part is positive, so no digits are lost to cancelling.
fn any_curve(edit rng: Rng, axes: [Axis<F64>], depth: Int) -> Real {
  if depth == 0 {
    variable = Real.variable(axes[rng.below(axes.size)].name)
    return match rng.below(13) {
      0 => :constant([1e-160, 1e160, 3.3, 1e-300, 1e300, 1e-310, 1.7e308][rng.below(7)])
      1 => variable.plus(Real.whole(20))
      2 => variable.through("root", root)
      3 => variable.through("tiny", tiny)
      else => any_exponent(edit rng, axes).as_exponent_of([2.0, 1.99, 0.51][rng.below(3)])
    }
  }

  (a, b) = (any_curve(edit rng, axes, depth - 1), any_curve(edit rng, axes, rng.below(depth)))
  match rng.below(8) {
    0 => a.plus(b)
    1..=4 => a.times(b)
    5..=6 => a.over(b)
    else => a.to_the(2)
  }
}

// How many of the points that were compared were stepped, and how many were evaluated directly.
data Tally { stepped: Int = 0, evaluated: Int = 0 }

fn Tally.compare(edit self, stepper: Stepper<F64>, formula: Real, axes: [Axis<F64>]) {
  expected = value_in_range(formula, axes, stepper.position) else return
  value = stepper.value() else panic("{formula} has no value at {stepper.position}")

  // A value that's within rounding of the largest float may be rounded up to infinity.
  rounded = if value > F64.max_value() { F64.max_value() } else { value }
  is_close = (rounded - expected).abs() <= 1e-9 * expected
  expect (formula, axes, stepper.position, if is_close { expected } else { value })
    == (formula, axes, stepper.position, expected)
  if stepper.is_out_of_range() { @evaluated += 1 } else { @stepped += 1 }
}

fn Tally.follow_a_curve(edit self, edit rng: Rng) {
  axes = ["y", "x"][rng.below(2)..].map(name => {
    Axis { name, start: F64(rng.below(3) * -8), step: [1.0, 0.5][rng.below(2)] }
  })

  formula = any_curve(edit rng, axes, rng.below(4))
  @follow(edit rng, formula, axes)
}

// Goes along a formula's rows, some from their start and some after a jump.
fn Tally.follow(edit self, edit rng: Rng, formula: Real, axes: [Axis<F64>]) {
  var stepper = Stepper(formula, axes)
  for _ in 0..8 {
    for _ in stepper.position[axes.size - 1]..side {
      @compare(stepper, formula, axes)
      stepper.step()
    }

    if axes.size == 1 or rng.below(2) == 0 {
      stepper.jump_to(axes.map(_ => Size(rng.below(side))))
    } else {
      stepper.step_along(0)
    }
  }
}

test "random curves are right wherever direct evaluation is in range" (seed: u64) {
  var rng = random.new(seed), tally = Tally {}
  for _ in 0..4 { tally.follow_a_curve(edit rng) }
}

// A stepper that always evaluated directly would pass the test above.
test "most points of such curves are stepped, and many come after leaving the range" {
  var rng = random.new(1), tally = Tally {}
  for _ in 0..500 { tally.follow_a_curve(edit rng) }
  expect tally.stepped > 10 * tally.evaluated and tally.evaluated > 1000
}

// Returns a polynomial of positive terms, whose links are all positive too, so it barely drifts.
// Its degree and its steps are such that no link underflows. accuracy.tests has those that do.
fn any_high_power(edit rng: Rng) -> (Real, List<Axis<F64>>) {
  names = ["y", "x"][rng.below(2)..]
  degree = 1 + rng.below(if names.size == 1 { 220 } else { 24 })
  axes = names.map(name => {
    Axis { name, start: F64(rng.below(2)), step: F64(0.5).powi(rng.below(1 + 1000 / degree)) }
  })

  var base = Real.whole(rng.below(2))
  for axis in axes { base = base.plus(:variable(axis.name)) }
  (base.to_the(degree), axes)
}

// Returns a polynomial that's too large for a float at the grid's edges. Its numbers are short, so
// its chain is exact until it overflows.
fn any_valley(edit rng: Rng) -> (Real, List<Axis<F64>>) {
  axes = ["y", "x"][rng.below(2)..].map(name => Axis { name, start: -12.0, step: 1.0 })
  var valley = Real.whole(1)
  for axis in axes {
    shifted = Real.variable(axis.name).plus(Real.whole(rng.below(9) - 4))
    valley = valley.plus(shifted.to_the(2 + 2 * rng.below(3)))
  }

  (valley.times(:constant(F64(2).powi(1000 + rng.below(23)))), axes)
}

// Returns the polynomial, or a formula that uses it. Some of these would hide an infinity.
fn any_use(edit rng: Rng, polynomial: Real) -> Real {
  slope = Real.variable("x").through("root", root)
  match rng.below(6) {
    0 => slope.over(polynomial)
    1 => polynomial.over(slope)
    2 => polynomial.through("root", root)
    3 => Real.constant(1e300).over(polynomial).plus(slope).times(slope)
    else => polynomial
  }
}

test "a jump of any length along a polynomial of any degree is right" (seed: u64) {
  var rng = random.new(seed), tally = Tally {}
  (polynomial, axes) = any_high_power(edit rng)
  formula = any_use(edit rng, polynomial)
  var stepper = Stepper(formula, axes)
  for _ in 0..8 {
    stepper.jump_to(axes.map(_ => Size(rng.below(1 << rng.below(56)))))
    for _ in 0..4 {
      tally.compare(stepper, formula, axes)
      stepper.step_along(rng.below(axes.size))
    }
  }
}

test "random polynomials are right once they're back in range" (seed: u64) {
  var rng = random.new(seed), tally = Tally {}
  (polynomial, axes) = any_valley(edit rng)
  tally.follow(edit rng, any_use(edit rng, polynomial), axes)
}

fn scaled_root(number: F64, scale: F64) -> F64? { scale * try root(number) }

// Returns a part of each kind that the algebra tells apart, of about this size.
fn parts_near(scale: F64) -> List<Real> {
  var parts: List<Real> = [:constant(scale)]
  for name in ["y", "x"] {
    variable = Real.variable(name)
    parts.push(variable.through("root", scaled_root(_, scale)))
    parts.push(variable.plus(Real.whole(1)).times(:constant(scale)))
    parts.push(variable.as_exponent_of(0.5).times(:constant(scale)))
  }

  parts
}

test "every product and quotient of two parts is right, from the least floats to the greatest" {
  scales = [1e-310, 1e-300, 1e-10, 1e300, 1e308]
  axes = ["y", "x"].map(name => Axis { name, start: 0.0, step: 1.0 })
  var rng = random.new(1), tally = Tally {}
  (lefts, rights) = (parts_near(scales[each(0..5)]), parts_near(scales[each(0..5)]))
  for a in lefts {
    for b in rights {
      tally.follow(edit rng, a.times(b), axes)
      tally.follow(edit rng, a.over(b), axes)
    }
  }
}
