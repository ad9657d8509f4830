// The rules for floats, on random formulas and grids.

import random { Rng }
import recurrences { Axis, BadGrid, Stepper, UnknownVariable, float_vocabulary }
import ./model { random_formula, value_at, written_out }
import ./reals { Real, is_within, itself }
import ./truth { Logarithm, any_axes, any_named_parts, any_part, true_logarithm, true_value }

fn evaluated(formula: Real, stepper: Stepper<F64>) -> F64? {
  formula.evaluate(List.filled_by(stepper.position.size, at => {
    (stepper.plan.levels[at].axis.name[..], stepper.coordinate(at))
  }))
}

// Visits runs of up to `side` points, which start after a jump or a step along any axis. Before
// those it takes some `idle_jumps`, which can use up the stepper's budget.
fn tour<E>(
  edit rng: Rng,
  formula: Real,
  axes: [Axis<F64>],
  side: Size,
  visit: fn(Stepper<F64>) fails E,
  idle_jumps: Size = 0,
) fails E | BadGrid | UnknownVariable {
  var stepper = Stepper(formula, axes)
  for _ in 0..idle_jumps { stepper.jump_to(axes.map(_ => Size(rng.below(side)))) }
  for _ in 0..6 {
    for _ in 0..rng.below(side) {
      visit(stepper)
      stepper.step()
    }

    if rng.below(2) == 0 {
      stepper.jump_to(axes.map(_ => Size(rng.below(side))))
    } else {
      stepper.step_along(rng.below(axes.size))
    }
  }
}

// Returns axes whose steps are rounded, and that pass through whole numbers or just miss them.
fn decimal_axes(edit rng: Rng) -> List<Axis<F64>> {
  ["y", "x"][rng.below(2)..].map(name => {
    Axis { name, start: F64(rng.below(4) - 2), step: [0.1, -0.1, 0.2, 1.0 / 3.0][rng.below(4)] }
  })
}

fn up_to(number: F64, edge: F64) -> F64? {
  if number <= edge { number } else { none }
}

// Returns a formula that has no value wherever this one is on the wrong side of an edge.
fn with_an_edge(edit rng: Rng, formula: Real) -> Real {
  edge = F64(rng.below(5) - 2)
  match rng.below(3) {
    0 => formula.through("up_to", up_to(_, edge))
    1 => formula.as_exponent_of(-2.0)
    else => Real.whole(1).over(formula.minus(:constant(edge)))
  }
}

test "a stepper has a value wherever direct evaluation has one" (seed: u64) {
  var rng = random.new(seed)
  for _ in 0..8 {
    axes = decimal_axes(edit rng)
    part = random_formula(edit rng, axes, rng.below(3))
    formula = with_an_edge(edit rng, part).plus(random_formula(edit rng, axes, rng.below(2)))
    tour(edit rng, formula, axes, 40, stepper => {
      if stepper.value() is none {
        expect (formula, stepper.position, evaluated(formula, stepper))
          == (formula, stepper.position, none)
      }
    })
  }
}

fn is_same(a: F64?, b: F64?) -> Bool {
  a == b or (a is some(first) and b is some(second) and first.is_nan() and second.is_nan())
}

// True values are slow to work out, so most points where a stepper agrees with direct evaluation to
// seven digits are skipped.
fn is_worth_checking(stepper: Stepper<F64>, direct: F64?) -> Bool {
  not is_same(stepper.value(), direct)
    and (stepper.position.sum() % 61 == 0 or not is_within(stepper.value(), direct, 1e-7))
}

// A failure shows where the value was wrong.
fn expect_right(stepper: Stepper<F64>, formula: Real, is_right: Bool) {
  axes = stepper.plan.levels.map(level => level.axis)
  expect (if is_right { "" } else { "{formula} at {stepper.position} on {axes}" }) == ""
}

fn always(_argument: F64, result: F64) -> F64? { result }

// Returns this number as a function of a variable, which the package can't see into.
fn hidden(edit rng: Rng, axes: [Axis<F64>], number: F64) -> Real {
  Real.variable(axes[rng.below(axes.size)].name).through("always", always(_, number))
}

// Returns a larger formula whose value is just what it was given for this part.
fn any_use(edit rng: Rng, axes: [Axis<F64>], part: Real) -> Real {
  match rng.below(8) {
    0 => part.through("itself", itself)
    1 => part.plus(hidden(edit rng, axes, 0.0))
    2 => hidden(edit rng, axes, 0.0).minus(part).negated()
    3 => hidden(edit rng, axes, 1.0).times(part)
    4 => part.over(hidden(edit rng, axes, 1.0))
    else => part
  }
}

test "a polynomial or an exponential is right, or just what evaluate gives" (seed: u64) {
  var rng = random.new(seed)
  for _ in 0..4 {
    axes = any_axes(edit rng)
    part = any_part(edit rng, axes)
    formula = any_use(edit rng, axes, any_use(edit rng, axes, part))
    side = if rng.below(16) == 0 { 10_000 } else { 400 }
    tour(edit rng, formula, axes, side, stepper => {
      if is_worth_checking(stepper, evaluated(formula, stepper)) {
        expected = true_value(part, axes, stepper.position)
        expect_right(stepper, formula, is_within(stepper.value(), expected, 1e-6))
      }
    })
  }
}

test "it's right after a jump of any length" (seed: u64) {
  var rng = random.new(seed)
  axes = any_axes(edit rng)
  part = any_part(edit rng, axes)
  var stepper = Stepper(part, axes)
  for _ in 0..8 {
    stepper.jump_to(axes.map(_ => Size(rng.below(1 << rng.below(56)))))
    for _ in 0..4 {
      value = stepper.value()
      expect is_same(value, evaluated(part, stepper))
        or is_within(value, true_value(part, axes, stepper.position), 1e-6)
      stepper.step_along(max(rng.below(axes.size), rng.below(axes.size)))
    }
  }
}

type Joint = sum | difference | product | quotient | cubed_product

fn Joint.of_formulas(self, a: Real, b: Real) -> Real {
  match self {
    :sum => a.plus(b)
    :difference => a.minus(b)
    :product => a.times(b)
    :quotient => a.over(b)
    :cubed_product => a.times(b).to_the(3)
  }
}

// Whether each of the two parts could be within one part in a million of these, and give this.
fn Joint.could_give(self, a: F64, b: F64, value: F64) -> Bool {
  match self {
    :sum => (value - (a + b)).abs() <= 1e-6 * (a.abs() + b.abs())
    :difference => (value - (a - b)).abs() <= 1e-6 * (a.abs() + b.abs())
    :product => value == a * b or (value - a * b).abs() <= 2e-6 * (a * b).abs() + 1e-322
    :quotient => value == a / b or (value - a / b).abs() <= 2e-6 * (a / b).abs() + 1e-322
    :cubed_product => {
      cube = (a * b).powi(3)
      value == cube or (value - cube).abs() <= 6e-6 * cube.abs() + 1e-322
    }
  }
}

// The same for true values. Merged parts can be right where one alone is out of range.
fn Joint.truly_gives(self, a: Logarithm?, b: Logarithm?, value: F64) -> Bool {
  (left, right) = (a else return false, b else return false)
  (size, error) = match self {
    :sum | :difference => return false
    :product => (left.size + right.size, 2e-6)
    :quotient => (left.size - right.size, 2e-6)
    :cubed_product => (3.0 * (left.size + right.size), 6e-6)
  }

  if size == -F64.infinity() { return value == 0.0 }
  found = Logarithm.of(value)
  found.sign == left.sign * right.sign and (found.size - size).abs() <= error
}

// The package merges such parts across the functions between them.
test "so is each of two such parts in a larger formula" (seed: u64) {
  var rng = random.new(seed)
  for _ in 0..4 {
    axes = any_axes(edit rng)
    (a, joint) = (any_part(edit rng, axes), Joint.all[rng.below(Joint.all.size)])
    b = if rng.below(8) == 0 { copy a } else { any_part(edit rng, axes) }
    formula = joint.of_formulas(any_use(edit rng, axes, a), any_use(edit rng, axes, b))
    tour(edit rng, formula, axes, 400, stepper => {
      if is_worth_checking(stepper, evaluated(formula, stepper)) {
        lefts =
          [evaluated(a, stepper), true_value(a, axes, stepper.position)].filter_map(value => value)
        rights =
          [evaluated(b, stepper), true_value(b, axes, stepper.position)].filter_map(value => value)
        (true_a, true_b) =
          (true_logarithm(a, axes, stepper.position), true_logarithm(b, axes, stepper.position))
        is_right = stepper.value() is some(value)
          and (lefts.any(left => rights.any(right => joint.could_give(left, right, value)))
            or joint.truly_gives(true_a, true_b, value))
        expect_right(stepper, formula, is_right)
      }
    })
  }
}

// A value, and how far from it a stepper's may be.
data Estimate { value: F64, error: F64 = 0.0 }

// Returns what an operation may give, allowing for its own rounding and underflow.
fn Estimate.joined(self, operation: Real, other: Estimate) -> Estimate {
  (a, b) = (@value, other.value)
  (value, error) = match operation {
    :sum(_, _) => (a + b, @error + other.error + 1e-14 * (a.abs() + b.abs()))
    :difference(_, _) => (a - b, @error + other.error + 1e-14 * (a.abs() + b.abs()))
    :product(_, _) => (a * b, @error * (b.abs() + other.error) + a.abs() * other.error)
    else => (a / b, (@error + (a / b).abs() * other.error) / max(b.abs() - other.error, 0.0))
  }

  Estimate { value, error: error + 1e-14 * value.abs() + 1e-322 }
}

fn is_polynomial(formula: Real) -> Bool {
  match formula {
    :constant(_) | :variable(_) => true
    :sum(a, b) | :difference(a, b) | :product(a, b) => is_polynomial(a) and is_polynomial(b)
    :quotient(a, :constant(_)) | :power(a, _) => is_polynomial(a)
    else => false
  }
}

// Returns what the rule for accuracy allows one of `any_named_parts` to be, once it's written out.
// It's none if that can't be told here, as where a part is out of range.
fn allowed(formula: Real, stepper: Stepper<F64>) -> List<Estimate>? {
  if is_polynomial(formula) or (formula is :exponential(_, a) and is_polynomial(a)) {
    value = try true_value(formula, stepper.plan.levels.map(level => level.axis), stepper.position)
    direct = Estimate { value: try evaluated(formula, stepper) }
    return [direct, Estimate { value, error: 1e-6 * value.abs() }]
  }

  match formula {
    :sum(a, b) | :difference(a, b) | :product(a, b) | :quotient(a, b) => {
      (lefts, rights) = (try allowed(a, stepper), try allowed(b, stepper))
      all = lefts.flat_map(left => rights.map(right => left.joined(formula, right)))
      if all.all(estimate => estimate.error.is_finite()) { all } else { none }
    }
    // The only call is a sine, which moves no further than its angle does.
    :call(_, arguments) => (try allowed(arguments.value[0], stepper)).map(angle => {
      Estimate { value: angle.value.sin(), error: angle.error + 1e-15 * angle.value.sin().abs() }
    })
    // Nothing is promised for a power of an exponential.
    else => none
  }
}

// Returns how many points had a value that wasn't just what `evaluate` gives, and were checked.
fn expect_named_parts_right(edit rng: Rng) -> Int {
  axes = any_axes(edit rng)
  formula = any_named_parts(edit rng, axes)
  idle_jumps = Size(1000 * rng.below(2))
  var checked = 0
  tour(edit rng, formula, axes, 400, stepper => {
    if is_worth_checking(stepper, evaluated(formula, stepper))
        and allowed(written_out(formula), stepper) is some(estimates) {
      is_right = stepper.value() is some(value)
        and estimates.any(estimate => (value - estimate.value).abs() <= estimate.error)
      expect_right(stepper, formula, is_right)
      checked += 1
    }
  }, idle_jumps)

  checked
}

// watch.tests compares these with the same formulas written out, but on a budget that never runs
// out.
test "so is each part of a formula that names them, on the stepper's own budget" (seed: u64) {
  var rng = random.new(seed)
  for _ in 0..4 { _ = expect_named_parts_right(edit rng) }
}

// The test above would pass if `allowed` were always none.
test "many points of such formulas are stepped and checked" {
  var rng = random.new(1), checked = 0
  for _ in 0..200 { checked += expect_named_parts_right(edit rng) }
  expect checked > 300
}

// Returns a polynomial or an exponential that's between 1 and 10^10 somewhere near the grid's
// start. Such an exponential may be too small for a float at the start itself, and then it's no
// chain.
fn any_angle(edit rng: Rng, axes: [Axis<F64>]) -> Real {
  (part, size) = (any_part(edit rng, axes), F64(10).pow(10.0 * rng.float()))
  position = axes.map(_ => Size(rng.below(400)))
  if part is :exponential(base, exponent) {
    steep = exponent.value.times(Real.whole([1, 1, 30][rng.below(3)]))
    shift = size.ln() / base.abs().ln() - (value_at(steep, axes, position) else return part)
    if shift.is_finite() { steep.plus(:constant(shift.round())).as_exponent_of(base) } else { part }
  } else {
    scale = size / (value_at(part, axes, position) else return part)
    if scale.is_finite() { part.times(:constant(scale)) } else { part }
  }
}

fn zero(_arguments: [F64]) -> F64? { 0.0 }

// Each is the function F of the angle A. The package can't see into `zero`.
const angle_texts: List<Text> = [
  "F(A)",
  "F(A + zero(x))",
  "F(zero(x) - (zero(x) - (A)))",
  "F(zero(x) - (zero(x) + -(A) + zero(x)))",
  "F((A + zero(x)) / 1024 * 1024)",
  "a = A; F(a)",
  "a = A + zero(x); zero(a) + F(a) + zero(a)",
  "2 * F(A) / 2",
]

// Whether a function could give this value for an angle within a millionth of a radian of this one.
fn is_value_near(function: Str, angle: F64, value: F64) -> Bool {
  error = match function {
    "sin" => value - angle.sin()
    "cos" => value - angle.cos()
    else => (value.atan() - angle.tan().atan()).sin()
  }

  error.abs() <= 1e-6
}

test "an angle is right to a millionth of a radian, or just what evaluate gives" (seed: u64) {
  var rng = random.new(seed), vocabulary = float_vocabulary()
  vocabulary.add_function("zero", 1, zero)
  for _ in 0..4 {
    axes = any_axes(edit rng)
    (angle, function) = (any_angle(edit rng, axes), ["sin", "cos", "tan"][rng.below(3)])
    text = angle_texts[rng.below(angle_texts.size)].replace("F", function).replace("A", "{angle}")
    formula = Real.read(text, vocabulary)
    tour(edit rng, formula, axes, 400, stepper => {
      if is_worth_checking(stepper, evaluated(formula, stepper)) {
        // An exponential that's too small for a float has no true value, and is as good as 0.
        expected = true_value(angle, axes, stepper.position) else 0.0
        is_right = stepper.value() is some(value) and is_value_near(function, expected, value)
        expect_right(stepper, formula, is_right)
      }
    })
  }
}
