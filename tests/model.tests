// Random formulas, and a plain evaluator that shares no code with the package's.

import random { Rng }
import recurrences { Arithmetic, Axis, Definition, Formula, Vocabulary }

// Returns the formula's value at a position, straight from the definitions.
pub fn value_at<N: Arithmetic>(formula: Formula<N>, axes: [Axis<N>], position: [Size]) -> N? {
  match formula {
    :constant(number) => number
    :variable(name) => {
      at = axes.find_where(axis => axis.name == name) else panic("the grid has every variable")
      N.from_int(position[at]).times(axes[at].step).plus(axes[at].start)
    }
    :sum(a, b) | :difference(a, b) | :product(a, b) | :quotient(a, b) => {
      (left, right) = (try value_at(a, axes, position), try value_at(b, axes, position))
      match formula {
        :sum(_, _) => left.plus(right)
        :difference(_, _) => left.plus(N.from_int(-1).times(right))
        :product(_, _) => left.times(right)
        else => left.divided_by(right)
      }
    }
    :power(a, exponent) => {
      base = try value_at(a, axes, position)
      var total = N.from_int(1)
      for _ in 0..exponent { total = total.times(base) }
      total
    }
    :exponential(base, a) => base.raised_to(try value_at(a, axes, position))
    :raised(a, b, _) => (try value_at(a, axes, position)).raised_to(try value_at(b, axes, position))
    :call(function, arguments) => {
      values = arguments.value.filter_map(argument => value_at(argument, axes, position))
      if values.size == arguments.value.size { function.apply(values) } else { none }
    }
    :named(_) | :with_names(_, _) => value_at(written_out(formula), axes, position)
  }
}

// Returns the formula with a copy of a named part's definition wherever it's used.
pub fn written_out<N: Arithmetic>(
  formula: Formula<N>,
  earlier: [Definition<N>] = [],
) -> Formula<N> {
  match formula {
    :constant(_) | :variable(_) => formula
    :sum(a, b) => written_out(a, earlier).plus(written_out(b, earlier))
    :difference(a, b) => written_out(a, earlier).minus(written_out(b, earlier))
    :product(a, b) => written_out(a, earlier).times(written_out(b, earlier))
    :quotient(a, b) => written_out(a, earlier).over(written_out(b, earlier))
    :power(a, exponent) => written_out(a, earlier).to_the(exponent)
    :exponential(base, a) => written_out(a, earlier).as_exponent_of(base)
    :raised(a, b, base) =>
      :raised(Frozen.of(written_out(a, earlier)), Frozen.of(written_out(b, earlier)), base)
    :call(function, arguments) =>
      :call(function, Frozen.of(arguments.map(argument => written_out(argument, earlier))))
    :named(index) => written_out(earlier[index].formula, earlier[..index])
    :with_names(own, body) => written_out(body, own.value)
  }
}

// A user's own number type: the integers modulo 2^16. They never grow, so a jump of any length can
// be checked. The powers of an odd number repeat in step with the exponent's wrapping.
pub data Word { bits: u16 }

Word is Shown {
  fn text(self) -> Text { "{@bits}" }
}

pub Word is Arithmetic {
  fn from_int(n: Int) -> Word { Word { bits: u16.wrap(n) } }
  fn plus(self, other: Word) -> Word { Word { bits: @bits +% other.bits } }
  fn times(self, other: Word) -> Word { Word { bits: @bits *% other.bits } }
  fn divided_by(self, divisor: Word) -> Word? { @times(try divisor.raised_to(Word.from_int(-1))) }

  fn raised_to(self, exponent: Word) -> Word? {
    if @bits % 2 == 0 { return none }
    var total: u16 = 1
    for bit in reverse 0..16 {
      total = total *% total *% if ((exponent.bits >> bit) & 1) == 1 { @bits } else { 1 }
    }

    Word { bits: total }
  }
}

const names: List<Text> = ["x", "y", "z"]

// Returns from one to three axes, of which x is the innermost.
pub fn random_axes<N: Arithmetic>(edit rng: Rng) -> List<Axis<N>> {
  names[..=rng.below(3)].reversed().map(name => {
    Axis { name, start: random_number<N>(edit rng), step: random_number<N>(edit rng) }
  })
}

// Returns a number near zero, so that ties, zeros and poles are common.
fn random_number<N: Arithmetic>(edit rng: Rng) -> N {
  number = N.from_int(rng.below(7) - 3)
  half = number.divided_by(N.from_int(2))
  if rng.below(6) == 0 and half is some(fraction) { fraction } else { number }
}

pub fn random_formula<N: Arithmetic>(edit rng: Rng, axes: [Axis<N>], depth: Int) -> Formula<N> {
  if depth == 0 or rng.below(8) == 0 {
    return match rng.below(12) {
      0..=2 => random_exponent(edit rng, axes).as_exponent_of(random_number<N>(edit rng))
      3 => random_power(edit rng, axes)
      else => random_leaf(edit rng, axes)
    }
  }

  if rng.below(8) == 0 { return random_with_names(edit rng, axes, depth) }
  a = random_formula(edit rng, axes, depth - 1)
  b = random_formula(edit rng, axes, depth - 1)
  random_operation(edit rng, a, b)
}

// Returns a formula that's about this deep when it's written out. Some of its parts are used many
// times and some never, and their names clash with each other's and with the formula's.
pub fn random_with_names<N: Arithmetic>(edit rng: Rng, axes: [Axis<N>], depth: Int) -> Formula<N> {
  var definitions = List<Definition<N>>(), formula = random_formula(edit rng, axes, 0)
  for level in 0..depth {
    definitions.push(Definition { name: ["a", "a_2", "f", "x"][rng.below(4)], formula })
    a = random_use(edit rng, axes, level)
    b = random_use(edit rng, axes, level)
    formula = random_operation(edit rng, a, b)
  }

  :with_names(Frozen.of(definitions), Frozen.of(formula))
}

fn random_use<N: Arithmetic>(edit rng: Rng, axes: [Axis<N>], last: Size) -> Formula<N> {
  match rng.below(4) {
    0 => random_formula(edit rng, axes, rng.below(last + 1))
    1 => :named(rng.below(last + 1))
    else => :named(last)
  }
}

fn random_operation<N: Arithmetic>(edit rng: Rng, a: Formula<N>, b: Formula<N>) -> Formula<N> {
  match rng.below(14) {
    0..=2 => a.plus(b)
    3..=4 => a.minus(b)
    5..=8 => a.times(b)
    9..=10 => a.over(b)
    11 => a.to_the(rng.below(4))
    12 => a.through("f", square_but_not_of_two<N>)
    else => Formula<N>.call_of("g", first_plus_twice_second<N>, [a, b])
  }
}

// Returns a polynomial in x, with its degree as it's written. Its coefficients are any formulas of
// the outer axes.
pub fn random_polynomial<N: Arithmetic>(
  edit rng: Rng,
  axes: [Axis<N>],
  depth: Int,
) -> (Formula<N>, Int) {
  outer = axes[..axes.size - 1]
  if depth == 0 {
    if rng.below(2) == 0 { return (:variable("x"), 1) }
    if outer.is_empty() { return (:constant(random_number<N>(edit rng)), 0) }
    return (random_formula(edit rng, outer, 1), 0)
  }

  (a, a_degree) = random_polynomial(edit rng, axes, depth - 1)
  (b, b_degree) = random_polynomial(edit rng, axes, rng.below(depth))
  match rng.below(6) {
    0 => (a.plus(b), max(a_degree, b_degree))
    1 => (a.minus(b), max(a_degree, b_degree))
    2..=4 => (a.times(b), a_degree + b_degree)
    else => {
      exponent = rng.below(4)
      (a.to_the(exponent), a_degree * exponent)
    }
  }
}

fn random_leaf<N: Arithmetic>(edit rng: Rng, axes: [Axis<N>]) -> Formula<N> {
  if rng.below(3) == 0 {
    :constant(random_number<N>(edit rng))
  } else {
    :variable(axes[rng.below(axes.size)].name)
  }
}

// Returns a formula that's small enough for an exact power of it to fit in memory.
fn random_exponent<N: Arithmetic>(edit rng: Rng, axes: [Axis<N>]) -> Formula<N> {
  a = random_leaf(edit rng, axes)
  b = random_leaf(edit rng, axes)
  c = random_leaf(edit rng, axes)
  match rng.below(6) {
    0..=1 => a
    2 => a.minus(b)
    3 => a.times(b).plus(c)
    4 => a.times(b.plus(c)).over(Formula<N>.whole(2))
    else => a.plus(b.through("f", square_but_not_of_two<N>))
  }
}

// Returns a power whose base is a formula. A fixed one may have no value.
fn random_power<N: Arithmetic>(edit rng: Rng, axes: [Axis<N>]) -> Formula<N> {
  exponent = Frozen.of(random_exponent(edit rng, axes))
  number = Formula.constant(random_number<N>(edit rng))
  if rng.below(2) == 0 {
    :raised(Frozen.of(number.over(:constant(random_number<N>(edit rng)))), exponent, :fixed)
  } else {
    :raised(Frozen.of(number.plus(:variable(axes[rng.below(axes.size)].name))), exponent, :varying)
  }
}

// Returns the functions that a random formula calls. One that doesn't call f may have a part with
// that name.
pub fn functions_of<N: Arithmetic>(formula: Formula<N>) -> Vocabulary<N> {
  var functions = Vocabulary<N>()
  if "{formula}".contains("f(") { functions.add_function("f", 1, square_of_first<N>) }
  functions.add_function("g", 2, first_plus_twice_second<N>)
  functions
}

fn square_of_first<N: Arithmetic>(one: [N]) -> N? { square_but_not_of_two(one[0]) }

fn square_but_not_of_two<N: Arithmetic>(n: N) -> N? {
  if n == N.from_int(2) { none } else { n.times(n) }
}

fn first_plus_twice_second<N: Arithmetic>(pair: [N]) -> N? { pair[0].plus(pair[1]).plus(pair[1]) }
