// A shortcut to the chain of a polynomial in one variable, in big integers or fractions.
//
// A chain's links are the differences of its first values. So this evaluates the polynomial at a
// few points in machine words, and allocates nothing but the links. Exact numbers have only one
// such chain, so it's the one that the algebra would find.

import ./arithmetic { Arithmetic }
import ./formula { Formula }
import ./grid { Axis }
import ./ratio { Ratio, least_common_multiple, product }
import ./term { Term }

// The last link of x^34 is at least 34!, which is too large for an i128.
const max_degree = 33

// A deeper formula is left to the algebra, which needs less of the stack for each level.
const max_levels = 1000

// Returns none if the formula isn't such a polynomial, or its numbers don't fit in machine words.
pub fn sampled_chain<N: Arithmetic>(formula: Formula<N>, axes: [Axis<N>]) -> Term<N>? {
  if not (N.is_integer or N.is_fraction) { return none }
  var variable: Size? = none
  count = 1 + try degree_of(formula, axes, max_levels, edit variable)
  axis = try variable
  var sampler = try Sampler.along(axes[axis], count)
  denominator = try sampler.push(formula)
  edit values = sampler.stack[count..]
  var links = List<Term<N>>()
  links.reserve_exact(count)
  for done in 0..count {
    if values[0] == i128.min_value() { return none }
    var link = N.from_int(0)
    link.assign_word_ratio(Ratio(values[0], denominator))
    links.push(:constant(link))
    for at in 1..count - done { values[at - 1] = try values[at].checked_sub(values[at - 1]) }
  }

  Term<N>.of_links(axis, :add, links)
}

// Returns a polynomial's degree as it's written, and notes its variable's axis.
fn degree_of<N: Arithmetic>(
  formula: Formula<N>,
  axes: [Axis<N>],
  levels: Size,
  edit variable: Size?,
) -> Size? {
  decreases levels

  if levels == 0 { return none }
  degree = match formula {
    :constant(_) => 0
    :variable(name) => {
      axis = try axes.find_where(axis => axis.name == name)
      if variable is some(other) and other != axis { return none }
      variable = axis
      1
    }
    :sum(a, b) | :difference(a, b) | :product(a, b) => {
      (left, right) = (
        try degree_of(a, axes, levels - 1, edit variable),
        try degree_of(b, axes, levels - 1, edit variable),
      )
      if formula is :product(_, _) { left + right } else { max(left, right) }
    }
    :power(a, exponent) => (try degree_of(a, axes, levels - 1, edit variable)) * exponent
    :quotient(a, b) if N.is_fraction and b is :constant(_) =>
      try degree_of(a, axes, levels - 1, edit variable)
    :quotient(_, _) | :exponential(_, _) | :call(_, _) => return none
  }

  if degree <= max_degree { degree } else { none }
}

// A stack of rows, each with the numerators of a formula's values at `count` points. The first row
// is the variable's.
type Sampler { stack: List<i128>, count: Size, variable_denominator: u64 }

fn Sampler.along<N: Arithmetic>(axis: Axis<N>, count: Size) -> Sampler? {
  (start, step) = (try axis.start.as_word_ratio(), try axis.step.as_word_ratio())
  denominator = try least_common_multiple(start.denominator, step.denominator)
  increase = try step.numerator_over(denominator)
  var stack = List<i128>()
  stack.reserve_exact(4 * count)
  stack.push(try start.numerator_over(denominator))
  for at in 1..count { stack.push(try stack[at - 1].checked_add(increase)) }
  Sampler { stack, count, variable_denominator: denominator }
}

// Pushes a polynomial's row, and returns its denominator.
// allow(may-not-terminate): each call is for an operand, so it's as deep as the formula.
fn Sampler.push<N: Arithmetic>(edit self, formula: Formula<N>) -> u64? {
  match formula {
    :constant(number) => @push_constant(try number.as_word_ratio())
    :variable(_) => @push_variable()
    :sum(a, b) | :difference(a, b) | :product(a, b) => {
      (left, right) = (try @push(a), try @push(b))
      if formula is :product(_, _) {
        @multiply(left, right)
      } else {
        @add(left, right, if formula is :sum(_, _) { 1 } else { -1 })
      }
    }
    :power(a, exponent) => {
      base = try @push(a)
      @raise(base, exponent)
    }
    :quotient(a, b) => {
      :constant(divisor) = b.value else return none
      (left, right) = (try @push(a), @push_constant(try reciprocal(divisor)))
      @multiply(left, right)
    }
    :exponential(_, _) | :call(_, _) => none
  }
}

fn reciprocal<N: Arithmetic>(number: N) -> Ratio? {
  N.from_int(1).divided_by(number)?.as_word_ratio()
}

fn Sampler.push_constant(edit self, ratio: Ratio) -> u64 {
  @stack.grow_by(@count, ratio.numerator())
  ratio.denominator
}

fn Sampler.push_variable(edit self) -> u64 {
  for at in 0..@count { @stack.push(@stack[at]) }
  @variable_denominator
}

// These replace the top rows with their result. They take those rows' denominators, and return its.

fn Sampler.add(edit self, left: u64, right: u64, sign: Int) -> u64? {
  denominator = try least_common_multiple(left, right)
  (left_scale, right_scale) = (i128(denominator / left), i128(denominator / right) * sign)
  top = @stack.size - @count
  for at in top..@stack.size {
    scaled = try product(@stack[at - @count], left_scale)
    @stack[at - @count] = try scaled.checked_add(try product(@stack[at], right_scale))
  }

  @stack.truncate(top)
  denominator
}

fn Sampler.multiply(edit self, left: u64, right: u64) -> u64? {
  top = @stack.size - @count
  for at in top..@stack.size {
    @stack[at - @count] = try product(@stack[at - @count], @stack[at])
  }

  @stack.truncate(top)
  left.checked_mul(right)
}

fn Sampler.raise(edit self, denominator: u64, exponent: Size) -> u64? {
  for edit value in @stack[@stack.size - @count..] {
    var power: i128 = if exponent == 0 { 1 } else { value }
    for bit in reverse 0..u64(exponent).bit_width() - 1 {
      power = try product(power, power)
      if ((exponent >> bit) & 1) == 1 { power = try product(power, value) }
    }

    value = power
  }

  denominator.checked_pow(exponent)
}
