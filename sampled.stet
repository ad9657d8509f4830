// A shortcut to the chain of a polynomial in one variable, in big integers or fractions.
//
// A chain's links are the differences of its first values. So this evaluates the polynomial at a
// few points in machine words, and allocates nothing but the links. Exact numbers have only one
// such chain, so it's the one that the algebra would find.

part proofs/sampled

import ./arithmetic { Arithmetic, domain, exact, is_proved_type }
import ./formula { Formula }
import ./grid { Axis, names_of, point_at, steps_along, value_on }
import ./proofs/algebra
import ./proofs/links { link, link_after }
import ./ratio { Ratio, least_common_multiple, product }
import ./rational { Rational, integer, over }
import ./term { Term }

// The last link of x^34 is at least 34!, which is too large for an i128.
const max_degree = 33

// A deeper formula is left to the algebra, which needs less of the stack for each level.
const max_levels = 1000

// Returns none if the formula isn't such a polynomial, or its numbers don't fit in machine words.
pub fn sampled_chain<N: Arithmetic>(formula: Formula<N>, axes: [Axis<N>]) -> Term<N>? {
  spec inner = axes.size - 1
  claim if is_proved_type<N>() and result is some(root) {
    every position: List<Size> { value_on(formula, axes, position) == root.at(position) }
  }

  claim if is_proved_type<N>() and result is some(root) {
    root.is_valid([])
      and inner >= 0
      and root.is_polynomial(inner)
      and root.degree(inner) <= formula.degree_in(names_of(axes)[inner])
  }

  if not (N.is_integer or N.is_fraction) { return none }
  var variable: Size? = none
  count = 1 + try degree_of(formula, axes, max_levels, edit variable)
  axis = try variable
  var sampler = try Sampler.along(axes[axis], count)
  denominator = try sampler.push(formula)
  spec chain = chain_of(formula, axes[axis])
  proof if is_proved_type<N>() {
    chain_fits_degree(formula, axes[axis], names_of(axes)[axis])
    chain_is_right(formula, axes, axis)
    prove every k in 0..count {
      over(sampler.stack[count + k], denominator) == link_after(chain, :add, 0, k)
    } by {
      chain_has_values(formula, axes[axis], k)
    }
  }

  links = try differences<N>(edit sampler.stack[count..], denominator, proof_only(chain))
  prove if is_proved_type<N>() {
    every position: List<Size> { term.values(links, position) == chain }
  }

  Term<N>.of_links(axis, :add, links)
}

// Returns the links of a chain, from the numerators of as many of its first values.
inline fn differences<N: Arithmetic>(
  edit values: [i128],
  denominator: u64,
  chain: ProofOnly<List<Rational>>,
) -> List<Term<N>>? {
  spec is_covered = is_proved_type<N>()
    and is_denominator<N>(denominator)
    and every k in 0..(old values).size {
      over((old values)[k], denominator) == link_after(chain, :add, 0, k)
    }

  claim if is_covered and result is some(links) {
    links.size == values.size and every at, term in links {
      term is :constant(number) and exact(number) == link(chain, :add, at)
    }
  }

  var links = List<Term<N>>()
  links.reserve_exact(values.size)
  for done in 0..values.size {
    invariant links.size == done
      and if is_covered {
        every at, term in links {
          term is :constant(number) and exact(number) == link(chain, :add, at)
        }
      }

    invariant if is_covered {
      every k in 0..values.size - done {
        over(values[k], denominator) == link_after(chain, :add, done, k)
      }
    }

    if values[0] == i128.min_value() { return none }
    var number = N.from_int(0)
    number.assign_word_ratio(Ratio(values[0], denominator))
    links.push(:constant(number))
    for at in 1..values.size - done {
      invariant if is_covered {
        every k in 0..values.size - done {
          over(values[k], denominator) == link_after(chain, :add, done + Int(k < at - 1), k)
        }
      }

      spec next = link_after(chain, :add, done + 1, at - 1)
      proof if is_covered {
        prove over(values[at], denominator) == link_after(chain, :add, done, at)
        rational.numerators_subtract(values[at], values[at - 1], denominator, next)
      }

      values[at - 1] = try values[at].checked_sub(values[at - 1])
    }
  }

  links
}

// Returns a polynomial's degree as it's written, and notes its variable's axis.
fn degree_of<N: Arithmetic>(
  formula: Formula<N>,
  axes: [Axis<N>],
  levels: Size,
  edit variable: Size?,
) -> Size? {
  decreases levels
  spec names = names_of(axes)
  claim if result is not none and variable != old variable {
    old variable is none
      and variable is some(axis)
      and axis < axes.size
      and names.find(names[axis]) == axis
  }

  claim every name: List<u8> {
    if result is some(degree) and (variable is none or names.get(variable else 0) == name) {
      has_only(formula, name) and degree == formula.degree_in(name)
    }
  }

  if levels == 0 { return none }
  degree = match formula {
    :constant(_) => 0
    :variable(name) => {
      axis = try axes.find_where(axis => axis.name == name)
      if variable is some(other) and other != axis { return none }
      variable = axis
      1
    }
    :sum(a, b) | :difference(a, b) | :product(a, b) => {
      (left, right) = (
        try degree_of(a, axes, levels - 1, edit variable),
        try degree_of(b, axes, levels - 1, edit variable),
      )
      if formula is :product(_, _) { left + right } else { max(left, right) }
    }
    :power(a, exponent) => (try degree_of(a, axes, levels - 1, edit variable)) * exponent
    :quotient(a, b) if N.is_fraction and b is :constant(_) =>
      try degree_of(a, axes, levels - 1, edit variable)
    :quotient(_, _)
      | :exponential(_, _)
      | :raised(_, _, _)
      | :call(_, _)
      | :named(_)
      | :with_names(_, _) => return none
  }

  if degree <= max_degree { degree } else { none }
}

// A stack of rows, each with the numerators of a formula's values at `count` points. The first row
// is the variable's.
type Sampler { stack: List<i128>, count: Size, variable_denominator: u64 }

fn Sampler.along<N: Arithmetic>(axis: Axis<N>, count: Size) -> Sampler? {
  require count > 0
  claim if is_proved_type<N>() and result is some(sampler) {
    sampler.count == count
      and sampler.stack.size == count
      and is_denominator<N>(sampler.variable_denominator)
      and every k in 0..count { sampler.point(k) == axis.value_at(k) }
  }

  (start, step) = (try axis.start.as_word_ratio(), try axis.step.as_word_ratio())
  denominator = try least_common_multiple(start.denominator, step.denominator)
  increase = try step.numerator_over(denominator)
  var stack = List<i128>()
  stack.reserve_exact(4 * count)
  stack.push(try start.numerator_over(denominator))
  spec first = stack[0]
  for at in 1..count {
    invariant stack.size == at and every k in 0..at { stack[k] == first + increase * k }

    stack.push(try stack[at - 1].checked_add(increase))
  }

  prove every k in 0..count {
    if is_proved_type<N>() { over(stack[k], denominator) == axis.value_at(k) }
  } by {
    if is_proved_type<N>() {
      rational.numerator_scales(increase, denominator, k)
      rational.numerators_add(first, increase * k, denominator)
    }
  }

  Sampler { stack, count, variable_denominator: denominator }
}

// Pushes a polynomial's row, and returns its denominator.
// allow(may-not-terminate): each call is for an operand, so it's as deep as the formula.
fn Sampler.push<N: Arithmetic>(edit self, formula: Formula<N>) -> u64? {
  spec is_covered = is_proved_type<N>()
    and old @stack.size >= old @count
    and is_denominator<N>(old @variable_denominator)
  claim if is_covered and result is some(denominator) {
    is_sampled(formula) and is_denominator<N>(denominator) and @has_row_on(old @stack, old self)
  }

  claim if is_covered and result is some(denominator) {
    every k in 0..@count {
      over(@in_row(1, k), denominator) == sample(formula, (old self).point(k))
    }
  }

  match formula {
    :constant(number) => @push_constant(try number.as_word_ratio())
    :variable(_) => @push_variable()
    :sum(a, b) | :difference(a, b) | :product(a, b) => {
      (left, right) = (try @push(a), try @push(b))
      if formula is :product(_, _) {
        @multiply(left, right)
      } else {
        @add(left, right, if formula is :sum(_, _) { 1 } else { -1 })
      }
    }
    :power(a, exponent) => {
      base = try @push(a)
      @raise(base, exponent)
    }
    :quotient(a, b) => {
      :constant(divisor) = b.value else return none
      (left, right) = (try @push(a), @push_constant(try reciprocal(divisor)))
      @multiply(left, right)
    }
    :exponential(_, _) | :raised(_, _, _) | :call(_, _) | :named(_) | :with_names(_, _) => none
  }
}

fn reciprocal<N: Arithmetic>(number: N) -> Ratio? {
  N.from_int(1).divided_by(number)?.as_word_ratio()
}

fn Sampler.push_constant(edit self, ratio: Ratio) -> u64 {
  @stack.grow_by(@count, ratio.numerator())
  ratio.denominator
}

fn Sampler.push_variable(edit self) -> u64 {
  claim result == @variable_denominator and @has_row_on(old @stack, old self)
  claim if old @stack.size >= @count {
    every k in 0..@count { @in_row(1, k) == (old @stack)[k] }
  }

  for at in 0..@count { @stack.push(@stack[at]) }
  @variable_denominator
}

// These replace the top rows with their result. They take those rows' denominators, and return its.

fn Sampler.add(edit self, left: u64, right: u64, sign: Int) -> u64? {
  spec is_covered = left > 0 and right > 0 and old @stack.size >= 2 * old @count
  claim if is_covered and result is some(denominator) {
    0 < denominator <= left * right
      and @has_row_on((old @stack)[..old @stack.size - 2 * old @count], old self)
  }

  claim every k in 0..old @count {
    if is_covered and result is some(denominator) {
      (a, b) = (over((old self).in_row(2, k), left), over((old self).in_row(1, k), right))
      over(@in_row(1, k), denominator) == a.plus(b.times(integer(sign)))
    }
  } by {
    if is_covered and result is some(denominator) {
      over_common((old self).in_row(2, k), left, (old self).in_row(1, k), right, sign, denominator)
    }
  }

  denominator = try least_common_multiple(left, right)
  (left_scale, right_scale) = (i128(denominator / left), i128(denominator / right) * sign)
  top = @stack.size - @count
  for at in top..@stack.size {
    invariant @stack.size == old @stack.size and every i in 0..@stack.size {
      @stack[i]
        == if top <= i + @count < at {
          (old @stack)[i] * left_scale + (old @stack)[i + @count] * right_scale
        } else {
          (old @stack)[i]
        }
    }

    scaled = try product(@stack[at - @count], left_scale)
    @stack[at - @count] = try scaled.checked_add(try product(@stack[at], right_scale))
  }

  @stack.truncate(top)
  denominator
}

fn Sampler.multiply(edit self, left: u64, right: u64) -> u64? {
  spec is_covered = left > 0 and right > 0 and old @stack.size >= 2 * old @count
  claim if is_covered and result is some(denominator) {
    denominator == left * right
      and @has_row_on((old @stack)[..old @stack.size - 2 * old @count], old self)
  }

  claim every k in 0..old @count {
    if is_covered and result is some(denominator) {
      (a, b) = (over((old self).in_row(2, k), left), over((old self).in_row(1, k), right))
      over(@in_row(1, k), denominator) == a.times(b)
    }
  } by {
    if is_covered {
      rational.product_of_fractions((old self).in_row(2, k), left, (old self).in_row(1, k), right)
    }
  }

  top = @stack.size - @count
  for at in top..@stack.size {
    invariant @stack.size == old @stack.size and every i in 0..@stack.size {
      @stack[i]
        == if top <= i + @count < at {
          (old @stack)[i] * (old @stack)[i + @count]
        } else {
          (old @stack)[i]
        }
    }

    @stack[at - @count] = try product(@stack[at - @count], @stack[at])
  }

  @stack.truncate(top)
  left.checked_mul(right)
}

fn Sampler.raise(edit self, denominator: u64, exponent: Size) -> u64? {
  spec is_covered = denominator > 0 and old @stack.size >= old @count
  claim if is_covered and result is some(power) {
    power > 0
      and (denominator > 1 or power == 1)
      and @has_row_on((old @stack)[..old @stack.size - old @count], old self)
  }

  claim every k in 0..old @count {
    if is_covered and result is some(power) {
      over(@in_row(1, k), power) == over((old self).in_row(1, k), denominator).power(exponent)
    }
  } by {
    if is_covered {
      rational.power_of_fraction((old self).in_row(1, k), denominator, exponent)
    }
  }

  top = @stack.size - @count
  for at in top..@stack.size {
    invariant @stack.size == old @stack.size and every i in 0..@stack.size {
      @stack[i]
        == if top <= i < at { Int((old @stack)[i]).power(exponent) } else { (old @stack)[i] }
    }

    @stack[at] = try checked_power(@stack[at], exponent)
  }

  u64.of(try checked_power(denominator, exponent))
}

inline fn checked_power(base: i128, exponent: Size) -> i128? {
  claim if result is some(power) { power == Int(base).power(exponent) }

  if exponent == 0 { return 1 }
  var power = base
  for bit in reverse 0..u64(exponent).bit_width() - 1 {
    invariant power == Int(base).power(exponent >> bit)

    proof power_of_sum(base, exponent >> (bit + 1), exponent >> (bit + 1))
    prove exponent >> bit == 2 * (exponent >> (bit + 1)) + ((exponent >> bit) & 1)
    power = try product(power, power)
    if ((exponent >> bit) & 1) == 1 { power = try product(power, base) }
  }

  power
}
