// Why the differences of a polynomial's first values are its chain. It has a chain with one more
// link than its degree, and each link is the first of the differences of the one before.

part of sampled

// Whether the formula has no variable but this one.
spec fn has_only<N: Arithmetic>(formula: Formula<N>, name: [u8]) -> Bool {
  formula.is_arithmetic_in([name])
}

// Whether it's a polynomial, which may divide by constants that have inverses.
spec fn is_sampled<N: Arithmetic>(formula: Formula<N>) -> Bool {
  match formula {
    :constant(_) | :variable(_) => true
    :sum(a, b) | :difference(a, b) | :product(a, b) => is_sampled(a) and is_sampled(b)
    :power(a, _) => is_sampled(a)
    :quotient(a, b) => is_sampled(a) and inverse(b) is not none
    :exponential(_, _) | :raised(_, _, _) | :call(_, _) | :named(_) | :with_names(_, _) => false
  }
}

spec fn inverse<N: Arithmetic>(formula: Formula<N>) -> Rational? {
  if formula is :constant(number) { domain<N>().quotient(integer(1), exact(number)) } else { none }
}

// Such a polynomial's value, where its variable is x.
spec fn sample<N: Arithmetic>(formula: Formula<N>, x: Rational) -> Rational {
  match formula {
    :constant(number) => exact(number)
    :variable(_) => x
    :sum(a, b) => sample(a, x).plus(sample(b, x))
    :difference(a, b) => sample(a, x).plus(sample(b, x).times(integer(-1)))
    :product(a, b) => sample(a, x).times(sample(b, x))
    :power(a, exponent) => sample(a, x).power(exponent)
    :quotient(a, b) => sample(a, x).times(inverse(b) else integer(0))
    :exponential(_, _) | :raised(_, _, _) | :call(_, _) | :named(_) | :with_names(_, _) =>
      integer(0)
  }
}

proof fn sample_is_value<N: Arithmetic>(
  formula: Formula<N>,
  names: [[u8]],
  point: [Rational],
  axis: Int,
) {
  require 0 <= axis < names.size, point.size == names.size, names.find(names[axis]) == axis
  require is_sampled(formula), has_only(formula, names[axis]), domain<N>().has(point[axis])
  claim formula.value_at(names, point) == sample(formula, point[axis])
  claim domain<N>().has(sample(formula, point[axis]))

  if formula is :sum(a, b) | :difference(a, b) | :product(a, b) {
    sample_is_value(a, names, point, axis)
    sample_is_value(b, names, point, axis)
  } else if formula is :power(a, exponent) {
    sample_is_value(a, names, point, axis)
    rational.power_stays_in(domain<N>(), sample(a, point[axis]), exponent)
  } else if formula is :quotient(a, b) and b is :constant(number) {
    sample_is_value(a, names, point, axis)
    rational.quotient_by_inverse(domain<N>(), sample(a, point[axis]), exact(number))
  }
}

// The polynomial's chain along an axis, by the algebra's rules.
spec fn chain_of<N: Arithmetic>(formula: Formula<N>, axis: Axis<N>) -> [Rational] {
  claim result.size > 0

  match formula {
    :constant(number) => [exact(number)]
    :variable(_) => [exact(axis.start), exact(axis.step)]
    :sum(a, b) => sum_of(chain_of(a, axis), chain_of(b, axis))
    :difference(a, b) => sum_of(chain_of(a, axis), product_of(chain_of(b, axis), [integer(-1)]))
    :product(a, b) => product_of(chain_of(a, axis), chain_of(b, axis))
    :power(a, exponent) => power_of(chain_of(a, axis), exponent)
    :quotient(a, b) => product_of(chain_of(a, axis), [inverse(b) else integer(0)])
    :exponential(_, _) | :raised(_, _, _) | :call(_, _) | :named(_) | :with_names(_, _) => [
      integer(0),
    ]
  }
}

spec fn sum_of(a: [Rational], b: [Rational]) -> [Rational] {
  range_list(0, max(a.size, b.size)).map(at => link(a, :add, at).plus(link(b, :add, at)))
}

spec fn product_of(a: [Rational], b: [Rational]) -> [Rational] {
  range_list(0, a.size + b.size - 1).map(at => algebra.leibniz(a, b, at, 0, a.size))
}

spec fn power_of(base: [Rational], exponent: Int) -> [Rational] {
  require base.size > 0
  claim result.size == (base.size - 1) * max(exponent, 0) + 1

  if exponent <= 0 { [integer(1)] } else { product_of(power_of(base, exponent - 1), base) }
}

proof fn power_has_values(base: [Rational], exponent: Int, steps: Int) {
  require base.size > 0, steps >= 0
  decreases exponent
  claim link_after(power_of(base, exponent), :add, 0, steps)
    == link_after(base, :add, 0, steps).power(exponent)

  if exponent > 0 {
    power_has_values(base, exponent - 1, steps)
    algebra.multiplies(power_of(base, exponent - 1), base, power_of(base, exponent), steps)
  }
}

proof fn chain_has_values<N: Arithmetic>(formula: Formula<N>, axis: Axis<N>, steps: Int) {
  require steps >= 0

  spec links = chain_of(formula, axis)
  claim link_after(links, :add, 0, steps) == sample(formula, axis.value_at(steps))

  if formula is :sum(a, b) | :difference(a, b) | :product(a, b) {
    (left, right) = (chain_of(a, axis), chain_of(b, axis))
    chain_has_values(a, axis, steps)
    chain_has_values(b, axis, steps)
    if formula is :sum(_, _) {
      algebra.merges(:add, left, right, links, 0, steps)
    } else if formula is :product(_, _) {
      algebra.multiplies(left, right, links, steps)
    } else {
      algebra.multiplies(right, [integer(-1)], product_of(right, [integer(-1)]), steps)
      algebra.merges(:add, left, product_of(right, [integer(-1)]), links, 0, steps)
    }
  } else if formula is :power(a, exponent) {
    chain_has_values(a, axis, steps)
    power_has_values(chain_of(a, axis), exponent, steps)
  } else if formula is :quotient(a, b) {
    chain_has_values(a, axis, steps)
    algebra.multiplies(chain_of(a, axis), [inverse(b) else integer(0)], links, steps)
  } else if formula is :variable(_) {
    algebra.even_steps(links, steps)
  }
}

proof fn chain_fits_degree<N: Arithmetic>(formula: Formula<N>, axis: Axis<N>, name: [u8]) {
  require is_sampled(formula), has_only(formula, name)
  claim chain_of(formula, axis).size == formula.degree_in(name) + 1

  if formula is :sum(a, b) | :difference(a, b) | :product(a, b) | :quotient(a, b) {
    chain_fits_degree(a, axis, name)
    chain_fits_degree(b, axis, name)
  } else if formula is :power(a, _) {
    chain_fits_degree(a, axis, name)
  }
}

// The chain's value at a position is the formula's.
proof fn chain_is_right<N: Arithmetic>(formula: Formula<N>, axes: [Axis<N>], axis: Int) {
  spec names = names_of(axes)

  require 0 <= axis < axes.size, names.find(names[axis]) == axis
  require is_sampled(formula), has_only(formula, names[axis])

  claim every position: List<Size> {
    value_on(formula, axes, position)
      == link_after(chain_of(formula, axes[axis]), :add, 0, steps_along(position, axis))
  } by {
    chain_has_values(formula, axes[axis], steps_along(position, axis))
    sample_is_value(formula, names, point_at(axes, position), axis)
  }
}

proof fn over_common(a: Int, left: Int, b: Int, right: Int, sign: Int, common: Int) {
  require left > 0, right > 0, common > 0, common % left == 0, common % right == 0
  claim over(a * (common / left) + b * (common / right * sign), common)
    == over(a, left).plus(over(b, right).times(integer(sign)))

  rational.over_multiple(a, left, common)
  rational.numerator_scales(b * (common / right), common, sign)
  rational.numerators_add(a * (common / left), b * (common / right) * sign, common)
}

// Whether the stack is one row on top of `under`, and the rest of the sampler is as it was.
spec fn Sampler.has_row_on(self, under: [i128], earlier: Sampler) -> Bool {
  @count == earlier.count
    and @variable_denominator == earlier.variable_denominator
    and @stack.size == under.size + @count
    and every at in 0..under.size { @stack[at] == under[at] }
}

// Number k in the row that's so many from the top, where the top one is 1.
spec fn Sampler.in_row(self, row: Int, k: Int) -> Int {
  @stack.get(@stack.size - row * @count + k) else 0
}

// The variable's value at point k.
spec fn Sampler.point(self, k: Int) -> Rational {
  over(@stack.get(k) else 0, @variable_denominator)
}

// Whether a row can have this denominator. Among the integers, it has to be 1.
spec fn is_denominator<N: Arithmetic>(denominator: Int) -> Bool {
  denominator == 1 or (denominator > 1 and not N.is_integer)
}
