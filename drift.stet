// Bounds how far a chain of floats can be from its formula's true value, without running it.
//
// A chain's *size* is the value that it would reach if all of its links were positive. The size of
// a sum or a product is at most the sum or the product of the sizes, and rounding each link once,
// as a step does, moves any later value by at most `rounding` times the size. So one walk over a
// formula, in the algebra's own order, bounds the error of every value in a stretch of the grid.
// A chain of products is treated as the chain of its logarithms.

import ./arithmetic { Arithmetic }
import ./float_part { Part }
import ./formula { Definition, Formula }
import ./plan { Level }

// The most that one operation is out by, as a share of its result.
const rounding = F64.epsilon() / 2.0

// This is far more than a link can lose by underflowing in one product of chains.
const underflow = F64.smallest_normal()

// The points at which a part's chain is to be used, and how it gets to them.
pub data Stretch<N: Arithmetic> {
  levels: [Level<N>],
  position: [Size],
  axis: Size,
  // Where the chain was started afresh, with the other variables as constants. If this is none, its
  // links come from the plan.
  restart: Size? = none,
  // It goes this far along the part's axis, and the last so many steps are taken one at a time.
  end: Size,
  single_steps: Size,
}

// Returns this stretch with more single steps, as far as an axis goes.
pub fn Stretch.extended_by(self, steps: Size) -> Stretch<N> {
  more = min(steps, Size.largest() - @end)
  Stretch { ..self, end: @end + more, single_steps: @single_steps + more }
}

// Returns the most that a chain of sums is out by. It's infinite or NaN if there's no telling.
pub fn Stretch.absolute_error(self, part: Part<N>) -> F64 {
  var known = Known { definitions: part.definitions.value }
  sums = part.walk(formula => @polynomial(formula, edit known))
  steps = F64(@single_steps) + if part.is_nested { @outer_steps() } else { 0.0 }
  jumps = @moving_axes() * (sums.degree + 4.0)
  sums.error + (steps + jumps) * rounding * sums.size()
}

// The same for a power whose exponent is such a chain, as a share of the power's value.
pub fn Stretch.error_of_power(self, base: N, exponent: Part<N>) -> F64 {
  var known = Known { definitions: exponent.definitions.value }
  exponent.walk(formula => @sensitivity(base, formula, edit known)) * @absolute_error(exponent)
}

// The same for a chain of products, as a share of its value.
pub fn Stretch.relative_error(self, part: Part<N>) -> F64 {
  var known = Known { definitions: part.definitions.value }
  products = part.walk(formula => {
    // A merge may be in a polynomial factor, which is constant along the chain.
    if formula is :named(_) { _ = @polynomial(formula, edit known) }
    @exponential(formula, edit known)
  })

  // A jump does up to three times as much harm as the steps would, and steps may follow it.
  roundings = products.roundings + 4.0 * @moving_axes()
  products.error + roundings * rounding * @weight_of(products)
}

// The chain was made for the axes from this one to its own. Any other variable was a constant.
fn Stretch.first_axis(self) -> Size {
  if @restart is none { 0 } else { @axis }
}

fn Stretch.moving_axes(self) -> F64 { F64(@axis + 1 - @first_axis()) }
fn Stretch.outer_steps(self) -> F64 { @position[@first_axis()..@axis].sum(steps => F64(steps)) }

// What has been found for a source's named parts, so that a walk visits each of them once.
data Known<N: Arithmetic> {
  definitions: [Definition<N>],
  sums: Map<Size, Sums<N>> = Map(),
  products: Map<Size, Products> = Map(),
  are_whole: Map<Size, Bool> = Map(),
}

// What's known of a chain of sums. Its `spread` is the size of all but its first link, and `weight`
// is at least what its size would be if every link were 1.
data Sums<N: Arithmetic> {
  first: N,
  spread: F64 = 0.0,
  error: F64 = 0.0,
  degree: F64 = 0.0,
  weight: F64 = 1.0,
}

fn magnitude<N: Arithmetic>(number: N) -> F64 { number.as_native_float().abs() }
inline fn Sums.size(self) -> F64 { magnitude(@first) + @spread }
fn Sums.is_constant(self) -> Bool { @degree == 0.0 }

// A constant that isn't a polynomial is a part of its own, and is just what `evaluate` gives.
fn Sums.of_constant(value: N?) -> Sums<N> {
  if value is some(first) { Sums { first } } else { Sums<N>.unknown() }
}

fn Sums.unknown() -> Sums<N> {
  Sums { first: N.from_int(0), error: F64.infinity(), degree: F64.infinity() }
}

// Anything but a polynomial in the moving variables is unknown.
// allow(may-not-terminate): each call is for an operand or an earlier definition.
fn Stretch.polynomial(self, formula: Formula<N>, edit known: Known<N>) -> Sums<N> {
  match formula {
    :constant(first) => Sums { first }
    :variable(name) => @variable(name)
    :sum(a, b) => @polynomial(a, edit known).plus(@polynomial(b, edit known))
    :difference(a, b) => @polynomial(a, edit known).plus(@polynomial(b, edit known).negated())
    :product(a, b) => @polynomial(a, edit known).times(@polynomial(b, edit known), @moving_axes())
    :quotient(a, b) => @polynomial(a, edit known).over(@polynomial(b, edit known))
    :power(base, exponent) => @polynomial(base, edit known).to_the(exponent, @moving_axes())
    :exponential(first, a) => Sums { first }.raised_to(@polynomial(a, edit known))
    :raised(a, b, _) => @polynomial(a, edit known).raised_to(@polynomial(b, edit known))
    :call(function, arguments) => {
      operands = arguments.value.map(argument => @polynomial(argument, edit known))
      if not operands.all(operand => operand.is_constant()) { return Sums<N>.unknown() }
      Sums.of_constant(function.apply(operands.map(operand => operand.first)))
    }
    :named(index) => {
      if known.sums.get(index) is some(sums) { return sums }
      sums = @polynomial(known.definitions[index].formula, edit known)
      known.sums[index] = sums
      sums
    }
    :with_names(_, _) => panic("a source is flat")
  }
}

inline fn Stretch.axis_of(self, name: Str) -> Size {
  @levels.find_where(level => level.axis.name == name) else panic("each variable has an axis")
}

fn Stretch.variable(self, name: Str) -> Sums<N> {
  at = @axis_of(name)
  axis = @levels[at].axis
  if not (@first_axis() <= at <= @axis) or axis.step == N.from_int(0) {
    return Sums { first: axis.at(@position[at]) }
  }

  // A coordinate is rounded up to three times, and so is the one that a chain restarts from.
  (start, end) = (@restart else 0, if at == @axis { @end } else { @position[at] })
  roundings = if start == 0 { 3.0 } else { 6.0 }
  reach = magnitude(axis.start) + F64(end) * magnitude(axis.step)
  Sums {
    first: axis.at(start),
    spread: F64(end - start) * magnitude(axis.step),
    error: roundings * rounding * reach + underflow,
    degree: 1.0,
    weight: 1.0 + F64(end - start),
  }
}

inline fn Sums.negated(self) -> Sums<N> { Sums { ..self, first: @first.times(N.from_int(-1)) } }

inline fn Sums.plus(self, other: Sums<N>) -> Sums<N> {
  (first, spread) = (@first.plus(other.first), @spread + other.spread)
  error = @error + other.error + rounding * (magnitude(first) + spread)
  Sums { first, spread, error, degree: max(@degree, other.degree), weight: @weight + other.weight }
}

inline fn Sums.times(self, other: Sums<N>, axes: F64) -> Sums<N> {
  (degree, weight) = (@degree + other.degree, @weight * other.weight)
  inherited = @error * (other.size() + other.error) + @size() * other.error

  // Leibniz's rule rounds each of a link's terms at most so many times, for each axis.
  roundings = (2.0 * degree + 3.0) * axes
  Sums {
    first: @first.times(other.first),
    spread: @spread * other.size() + magnitude(@first) * other.spread,
    error: inherited + roundings * rounding * (@size() * other.size()) + underflow * weight,
    degree,
    weight,
  }
}

fn Sums.over(self, divisor: Sums<N>) -> Sums<N> {
  if not divisor.is_constant() { return Sums<N>.unknown() }
  first = @first.divided_by(divisor.first) else return Sums<N>.unknown()
  (size, least) = (@size() / divisor.size(), divisor.size() - divisor.error)
  inherited = if least > 0.0 {
    @error / least + size * (divisor.error / least)
  } else {
    F64.infinity()
  }

  error = inherited + rounding * size + underflow * @weight
  Sums { ..self, first, spread: @spread / divisor.size(), error }
}

// allow(may-not-terminate): each call halves the exponent.
fn Sums.to_the(self, exponent: Size, axes: F64) -> Sums<N> {
  if exponent == 0 { return Sums { first: N.from_int(1) } }
  if exponent == 1 { return self }
  even = @times(self, axes).to_the(exponent / 2, axes)
  if exponent % 2 == 0 { even } else { even.times(self, axes) }
}

fn Sums.raised_to(self, exponent: Sums<N>) -> Sums<N> {
  if not (@is_constant() and exponent.is_constant()) { return Sums<N>.unknown() }
  Sums.of_constant(@first.raised_to(exponent.first))
}

// What's known of a chain of products. It has its exponents' `error`, and each of its links has
// been rounded so many times since.
data Products { error: F64 = 0.0, roundings: F64 = 0.0, degree: F64 = 0.0, weight: F64 = 1.0 }

// allow(may-not-terminate): each call is for an operand or an earlier definition.
fn Stretch.exponential(self, formula: Formula<N>, edit known: Known<N>) -> Products {
  match formula {
    :product(a, b) | :quotient(a, b) => {
      (left, right) = (@exponential(a, edit known), @exponential(b, edit known))
      Products {
        error: left.error + right.error,
        roundings: left.roundings + right.roundings + 1.0,
        degree: max(left.degree, right.degree),
        weight: left.weight + right.weight,
      }
    }
    :power(a, exponent) => {
      (base, count) = (@exponential(a, edit known), F64(exponent))
      Products { ..base, error: count * base.error, roundings: count * (base.roundings + 1.0) }
    }
    :exponential(base, a) => @fixed_base_power(base, a, edit known)
    :raised(a, b, :fixed) => {
      base = @polynomial(a, edit known)
      if base.is_constant() {
        @fixed_base_power(base.first, b, edit known)
      } else {
        Products { error: F64.infinity() }
      }
    }
    :constant(_)
      | :variable(_)
      | :sum(_, _)
      | :difference(_, _)
      | :raised(_, _, :varying)
      | :call(_, _) => Products {
        error: if @polynomial(formula, edit known).is_constant() { 0.0 } else { F64.infinity() },
      }
    :named(index) => {
      if known.products.get(index) is some(products) { return products }
      products = @exponential(known.definitions[index].formula, edit known)
      known.products[index] = products
      products
    }
    :with_names(_, _) => panic("a source is flat")
  }
}

fn Stretch.fixed_base_power(self, base: N, exponent: Formula<N>, edit known: Known<N>) -> Products {
  sums = @polynomial(exponent, edit known)
  if sums.is_constant() { return Products {} }
  error = @sensitivity(base, exponent, edit known) * sums.error
  Products { error, roundings: 2.0, degree: sums.degree, weight: sums.weight }
}

// Returns how many of its links' roundings a value has, all told. Link k is multiplied into it
// C(n, k) times in n steps.
fn Stretch.weight_of(self, products: Products) -> F64 {
  steps = F64(@end - (@restart else 0)) + @outer_steps()
  var total = 1.0, binomial = 1.0, k = 0.0
  while k < products.degree and k < steps and total < products.weight {
    binomial *= (steps - k) / (k + 1.0)
    total += binomial
    k += 1.0
  }

  min(total, products.weight)
}

// Returns what share of a power is lost for each unit that its exponent is out by.
fn Stretch.sensitivity(self, base: N, exponent: Formula<N>, edit known: Known<N>) -> F64 {
  logarithm = magnitude(base).ln().abs()
  if not (base.as_native_float() < 0.0) { return logarithm }

  // The least error could leave a negative base with no power. But whole numbers are only rounded
  // to whole numbers, so if they're out by less than 1, they're exact.
  if @is_whole(exponent, edit known) { logarithm + 1.0 } else { F64.infinity() }
}

// Whether the formula only adds and multiplies whole numbers.
// allow(may-not-terminate): each call is for an operand or an earlier definition.
fn Stretch.is_whole(self, formula: Formula<N>, edit known: Known<N>) -> Bool {
  match formula {
    :constant(number) => has_no_fraction(number)
    :variable(name) => {
      axis = @levels[@axis_of(name)].axis
      has_no_fraction(axis.start) and has_no_fraction(axis.step)
    }
    :sum(a, b) | :difference(a, b) | :product(a, b) =>
      @is_whole(a, edit known) and @is_whole(b, edit known)
    :power(base, _) => @is_whole(base, edit known)
    :quotient(_, _) | :exponential(_, _) | :raised(_, _, _) | :call(_, _) => false
    :named(index) => {
      if known.are_whole.get(index) is some(is_whole) { return is_whole }
      is_whole = @is_whole(known.definitions[index].formula, edit known)
      known.are_whole[index] = is_whole
      is_whole
    }
    :with_names(_, _) => panic("a source is flat")
  }
}

fn has_no_fraction<N: Arithmetic>(number: N) -> Bool {
  magnitude(number).floor() == magnitude(number)
}
