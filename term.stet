// The algebra of chains: what each part of a formula becomes, given what its operands became.
//
// Axes are numbered from the outermost. A chain runs along one axis, and its links are terms that
// only depend on the axes outside it.

import ./arithmetic { Arithmetic }
import ./chain { Operator, choose }
import ./formula { Formula, Function }
import ./proofs/polynomial { is_product, is_sum, leibniz, link, link_after }

pub type Term<N: Arithmetic> = constant(N) | chain(Chain<N>) | computed(Computed)

pub data Chain<N: Arithmetic> { axis: Size, operator: Operator, links: List<Term<N>> }

// Refers to one of the algebra's computations, so that a term that's used twice is computed once.
pub data Computed { axis: Size, index: Size }

// Work that no chain stands for, which is done again whenever its axis or an outer one moves.
pub data Computation<N: Arithmetic> { axis: Size, action: Action<N>, operands: List<Term<N>> }

// A join adds or multiplies two values. A direct action comes with the formula that it evaluates.
pub type Action<N: Arithmetic> = join(Operator) | direct(Direct<N>, Formula<N>)

// An operation that may have no value. `raise` holds the base, and its operand is the exponent.
pub type Direct<N: Arithmetic> = divide | raise(N) | call(Function<N>)

pub fn Direct.apply(self, operands: [N]) -> N? {
  match self {
    :divide => operands[0].divided_by(operands[1])
    :raise(base) => base.raised_to(operands[0])
    :call(function) => function.apply(operands)
  }
}

pub fn Term.whole(n: Int) -> Term<N> { :constant(N.from_int(n)) }

fn Term.is_whole(self, n: Int) -> Bool { self is :constant(number) and number == N.from_int(n) }

// Returns a chain, without the links at its end that would change nothing.
pub fn Term.of_links(axis: Size, operator: Operator, take links: List<Term<N>>) -> Term<N> {
  require links.size > 0
  claim if axis == 0 and operator == :add and are_constants(old links) {
    result.is_plain()
      and result.numbers().size <= (old links).size
      and every n: Size { result.at(n) == link_after(numbers_in(old links), 0, n) }
  }

  spec all = links
  var kept = links
  while kept.size > 1 and kept[kept.size - 1].is_whole(operator.identity) {
    invariant if are_constants(all) and operator == :add {
      every at in kept.size..all.size { all[at].number() == 0 }
    }

    _ = kept.pop()
  }

  prove if are_constants(all) and operator == :add {
    every n: Size {
      link_after(numbers_in(kept), 0, n) == link_after(numbers_in(all), 0, n)
    }
  } by {
    polynomial.zeros_add_nothing(numbers_in(kept), numbers_in(all))
  }

  if kept.size == 1 { kept.remove(0) } else { :chain(Chain { axis, operator, links: kept }) }
}

// Returns the innermost axis that the term depends on, or -1 for a constant.
fn Term.axis(self) -> Int {
  match self {
    :constant(_) => -1
    :chain(chain) => chain.axis
    :computed(computed) => computed.axis
  }
}

// Returns the term's links as a chain along `axis`, if it is one. A term that doesn't depend on the
// axis is a chain of one link, with either operator.
fn Term.links(self, axis: Int, operator: Operator) -> List<Term<N>>? {
  if @axis() < axis { return [self] }
  if self is :chain(chain) and chain.operator == operator { chain.links } else { none }
}

// These three read what `links` would return, without copying it.
inline fn Term.has_links(self, axis: Int, operator: Operator) -> Bool {
  @axis() < axis or (self is :chain(chain) and chain.operator == operator)
}

inline fn Term.size_along(self, axis: Int) -> Size {
  if self is :chain(chain) and chain.axis == axis { chain.links.size } else { 1 }
}

inline fn Term.link(self, axis: Int, at: Size) -> read Term<N> {
  if self is :chain(chain) and chain.axis == axis { chain.links[at] } else { self }
}

// Adds the term's links to a list, if it's a constant or a chain of sums of constants along `axis`.
// Otherwise it returns false, and may have added some.
inline fn Term.list_numbers(self, axis: Size, edit numbers: List<N>) -> Bool {
  if not @has_links(axis, :add) { return false }
  for at in 0..@size_along(axis) {
    :constant(number) = @link(axis, at) else return false
    numbers.push(number)
  }

  true
}

// A computation's operands only refer to the computations before it.
pub type Algebra<N: Arithmetic> {
  pub readonly computations: List<Computation<N>> = [],
  // Room for `product_of_numbers` to work in, which is kept to save allocating it each time.
  scratch: List<N> = [],
}

pub fn Algebra.new() -> Algebra<N> { Algebra {} }

// Returns the sum or the product of two terms.
// allow(may-not-terminate): it recurses on links, which belong to an outer axis, or once on
// two chains, which then merge.
pub fn Algebra.combine(edit self, operator: Operator, a: Term<N>, b: Term<N>) -> Term<N> {
  claim if a.is_number() and b.is_number() {
    result.is_number() and result.number() == operator.exact(a.number(), b.number())
  }

  claim if a.is_plain() and b.is_plain() {
    result.is_plain()
      and @computations.size == old @computations.size
      and result.degree()
        <= (if operator == :add { max(a.degree(), b.degree()) } else { a.degree() + b.degree() })
      and every n: Size { result.at(n) == operator.exact(a.at(n), b.at(n)) }
  }

  proof polynomial.one_link_stays(a.number())
  proof polynomial.one_link_stays(b.number())
  proof polynomial.one_link_stays(operator.exact(a.number(), b.number()))
  if a is :constant(left) and b is :constant(right) {
    return :constant(operator.apply(left, right))
  }

  if operator == :multiply and (a.is_whole(0) or b.is_whole(0)) { return Term<N>.whole(0) }

  axis = Size(max(a.axis(), b.axis()))
  if a.has_links(axis, operator) and b.has_links(axis, operator) {
    (shorter, longer) = if a.size_along(axis) < b.size_along(axis) { (a, b) } else { (b, a) }
    links = @link_by_link(operator, axis, shorter, longer)
    proof polynomial.sums_always_add(a.numbers(), b.numbers(), numbers_in(links))
    return Term<N>.of_links(axis, operator, links)
  }

  if operator == :multiply
      and not (N.is_integer or N.is_fraction)
      and @product_of_numbers(axis, a, b) is some(links) {
    return Term<N>.of_links(axis, :add, links)
  }

  if operator == :multiply
      and a.links(axis, :add) is some(left)
      and b.links(axis, :add) is some(right) {
    links = @polynomial_product(left, right)
    proof polynomial.products_always_multiply(a.numbers(), b.numbers(), numbers_in(links))
    return Term<N>.of_links(axis, :add, links)
  }

  // Chains are gathered on the left, so x^2 + f(x) + x has one chain for x^2 + x.
  (a_chain, a_rest) = @split(a, axis, operator)
  (b_chain, b_rest) = @split(b, axis, operator)
  chains = @combine(operator, a_chain, b_chain)
  rest = @join(operator, a_rest, b_rest)
  @join(operator, chains, rest)
}

// Takes a term apart into a chain with this operator, and the rest that it's joined to.
fn Algebra.split(self, term: Term<N>, axis: Size, operator: Operator) -> (Term<N>, Term<N>) {
  nothing = Term<N>.whole(operator.identity)
  if term.has_links(axis, operator) { return (term, nothing) }
  if term is :computed(computed) {
    computation = @computations[computed.index]
    if computation.action == :join(operator) and computation.operands is [left, right] {
      if left.has_links(axis, operator) { return (left, right) }
    }
  }

  (nothing, term)
}

// {a, +, b} + {c, +, d} is {a + c, +, b + d}, and the same goes for multiplication.
fn Algebra.link_by_link(
  edit self,
  operator: Operator,
  axis: Size,
  shorter: Term<N>,
  longer: Term<N>,
) -> List<Term<N>> {
  spec is_simple = operator == :add
    and axis == 0
    and shorter.is_plain()
    and longer.is_plain()
    and shorter.degree() <= longer.degree()
  claim if is_simple {
    are_constants(result)
      and result.size == longer.numbers().size
      and @computations.size == old @computations.size
      and is_sum(shorter.numbers(), longer.numbers(), numbers_in(result))
  }

  var links = List<Term<N>>()
  links.reserve_exact(longer.size_along(axis))
  for at in 0..longer.size_along(axis) {
    invariant if is_simple {
      are_constants(links) and @computations.size == old @computations.size and every i in 0..at {
        links[i].number() == link(shorter.numbers(), i) + link(longer.numbers(), i)
      }
    }

    other = longer.link(axis, at)
    links.push(
      if at >= shorter.size_along(axis) {
        other
      } else if shorter.link(axis, at) is :constant(left) and other is :constant(right) {
        :constant(operator.apply(left, right))
      } else {
        @combine(operator, shorter.link(axis, at), other)
      }
    )
  }

  links
}

// Does the arithmetic of `polynomial_product`, in the same order, where every link is a constant.
// Returns none for any other terms. Big integers and fractions don't come here, since they're
// costly to copy, and sampled.stet has a quicker way for them.
fn Algebra.product_of_numbers(edit self, axis: Size, a: Term<N>, b: Term<N>) -> List<Term<N>>? {
  @scratch.clear()
  if not a.list_numbers(axis, edit @scratch) { return none }
  height = @scratch.size
  if not b.list_numbers(axis, edit @scratch) { return none }
  width = @scratch.size - height
  @scratch.grow_by(width, N.from_int(1))
  @scratch.grow_by(height + width - 1, N.from_int(0))
  (stepped, weights, totals) = (height, height + width, height + 2 * width)
  edit numbers = @scratch[..]
  for j in 0..height {
    if j > 0 {
      for k in 1..width {
        numbers[stepped + k - 1] = numbers[stepped + k - 1].plus(numbers[stepped + k])
        numbers[weights + k] = numbers[weights + k].plus(numbers[weights + k - 1])
      }
    }

    for k in 0..width {
      product = numbers[weights + k].times(numbers[j]).times(numbers[stepped + k])
      numbers[totals + j + k].accumulate_sum(product)
    }
  }

  numbers[totals..].map(total => Term<N>.constant(total))
}

// Multiplies two chains of sums, by Leibniz's rule for differences: link j + k of the product gets
// C(j + k, j) times link j of `a`, times what link k of `b` is after j steps.
fn Algebra.polynomial_product(edit self, a: [Term<N>], b: [Term<N>]) -> List<Term<N>> {
  require a.size > 0, b.size > 0
  spec is_simple = are_constants(a) and are_constants(b)
  spec first = numbers_in(a)
  spec second = numbers_in(b)
  claim if is_simple {
    are_constants(result)
      and @computations.size == old @computations.size
      and is_product(first, second, numbers_in(result))
  }

  var links = List.filled(a.size + b.size - 1, Term<N>.whole(0))
  var stepped = copy b, weights = List.filled(b.size, N.from_int(1))
  for j, link in a {
    invariant links.size == a.size + b.size - 1
      and stepped.size == b.size
      and weights.size == b.size
    invariant if is_simple {
      @computations.size == old @computations.size
        and are_constants(links)
        and are_constants(stepped)
    }

    invariant if is_simple {
      every at in 0..links.size { links[at].number() == leibniz(first, second, at, 0, j) }
    }

    invariant if is_simple { is_at_row(second, stepped, weights, max(j - 1, 0)) }

    if j > 0 {
      proof polynomial.diagonal_is_one(j)
      proof polynomial.diagonal_is_one(j - 1)
      for k in 1..b.size {
        invariant stepped.size == b.size and weights.size == b.size
        invariant if is_simple {
          @computations.size == old @computations.size and are_constants(stepped)
        }

        invariant if is_simple {
          every i in 0..b.size {
            stepped[i].number() == link_after(second, i, if i < k - 1 { j } else { j - 1 })
              and weights[i].integer()
                == if i < k { choose(j + i, j) } else { choose(j - 1 + i, j - 1) }
          }
        }

        proof polynomial.link_steps(second, k - 1, j - 1)
        prove choose(j + k, j) == choose(j - 1 + k, j - 1) + choose(j + k - 1, j)
        stepped[k - 1] = @combine(:add, stepped[k - 1], stepped[k])
        weights[k] = weights[k].plus(weights[k - 1])
      }

      proof polynomial.link_steps(second, b.size - 1, j - 1)
    }

    prove if is_simple { is_at_row(second, stepped, weights, j) }

    for k in 0..b.size {
      invariant links.size == a.size + b.size - 1
      invariant if is_simple {
        @computations.size == old @computations.size and are_constants(links)
      }

      invariant if is_simple {
        every at in 0..links.size {
          links[at].number()
            == leibniz(first, second, at, 0, if j <= at < j + k { j + 1 } else { j })
        }
      }

      weighted = @combine(:multiply, :constant(weights[k]), link)
      product = @combine(:multiply, weighted, stepped[k])
      links[j + k] = @combine(:add, links[j + k], product)
    }
  }

  links
}

// allow(may-not-terminate): each call halves the exponent.
pub fn Algebra.power(edit self, base: Term<N>, exponent: Size) -> Term<N> {
  claim if base.is_plain() {
    result.is_plain()
      and @computations.size == old @computations.size
      and result.degree() <= base.degree() * exponent
      and every n: Size { result.at(n) == base.at(n).power(exponent) }
  }

  proof polynomial.one_link_stays(1)
  prove every n: Size {
    base.at(n).power(exponent)
      == (base.at(n) * base.at(n)).power(exponent / 2)
        * if exponent % 2 == 0 { 1 } else { base.at(n) }
  } by {
    polynomial.power_by_squaring(base.at(n), exponent)
  }

  if exponent == 0 { return Term<N>.whole(1) }
  if exponent == 1 { return base }
  square = @combine(:multiply, base, base)
  even = @power(square, exponent / 2)
  if exponent % 2 == 0 { even } else { @combine(:multiply, even, base) }
}

// Returns `a` divided by `b`, which are the terms for the formulas `dividend` and `divisor`.
pub fn Algebra.quotient(
  edit self,
  a: Term<N>,
  b: Term<N>,
  dividend: Formula<N>,
  divisor: Formula<N>,
) -> Term<N> {
  if quotient_chain(a, b) is some(quotient) { return quotient }

  one = Term<N>.whole(1)
  if quotient_chain(one, b) is some(inverse) { return @combine(:multiply, a, inverse) }
  if N.is_field and b.axis() < a.axis() {
    inverse = @direct(:divide, [one, b], Formula<N>.whole(1).over(divisor))
    return @combine(:multiply, a, inverse)
  }

  @direct(:divide, [a, b], dividend.over(divisor))
}

// Divides link by link. Returns none unless that's known to be exact at every point.
// allow(may-not-terminate): it recurses on links, which belong to an outer axis.
fn quotient_chain<N: Arithmetic>(a: Term<N>, b: Term<N>) -> Term<N>? {
  if b.is_whole(1) { return a }
  if a is :constant(left) and b is :constant(right) { return :constant(try left.divided_by(right)) }

  axis = Size(max(a.axis(), b.axis()))
  var links = List<Term<N>>()

  // {c, +, d} / b is {c / b, +, d / b}.
  if b.axis() < axis and a.links(axis, :add) is some(addends) {
    for addend in addends { links.push(try quotient_chain(addend, b)) }
    return Term<N>.of_links(axis, :add, links)
  }

  // {c, *, d} / {e, *, f} is {c / e, *, d / f}.
  var top = try a.links(axis, :multiply), bottom = try b.links(axis, :multiply)
  size = max(top.size, bottom.size)
  top.grow_to(size, Term<N>.whole(1))
  bottom.grow_to(size, Term<N>.whole(1))
  for at in 0..size { links.push(try quotient_chain(top[at], bottom[at])) }
  Term<N>.of_links(axis, :multiply, links)
}

// Returns `base` to the power `exponent`, which is the formula `part`.
pub fn Algebra.exponential(edit self, base: N, exponent: Term<N>, part: Formula<N>) -> Term<N> {
  exponential_chain(base, exponent) else @direct(:raise(base), [exponent], part)
}

// b^{c, +, d} is {b^c, *, b^d}. Returns none unless all of those powers are known to exist, since
// the formula may still have values: 2^(9 - x) starts with ten integers, though 2^-1 isn't one.
// allow(may-not-terminate): it recurses on links, which belong to an outer axis.
fn exponential_chain<N: Arithmetic>(base: N, exponent: Term<N>) -> Term<N>? {
  match exponent {
    :constant(number) => {
      power = try base.raised_to(number)
      if power.is_out_of_range() { none } else { :constant(power) }
    }
    :chain(chain) if chain.operator == :add => {
      var links = List<Term<N>>()
      for link in chain.links { links.push(try exponential_chain(base, link)) }
      Term<N>.of_links(chain.axis, :multiply, links)
    }
    :chain(_) | :computed(_) => none
  }
}

// Returns a term that evaluates `part` afresh each time, unless its value is known now.
pub fn Algebra.direct(
  edit self,
  action: Direct<N>,
  take operands: List<Term<N>>,
  part: Formula<N>,
) -> Term<N> {
  known = operands.filter_map(operand => if operand is :constant(number) { number } else { none })
  if known.size == operands.size and action.apply(known) is some(number) {
    return :constant(number)
  }

  @compute(:direct(action, part), operands)
}

fn Algebra.join(edit self, operator: Operator, a: Term<N>, b: Term<N>) -> Term<N> {
  if a.is_whole(operator.identity) { return b }
  if b.is_whole(operator.identity) { return a }
  @compute(:join(operator), [a, b])
}

fn Algebra.compute(edit self, take action: Action<N>, take operands: List<Term<N>>) -> Term<N> {
  // A constant part that has no value, such as 1 / 0, goes with the outermost axis.
  var axis: Size = 0
  for operand in operands { axis = max(axis, operand.axis()) }
  @computations.push(Computation { axis, action, operands })
  :computed(Computed { axis, index: @computations.size - 1 })
}

// The claims above are about polynomials over big integers on one axis, in these terms.

spec fn Term.is_number(self) -> Bool { N.is_integer and self is :constant(_) }

pub spec fn Term.number(self) -> Int {
  if self is :constant(number) { number.integer() } else { 0 }
}

pub spec fn are_constants<N: Arithmetic>(terms: [Term<N>]) -> Bool {
  N.is_integer and every term in terms { term is :constant(_) }
}

pub spec fn numbers_in<N: Arithmetic>(terms: [Term<N>]) -> [Int] {
  terms.map(term => term.number())
}

// Whether the term is an integer, or a chain of sums of integers along the first axis.
pub spec fn Term.is_plain(self) -> Bool {
  match self {
    :constant(_) => N.is_integer
    :chain(chain) => chain.axis == 0
      and chain.operator == :add
      and chain.links.size > 0
      and are_constants(chain.links)
    :computed(_) => false
  }
}

pub spec fn Term.numbers(self) -> [Int] {
  if self is :chain(chain) { numbers_in(chain.links) } else { [@number()] }
}

pub spec fn Term.degree(self) -> Int { @numbers().size - 1 }

// The term's value after some steps.
pub spec fn Term.at(self, steps: Int) -> Int { link_after(@numbers(), 0, steps) }

// Whether `stepped` is `links` after j steps, and each weight k is C(j + k, j).
spec fn is_at_row<N: Arithmetic>(links: [Int], stepped: [Term<N>], weights: [N], j: Int) -> Bool {
  stepped.size == links.size and weights.size == links.size and every k in 0..links.size {
    stepped[k].number() == link_after(links, k, j) and weights[k].integer() == choose(j + k, j)
  }
}
