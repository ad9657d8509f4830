// The algebra of chains: what each part of a formula becomes, given what its operands became.
//
// Axes are numbered from the outermost. A chain runs along one axis, and its links are terms that
// only depend on the axes outside it.

import ./arithmetic { Arithmetic }
import ./chain { Operator }
import ./formula { Formula, Function }

pub type Term<N: Arithmetic> = constant(N) | chain(Chain<N>) | computed(Computed)

pub data Chain<N: Arithmetic> { axis: Size, operator: Operator, links: List<Term<N>> }

// Refers to one of the algebra's computations, so that a term that's used twice is computed once.
pub data Computed { axis: Size, index: Size }

// Work that no chain stands for, which is done again whenever its axis or an outer one moves.
pub data Computation<N: Arithmetic> { axis: Size, action: Action<N>, operands: List<Term<N>> }

// A join adds or multiplies two values. A direct action comes with the formula that it evaluates.
pub type Action<N: Arithmetic> = join(Operator) | direct(Direct<N>, Formula<N>)

// An operation that may have no value. `raise` holds the base, and its operand is the exponent.
pub type Direct<N: Arithmetic> = divide | raise(N) | call(Function<N>)

pub fn Direct.apply(self, operands: [N]) -> N? {
  match self {
    :divide => operands[0].divided_by(operands[1])
    :raise(base) => base.raised_to(operands[0])
    :call(function) => function.apply(operands)
  }
}

pub fn Term.whole(n: Int) -> Term<N> { :constant(N.from_int(n)) }

fn Term.is_whole(self, n: Int) -> Bool { self is :constant(number) and number == N.from_int(n) }

// Returns a chain, without the links at its end that would change nothing.
pub fn Term.of_links(axis: Size, operator: Operator, take links: List<Term<N>>) -> Term<N> {
  require links.size > 0

  var kept = links
  while kept.size > 1 and kept[kept.size - 1].is_whole(operator.identity) { _ = kept.pop() }
  if kept.size == 1 { kept.remove(0) } else { :chain(Chain { axis, operator, links: kept }) }
}

// Returns the innermost axis that the term depends on, or -1 for a constant.
fn Term.axis(self) -> Int {
  match self {
    :constant(_) => -1
    :chain(chain) => chain.axis
    :computed(computed) => computed.axis
  }
}

// Returns the term's links as a chain along `axis`, if it is one. A term that doesn't depend on the
// axis is a chain of one link, with either operator.
fn Term.links(self, axis: Int, operator: Operator) -> List<Term<N>>? {
  if @axis() < axis { return [self] }
  if self is :chain(chain) and chain.operator == operator { chain.links } else { none }
}

// A computation's operands only refer to the computations before it.
pub type Algebra<N: Arithmetic> { pub readonly computations: List<Computation<N>> }

pub fn Algebra.new() -> Algebra<N> { Algebra { computations: [] } }

// Returns the sum or the product of two terms.
pub fn Algebra.combine(edit self, operator: Operator, a: Term<N>, b: Term<N>) -> Term<N> {
  if a is :constant(left) and b is :constant(right) {
    return :constant(operator.apply(left, right))
  }

  if operator == :multiply and (a.is_whole(0) or b.is_whole(0)) { return Term<N>.whole(0) }

  axis = Size(max(a.axis(), b.axis()))
  if a.links(axis, operator) is some(left) and b.links(axis, operator) is some(right) {
    return Term<N>.of_links(axis, operator, @link_by_link(operator, left, right))
  }

  if operator == :multiply
      and a.links(axis, :add) is some(left)
      and b.links(axis, :add) is some(right) {
    return Term<N>.of_links(axis, :add, @polynomial_product(left, right))
  }

  // Chains are gathered on the left, so x^2 + f(x) + x has one chain for x^2 + x.
  (a_chain, a_rest) = @split(a, axis, operator)
  (b_chain, b_rest) = @split(b, axis, operator)
  chains = @combine(operator, a_chain, b_chain)
  rest = @join(operator, a_rest, b_rest)
  @join(operator, chains, rest)
}

// Takes a term apart into a chain with this operator, and the rest that it's joined to.
fn Algebra.split(self, term: Term<N>, axis: Size, operator: Operator) -> (Term<N>, Term<N>) {
  nothing = Term<N>.whole(operator.identity)
  if term.links(axis, operator) is not none { return (term, nothing) }
  if term is :computed(computed) {
    computation = @computations[computed.index]
    if computation.action == :join(operator) and computation.operands is [left, right] {
      if left.links(axis, operator) is not none { return (left, right) }
    }
  }

  (nothing, term)
}

// {a, +, b} + {c, +, d} is {a + c, +, b + d}, and the same goes for multiplication.
fn Algebra.link_by_link(
  edit self,
  operator: Operator,
  a: [Term<N>],
  b: [Term<N>],
) -> List<Term<N>> {
  (shorter, longer) = if a.size < b.size { (a, b) } else { (b, a) }
  var links = List<Term<N>>()
  for at, link in shorter { links.push(@combine(operator, link, longer[at])) }
  links.extend(longer[shorter.size..])
  links
}

// Multiplies two chains of sums, by Leibniz's rule for differences: link j + k of the product gets
// C(j + k, j) times link j of `a`, times what link k of `b` is after j steps.
fn Algebra.polynomial_product(edit self, a: [Term<N>], b: [Term<N>]) -> List<Term<N>> {
  require a.size > 0, b.size > 0

  var links = List.filled(a.size + b.size - 1, Term<N>.whole(0))
  var stepped = copy b, weights = List.filled(b.size, N.from_int(1))
  for j, link in a {
    if j > 0 {
      for k in 1..b.size {
        stepped[k - 1] = @combine(:add, stepped[k - 1], stepped[k])
        weights[k] = weights[k].plus(weights[k - 1])
      }
    }

    for k in 0..b.size {
      weighted = @combine(:multiply, :constant(weights[k]), link)
      product = @combine(:multiply, weighted, stepped[k])
      links[j + k] = @combine(:add, links[j + k], product)
    }
  }

  links
}

pub fn Algebra.power(edit self, base: Term<N>, exponent: Size) -> Term<N> {
  if exponent == 0 { return Term<N>.whole(1) }
  if exponent == 1 { return base }
  square = @combine(:multiply, base, base)
  even = @power(square, exponent / 2)
  if exponent % 2 == 0 { even } else { @combine(:multiply, even, base) }
}

// Returns `a` divided by `b`, which are the terms for the formulas `dividend` and `divisor`.
pub fn Algebra.quotient(
  edit self,
  a: Term<N>,
  b: Term<N>,
  dividend: Formula<N>,
  divisor: Formula<N>,
) -> Term<N> {
  if quotient_chain(a, b) is some(quotient) { return quotient }

  one = Term<N>.whole(1)
  if quotient_chain(one, b) is some(inverse) { return @combine(:multiply, a, inverse) }
  if N.is_field and b.axis() < a.axis() {
    inverse = @direct(:divide, [one, b], Formula<N>.whole(1).over(divisor))
    return @combine(:multiply, a, inverse)
  }

  @direct(:divide, [a, b], dividend.over(divisor))
}

// Divides link by link. Returns none unless that's known to be exact at every point.
fn quotient_chain<N: Arithmetic>(a: Term<N>, b: Term<N>) -> Term<N>? {
  if b.is_whole(1) { return a }
  if a is :constant(left) and b is :constant(right) { return :constant(try left.divided_by(right)) }

  axis = Size(max(a.axis(), b.axis()))
  var links = List<Term<N>>()

  // {c, +, d} / b is {c / b, +, d / b}.
  if b.axis() < axis and a.links(axis, :add) is some(addends) {
    for addend in addends { links.push(try quotient_chain(addend, b)) }
    return Term<N>.of_links(axis, :add, links)
  }

  // {c, *, d} / {e, *, f} is {c / e, *, d / f}.
  var top = try a.links(axis, :multiply), bottom = try b.links(axis, :multiply)
  size = max(top.size, bottom.size)
  top.grow_to(size, Term<N>.whole(1))
  bottom.grow_to(size, Term<N>.whole(1))
  for at in 0..size { links.push(try quotient_chain(top[at], bottom[at])) }
  Term<N>.of_links(axis, :multiply, links)
}

// Returns `base` to the power `exponent`, which is the formula `part`.
pub fn Algebra.exponential(edit self, base: N, exponent: Term<N>, part: Formula<N>) -> Term<N> {
  exponential_chain(base, exponent) else @direct(:raise(base), [exponent], part)
}

// b^{c, +, d} is {b^c, *, b^d}. Returns none unless all of those powers are known to exist, since
// the formula may still have values: 2^(9 - x) starts with ten integers, though 2^-1 isn't one.
fn exponential_chain<N: Arithmetic>(base: N, exponent: Term<N>) -> Term<N>? {
  match exponent {
    :constant(number) => {
      power = try base.raised_to(number)
      if power.is_out_of_range() { none } else { :constant(power) }
    }
    :chain(chain) if chain.operator == :add => {
      var links = List<Term<N>>()
      for link in chain.links { links.push(try exponential_chain(base, link)) }
      Term<N>.of_links(chain.axis, :multiply, links)
    }
    :chain(_) | :computed(_) => none
  }
}

// Returns a term that evaluates `part` afresh each time, unless its value is known now.
pub fn Algebra.direct(
  edit self,
  action: Direct<N>,
  take operands: List<Term<N>>,
  part: Formula<N>,
) -> Term<N> {
  known = operands.filter_map(operand => if operand is :constant(number) { number } else { none })
  if known.size == operands.size and action.apply(known) is some(number) {
    return :constant(number)
  }

  @compute(:direct(action, part), operands)
}

fn Algebra.join(edit self, operator: Operator, a: Term<N>, b: Term<N>) -> Term<N> {
  if a.is_whole(operator.identity) { return b }
  if b.is_whole(operator.identity) { return a }
  @compute(:join(operator), [a, b])
}

fn Algebra.compute(edit self, take action: Action<N>, take operands: List<Term<N>>) -> Term<N> {
  // A constant part that has no value, such as 1 / 0, goes with the outermost axis.
  var axis: Size = 0
  for operand in operands { axis = max(axis, operand.axis()) }
  @computations.push(Computation { axis, action, operands })
  :computed(Computed { axis, index: @computations.size - 1 })
}
