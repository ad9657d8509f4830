// The algebra of chains: what each part of a formula becomes, given what its operands became.
//
// Axes are numbered from the outermost. A chain runs along one axis, and its links are terms that
// only depend on the axes outside it.

import ./arithmetic { Arithmetic }
import ./chain { Operator }
import ./formula { Formula, Function }

pub type Term<N: Arithmetic> = constant(N) | chain(Chain<N>) | computed(Computed)

pub data Chain<N: Arithmetic> { axis: Size, operator: Operator, links: List<Term<N>> }

// Refers to one of the algebra's computations, so that a term that's used twice is computed once.
pub data Computed { axis: Size, index: Size }

// Work that no chain stands for, which is done again whenever its axis or an outer one moves.
pub data Computation<N: Arithmetic> { axis: Size, action: Action<N>, operands: List<Term<N>> }

// A join adds or multiplies two values. A direct action comes with the formula that it evaluates.
pub type Action<N: Arithmetic> = join(Operator) | direct(Direct<N>, Formula<N>)

// An operation that may have no value. `raise` holds the base, and its operand is the exponent.
pub type Direct<N: Arithmetic> = divide | raise(N) | call(Function<N>)

pub fn Direct.apply(self, operands: [N]) -> N? {
  match self {
    :divide => operands[0].divided_by(operands[1])
    :raise(base) => base.raised_to(operands[0])
    :call(function) => function.apply(operands)
  }
}

pub fn Term.whole(n: Int) -> Term<N> { :constant(N.from_int(n)) }

fn Term.is_whole(self, n: Int) -> Bool { self is :constant(number) and number == N.from_int(n) }

// Returns a chain, without the links at its end that would change nothing.
pub fn Term.of_links(axis: Size, operator: Operator, take links: List<Term<N>>) -> Term<N> {
  require links.size > 0

  var kept = links
  while kept.size > 1 and kept[kept.size - 1].is_whole(operator.identity) { _ = kept.pop() }
  if kept.size == 1 { kept.remove(0) } else { :chain(Chain { axis, operator, links: kept }) }
}

// Returns the innermost axis that the term depends on, or -1 for a constant.
fn Term.axis(self) -> Int {
  match self {
    :constant(_) => -1
    :chain(chain) => chain.axis
    :computed(computed) => computed.axis
  }
}

// A computation's operands only refer to the computations before it.
pub type Algebra<N: Arithmetic> { pub readonly computations: List<Computation<N>> }

pub fn Algebra.new() -> Algebra<N> { Algebra { computations: [] } }

// Returns the sum or the product of two terms.
pub fn Algebra.combine(edit self, operator: Operator, a: Term<N>, b: Term<N>) -> Term<N> {
  if a is :constant(left) and b is :constant(right) {
    return :constant(operator.apply(left, right))
  }

  @join(operator, a, b)
}

pub fn Algebra.power(edit self, base: Term<N>, exponent: Size) -> Term<N> {
  if exponent == 0 { return Term<N>.whole(1) }
  if exponent == 1 { return base }
  square = @combine(:multiply, base, base)
  even = @power(square, exponent / 2)
  if exponent % 2 == 0 { even } else { @combine(:multiply, even, base) }
}

// Returns a term that evaluates `part` afresh each time, unless its value is known now.
pub fn Algebra.direct(
  edit self,
  action: Direct<N>,
  take operands: List<Term<N>>,
  part: Formula<N>,
) -> Term<N> {
  known = operands.filter_map(operand => if operand is :constant(number) { number } else { none })
  if known.size == operands.size and action.apply(known) is some(number) {
    return :constant(number)
  }

  @compute(:direct(action, part), operands)
}

fn Algebra.join(edit self, operator: Operator, a: Term<N>, b: Term<N>) -> Term<N> {
  if a.is_whole(operator.identity) { return b }
  if b.is_whole(operator.identity) { return a }
  @compute(:join(operator), [a, b])
}

fn Algebra.compute(edit self, take action: Action<N>, take operands: List<Term<N>>) -> Term<N> {
  // A constant part that has no value, such as 1 / 0, goes with the outermost axis.
  var axis: Size = 0
  for operand in operands { axis = max(axis, operand.axis()) }
  @computations.push(Computation { axis, action, operands })
  :computed(Computed { axis, index: @computations.size - 1 })
}
