// The algebra of chains: what each part of a formula becomes, given what its operands became.
//
// Axes are numbered from the outermost. A chain runs along one axis, and its links are terms that
// only depend on the axes outside it.
//
// A term's `source` and the algebra's `ledger` are only for floats, and never change what a formula
// becomes. source.stet explains them.

part proofs/term

import ./arithmetic { Arithmetic, domain, exact, exact_or_none, exacts, is_proved_type }
import ./chain { Operator, choose }
import ./formula { Definitions, Formula, Function }
import ./grid { steps_along }
import ./proofs/algebra { leibniz }
import ./proofs/links { applied, link_after }
import ./rational { Rational, integer }
import ./source { Ledger, Source, as_inverse }

pub type Term<N: Arithmetic> = constant(N) | chain(Chain<N>) | computed(Computed<N>)

pub data Chain<N: Arithmetic> {
  axis: Size,
  operator: Operator,
  links: List<Term<N>>,
  source: Source<N>? = none,
}

// Refers to one of the algebra's computations, so that a term that's used twice is computed once.
pub data Computed<N: Arithmetic> {
  axis: Size,
  index: Size,
  work: ProofOnly<Computation<N>>,
  source: Source<N>? = none,
}

// Work that no chain stands for, which is done again whenever its axis or an outer one moves.
pub data Computation<N: Arithmetic> { axis: Size, action: Action<N>, operands: List<Term<N>> }

// A join adds or multiplies two values. A direct action comes with the formula that it evaluates.
pub type Action<N: Arithmetic> = join(Operator) | direct(Direct<N>, Formula<N>)

// An operation that may have no value. `raise` holds the base, and its operand is the exponent.
// The operands of `power` are the base and the exponent.
pub type Direct<N: Arithmetic> = divide | raise(N) | power | call(Function<N>)

pub fn Direct.apply(self, operands: [N]) -> N? {
  claim if is_proved_type<N>() and self is not :call(_) {
    exact_or_none(result) == @exact(exacts(operands))
  }

  match self {
    :divide => operands[0].divided_by(operands[1])
    :raise(base) => base.raised_to(operands[0])
    :power => operands[0].raised_to(operands[1])
    :call(function) => function.apply(operands)
  }
}

pub fn Term.whole(n: Int) -> Term<N> { :constant(N.from_int(n)) }

fn Term.is_whole(self, n: Int) -> Bool {
  claim if is_proved_type<N>() and result {
    self is :constant(number) and exact(number) == integer(n)
  }

  self is :constant(number) and number == N.from_int(n)
}

// Such a term can't be a link of a chain of products. It may have lost digits, which a later factor
// would hide by bringing it back into range. So what would make one is left unmerged.
fn Term.is_out_of_range(self) -> Bool {
  claim not (is_proved_type<N>() and result)

  match self {
    :constant(number) => number.is_out_of_range()
    :chain(chain) => chain.links.any(link => not link.is_whole(0) and link.is_out_of_range())
    :computed(_) => false
  }
}

// Returns a chain, without the links at its end that would change nothing.
pub fn Term.of_links(axis: Size, operator: Operator, take links: List<Term<N>>) -> Term<N> {
  require links.size > 0
  claim every computations: List<Computation<N>> {
    if are_links(old links, axis, computations) { result.is_valid(computations) }
  }

  claim if every link in old links { link.axis() < axis } {
    result.axis() <= axis
      and result.has_links(axis, operator)
      and result.size_along(axis) <= (old links).size
  }

  claim if is_proved_type<N>() {
    every position: List<Size> {
      result.at(position) == chain_at(old links, operator, axis, position)
    }
  }

  spec all = links
  var kept = links
  while kept.size > 1 and kept[kept.size - 1].is_whole(operator.identity) {
    invariant kept.size > 0 and identical(kept, all[..kept.size])
    invariant if is_proved_type<N>() {
      every at in kept.size..all.size {
        all[at] is :constant(number) and exact(number) == integer(operator.identity)
      }
    }

    _ = kept.pop()
  }

  prove every position: List<Size> {
    if is_proved_type<N>() {
      chain_at(kept, operator, axis, position) == chain_at(all, operator, axis, position)
    }
  } by {
    steps = steps_along(position, axis)
    algebra.same_links(values(kept, position), values(all, position), operator, 0, steps)
  }

  if kept.size == 1 { kept.remove(0) } else { :chain(Chain { axis, operator, links: kept }) }
}

// Returns the innermost axis that the term depends on, or -1 for a constant.
pub fn Term.axis(self) -> Int {
  match self {
    :constant(_) => -1
    :chain(chain) => chain.axis
    :computed(computed) => computed.axis
  }
}

// Returns the term's links as a chain along `axis`, if it is one. A term that doesn't depend on the
// axis is a chain of one link, with either operator.
fn Term.links(self, axis: Int, operator: Operator) -> List<Term<N>>? {
  if @axis() < axis { return [self] }
  if self is :chain(chain) and chain.operator == operator { chain.links } else { none }
}

// These three read what `links` would return, without copying it.
inline fn Term.has_links(self, axis: Int, operator: Operator) -> Bool {
  @axis() < axis or (self is :chain(chain) and chain.operator == operator)
}

inline fn Term.size_along(self, axis: Int) -> Size {
  if self is :chain(chain) and chain.axis == axis { chain.links.size } else { 1 }
}

inline fn Term.link(self, axis: Int, at: Size) -> read Term<N> {
  if self is :chain(chain) and chain.axis == axis { chain.links[at] } else { self }
}

// Adds the term's links to a list, if it's a constant or such a chain of constants along `axis`.
// Otherwise it returns false, and may have added some.
pub inline fn Term.list_numbers(
  self,
  axis: Size,
  operator: Operator,
  edit numbers: List<N>,
) -> Bool {
  if not @has_links(axis, operator) { return false }
  for at in 0..@size_along(axis) {
    :constant(number) = @link(axis, at) else return false
    numbers.push(number)
  }

  true
}

// A computation's operands only refer to the computations before it.
pub type Algebra<N: Arithmetic> {
  pub readonly computations: List<Computation<N>> = [],
  pub ledger: Ledger<N>,
  // Room for `product_of_numbers` to work in, which is kept to save allocating it each time.
  scratch: List<N> = [],
}

pub fn Algebra.new(take ledger: Ledger<N>) -> Algebra<N> { Algebra { ledger } }

// Returns the sum or the product of two terms.
// allow(may-not-terminate): it recurses on links, which belong to an outer axis, or once on
// two chains, which then merge.
pub fn Algebra.combine(edit self, operator: Operator, a: Term<N>, b: Term<N>) -> Term<N> {
  spec is_covered = covers(old @computations, a) and covers(old @computations, b)
  spec limit = max(a.axis(), b.axis())
  claim if is_covered {
    adds_joins(old @computations, @computations, limit)
      and result.is_valid(@computations)
      and result.axis() <= limit
  }

  claim if is_covered {
    every position: List<Size> {
      result.at(position) == applied(operator, a.at(position), b.at(position))
    }
  }

  claim if is_covered and a.is_polynomial(limit) and b.is_polynomial(limit) {
    result.is_polynomial(limit)
      and reach(@computations) <= max(reach(old @computations), limit - 1)
      and result.degree(limit)
        <= if operator == :add {
          max(a.degree(limit), b.degree(limit))
        } else {
          a.degree(limit) + b.degree(limit)
        }
  }

  if a is :constant(left) and b is :constant(right) {
    return :constant(operator.apply(left, right))
  }

  if operator == :multiply and (a.is_whole(0) or b.is_whole(0)) { return Term<N>.whole(0) }

  axis = Size(max(a.axis(), b.axis()))
  if a.has_links(axis, operator) and b.has_links(axis, operator) {
    (shorter, longer) = if a.size_along(axis) < b.size_along(axis) { (a, b) } else { (b, a) }
    links = @link_by_link(operator, axis, shorter, longer)
    if operator == :multiply and links.any(link => link.is_out_of_range()) {
      return @join(operator, a, b)
    }

    proof if is_covered {
      as_chain(shorter, axis, operator)
      as_chain(longer, axis, operator)
      sums_or_products(operator, axis, shorter.links_along(axis), longer.links_along(axis), links)
    }

    return Term<N>.of_links(axis, operator, links)
  }

  if operator == :multiply
      and not (N.is_integer or N.is_fraction)
      and @product_of_numbers(axis, a, b) is some(links) {
    return Term<N>.of_links(axis, :add, links)
  }

  if operator == :multiply
      and a.links(axis, :add) is some(left)
      and b.links(axis, :add) is some(right) {
    links = @polynomial_product(left, right, proof_only(axis))
    proof {
      as_chain(a, axis, :add)
      as_chain(b, axis, :add)
    }

    return Term<N>.of_links(axis, :add, links)
  }

  // Chains are gathered on the left, so x^2 + f(x) + x has one chain for x^2 + x.
  (a_chain, a_rest) = @split(a, axis, operator)
  (b_chain, b_rest) = @split(b, axis, operator)
  chains = @ledger.merge(@combine(operator, a_chain, b_chain), operator, a_chain, b_chain)
  if operator == :multiply and chains.is_out_of_range() { return @join(operator, a, b) }
  @ledger.check_merge(chains, a_chain, b_chain)
  rest = @join(operator, a_rest, b_rest)
  prove every position: List<Size> {
    if is_covered {
      applied(operator, chains.at(position), rest.at(position))
        == applied(operator, a.at(position), b.at(position))
    }
  } by {
    (first, second) = (a_chain.at(position), b_chain.at(position))
    links.interchange(operator, first, second, a_rest.at(position), b_rest.at(position))
  }

  @join(operator, chains, rest)
}

// Takes a term apart into a chain with this operator, and the rest that it's joined to.
fn Algebra.split(self, term: Term<N>, axis: Size, operator: Operator) -> (Term<N>, Term<N>) {
  spec is_covered = covers(@computations, term) and term.axis() <= axis
  claim if is_covered {
    are_links([result.0, result.1], axis + 1, @computations) and every position: List<Size> {
      term.at(position) == applied(operator, result.0.at(position), result.1.at(position))
    }
  }

  nothing = Term<N>.whole(operator.identity)
  if term.has_links(axis, operator) { return (term, nothing) }
  if term is :computed(computed) {
    computation = @computations[computed.index]
    if computation.action == :join(operator) and computation.operands is [left, right] {
      if left.has_links(axis, operator) { return (left, right) }
    }
  }

  (nothing, term)
}

// {a, +, b} + {c, +, d} is {a + c, +, b + d}, and the same goes for multiplication.
fn Algebra.link_by_link(
  edit self,
  operator: Operator,
  axis: Size,
  shorter: Term<N>,
  longer: Term<N>,
) -> List<Term<N>> {
  spec first = shorter.links_along(axis)
  spec second = longer.links_along(axis)
  spec is_covered =
    covers_links(old @computations, first, axis) and covers_links(old @computations, second, axis)
  claim result.size == second.size
  claim if is_covered {
    adds_joins(old @computations, @computations, axis - 1)
      and are_links(result, axis, @computations)
      and are_merged(operator, first, second, result)
  }

  var links = List<Term<N>>()
  links.reserve_exact(longer.size_along(axis))
  for at in 0..longer.size_along(axis) {
    invariant links.size == at
    invariant if is_covered { adds_joins(old @computations, @computations, axis - 1) }
    invariant if is_covered { are_links(links, axis, @computations) }
    invariant if is_covered { are_merged(operator, first, second, links) }

    other = longer.link(axis, at)
    links.push(
      if at >= shorter.size_along(axis) {
        other
      } else if shorter.link(axis, at) is :constant(left) and other is :constant(right) {
        :constant(operator.apply(left, right))
      } else {
        @combine(operator, shorter.link(axis, at), other)
      }
    )
  }

  links
}

// Does the arithmetic of `polynomial_product`, in the same order, where every link is a constant.
// Returns none for any other terms. Big integers and fractions don't come here, since they're
// costly to copy, and sampled.stet has a quicker way for them.
fn Algebra.product_of_numbers(edit self, axis: Size, a: Term<N>, b: Term<N>) -> List<Term<N>>? {
  @scratch.clear()
  if not a.list_numbers(axis, :add, edit @scratch) { return none }
  height = @scratch.size
  if not b.list_numbers(axis, :add, edit @scratch) { return none }
  width = @scratch.size - height
  @scratch.grow_by(width, N.from_int(1))
  @scratch.grow_by(height + width - 1, N.from_int(0))
  (stepped, weights, totals) = (height, height + width, height + 2 * width)
  edit numbers = @scratch[..]
  for j in 0..height {
    if j > 0 {
      for k in 1..width {
        numbers[stepped + k - 1] = numbers[stepped + k - 1].plus(numbers[stepped + k])
        numbers[weights + k] = numbers[weights + k].plus(numbers[weights + k - 1])
      }
    }

    for k in 0..width {
      product = numbers[weights + k].times(numbers[j]).times(numbers[stepped + k])
      numbers[totals + j + k].accumulate_sum(product)
    }
  }

  numbers[totals..].map(total => Term<N>.constant(total))
}

// Multiplies two chains of sums, by Leibniz's rule for differences: link j + k of the product gets
// C(j + k, j) times link j of `a`, times what link k of `b` is after j steps.
fn Algebra.polynomial_product(
  edit self,
  a: [Term<N>],
  b: [Term<N>],
  axis: ProofOnly<Size>,
) -> List<Term<N>> {
  require a.size > 0, b.size > 0
  spec is_covered =
    covers_links(old @computations, a, axis) and covers_links(old @computations, b, axis)
  claim result.size == a.size + b.size - 1
  claim if is_covered {
    adds_joins(old @computations, @computations, axis - 1)
      and are_links(result, axis, @computations)
  }

  claim every position: List<Size> {
    if is_covered {
      chain_at(result, :add, axis, position)
        == chain_at(a, :add, axis, position).times(chain_at(b, :add, axis, position))
    }
  } by {
    steps = steps_along(position, axis)
    algebra.multiplies(values(a, position), values(b, position), values(result, position), steps)
  }

  var links = List.filled(a.size + b.size - 1, Term<N>.whole(0))
  var stepped = copy b, weights = List.filled(b.size, N.from_int(1))
  for j, link in a {
    invariant links.size == a.size + b.size - 1
      and stepped.size == b.size
      and weights.size == b.size
    invariant if is_covered { adds_joins(old @computations, @computations, axis - 1) }
    invariant if is_covered { are_links(links, axis, @computations) }
    invariant if is_covered { are_links(stepped, axis, @computations) }
    invariant if is_covered { is_diagonal(weights, max(j - 1, 0)) }
    invariant if is_covered { is_stepped(b, stepped, max(j - 1, 0)) }
    invariant if is_covered { has_rows(a, b, links, j) }

    if j > 0 {
      spec before = stepped
      @step_links(edit stepped, axis)
      proof if is_covered { stepped_again(b, before, stepped, j - 1) }
      next_diagonal(edit weights, proof_only(j))
    }

    spec before = links
    @add_row(edit links, j, link, stepped, weights, axis)
    proof if is_covered { one_more_row(a, b, before, links, j, stepped, weights) }
  }

  links
}

// Takes a step along a chain of sums whose links are terms.
fn Algebra.step_links(edit self, edit links: [Term<N>], axis: ProofOnly<Size>) {
  spec is_covered = covers_links(old @computations, old links, axis)
  claim if is_covered {
    adds_joins(old @computations, @computations, axis - 1)
      and are_links(links, axis, @computations)
      and has_sums(old links, links, links.size)
  }

  for k in 1..links.size {
    invariant if is_covered { adds_joins(old @computations, @computations, axis - 1) }
    invariant if is_covered { are_links(links, axis, @computations) }
    invariant if is_covered { has_sums(old links, links, k) }

    links[k - 1] = @combine(:add, links[k - 1], links[k])
  }
}

// Changes each weight k from C(j - 1 + k, j - 1) to C(j + k, j).
fn next_diagonal<N: Arithmetic>(edit weights: [N], j: ProofOnly<Int>) {
  spec is_covered = is_proved_type<N>() and j > 0 and is_diagonal(old weights, j - 1)
  claim if is_covered { is_diagonal(weights, j) }

  for k in 1..weights.size {
    invariant if is_covered {
      every i in 0..weights.size {
        exact(weights[i])
          == integer(if i < k { choose(j + i, j) } else { choose(j - 1 + i, j - 1) })
      }
    }

    weights[k] = weights[k].plus(weights[k - 1])
  }
}

// Adds what link j of the first factor gives to a product's links.
fn Algebra.add_row(
  edit self,
  edit links: [Term<N>],
  j: Size,
  link: Term<N>,
  stepped: [Term<N>],
  weights: [N],
  axis: ProofOnly<Size>,
) {
  require j + stepped.size <= links.size, weights.size == stepped.size
  spec is_covered = covers_links(old @computations, old links, axis)
    and covers_links(old @computations, stepped, axis)
    and covers_links(old @computations, [link], axis)
  claim if is_covered {
    adds_joins(old @computations, @computations, axis - 1)
      and are_links(links, axis, @computations)
      and has_row(old links, links, j, link, stepped, weights, stepped.size)
  }

  for k in 0..stepped.size {
    invariant if is_covered { adds_joins(old @computations, @computations, axis - 1) }
    invariant if is_covered { are_links(links, axis, @computations) }
    invariant if is_covered { has_row(old links, links, j, link, stepped, weights, k) }

    scaled = @combine(:multiply, :constant(weights[k]), link)
    product = @combine(:multiply, scaled, stepped[k])
    links[j + k] = @combine(:add, links[j + k], product)
  }
}

// allow(may-not-terminate): each call halves the exponent.
pub fn Algebra.power(edit self, base: Term<N>, exponent: Size) -> Term<N> {
  spec is_covered = covers(old @computations, base)
  spec limit = base.axis()
  claim if is_covered {
    adds_joins(old @computations, @computations, limit)
      and result.is_valid(@computations)
      and result.axis() <= limit
  }

  claim every position: List<Size> {
    if is_covered { result.at(position) == base.at(position).power(exponent) }
  } by {
    rational.power_by_squaring(base.at(position), exponent)
  }

  claim if is_covered and base.is_polynomial(limit) {
    result.is_polynomial(limit)
      and reach(@computations) <= max(reach(old @computations), limit - 1)
      and result.degree(limit) <= base.degree(limit) * exponent
  }

  if exponent == 0 { return Term<N>.whole(1) }
  if exponent == 1 { return base }
  square = @ledger.merge_for_power(@combine(:multiply, base, base), base, base)
  even = @power(square, exponent / 2)
  if exponent % 2 == 0 { return even }
  @ledger.merge_for_power(@combine(:multiply, even, base), even, base)
}

// Returns `a` divided by `b`, which are the terms for the formulas `dividend` and `divisor`. Those
// may use the `definitions`.
pub fn Algebra.quotient(
  edit self,
  a: Term<N>,
  b: Term<N>,
  dividend: Formula<N>,
  divisor: Formula<N>,
  definitions: Definitions<N>,
) -> Term<N> {
  spec is_covered = covers(old @computations, a) and covers(old @computations, b)
  spec limit = max(0, max(a.axis(), b.axis()))
  claim if is_covered { is_added(result, old @computations, @computations, limit) }
  claim if is_covered {
    every position: List<Size> {
      value = domain<N>().quotient(a.at(position), b.at(position))
      yields(old @computations, @computations, result, position, value)
    }
  }

  if quotient_chain(a, b) is some(quotient) {
    proof if is_covered { is_quotient(a, b, quotient) }
    return quotient
  }

  one = Term<N>.whole(1)
  proof by_inverse(a, b)
  if quotient_chain(one, b) is some(inverse) {
    if inverse.is_out_of_range() {
      return @direct(:divide, [a, b], dividend.over(divisor).within(definitions))
    }

    proof if is_covered { is_quotient(one, b, inverse) }
    return @combine(:multiply, a, as_inverse(inverse, b))
  }

  if N.is_field and b.axis() < a.axis() {
    inverse = @direct(:divide, [one, b], Formula<N>.whole(1).over(divisor).within(definitions))
    return @combine(:multiply, a, as_inverse(inverse, b))
  }

  @direct(:divide, [a, b], dividend.over(divisor).within(definitions))
}

// Divides link by link. Returns none unless that's known to be exact at every point.
// allow(may-not-terminate): it recurses on links, which belong to an outer axis.
fn quotient_chain<N: Arithmetic>(a: Term<N>, b: Term<N>) -> Term<N>? {
  claim if is_proved_type<N>() and result is some(quotient) { divides(a, b, quotient) }
  claim every computations: List<Computation<N>> {
    if result is some(quotient) and a.is_valid(computations) and b.is_valid(computations) {
      quotient.is_valid(computations) and quotient.axis() <= max(a.axis(), b.axis())
    }
  }

  if b.is_whole(1) { return a }
  if a is :constant(left) and b is :constant(right) {
    number = try left.divided_by(right)
    proof rational.quotient_undoes(domain<N>(), exact(left), exact(right), exact(number))
    return :constant(number)
  }

  axis = Size(max(a.axis(), b.axis()))
  var links = List<Term<N>>()

  // {c, +, d} / b is {c / b, +, d / b}.
  if b.axis() < axis and a.links(axis, :add) is some(addends) {
    for at, addend in addends {
      invariant links.size == at and are_links_if_valid(a, b, links, axis)
      invariant if is_proved_type<N>() {
        every i in 0..at { divides(addends[i], b, links[i]) }
      }

      links.push(try quotient_chain(addend, b))
    }

    proof if is_proved_type<N>() { sums_divide(addends, b, links, axis) }
    return Term<N>.of_links(axis, :add, links)
  }

  // {c, *, d} / {e, *, f} is {c / e, *, d / f}.
  var top = try a.links(axis, :multiply), bottom = try b.links(axis, :multiply)
  size = max(top.size, bottom.size)
  top.grow_to(size, Term<N>.whole(1))
  bottom.grow_to(size, Term<N>.whole(1))
  prove are_links_if_valid(a, b, top, axis) and are_links_if_valid(a, b, bottom, axis)
  for at in 0..size {
    invariant links.size == at and are_links_if_valid(a, b, links, axis)
    invariant if is_proved_type<N>() {
      every i in 0..at { divides(top[i], bottom[i], links[i]) }
    }

    link = try quotient_chain(top[at], bottom[at])
    if link.is_out_of_range() { return none }
    links.push(link)
  }

  proof if is_proved_type<N>() {
    as_chain(a, axis, :multiply)
    products_divide(a.links_along(axis), b.links_along(axis), top, bottom, links, axis)
  }

  Term<N>.of_links(axis, :multiply, links)
}

// Returns `base` to the power `exponent`, which is the formula `part`.
pub fn Algebra.exponential(
  edit self,
  base: N,
  exponent: Term<N>,
  take part: Formula<N>,
) -> Term<N> {
  spec is_covered = covers(old @computations, exponent)
  claim if is_covered {
    is_added(result, old @computations, @computations, max(0, exponent.axis()))
  }

  claim if is_covered {
    every position: List<Size> {
      value = domain<N>().raised(exact(base), exponent.at(position))
      yields(old @computations, @computations, result, position, value)
    }
  }

  exponential_chain(base, exponent) else @direct(:raise(base), [exponent], part)
}

// b^{c, +, d} is {b^c, *, b^d}. Returns none unless all of those powers are known to exist, since
// the formula may still have values: 2^(9 - x) starts with ten integers, though 2^-1 isn't one.
// allow(may-not-terminate): it recurses on links, which belong to an outer axis.
fn exponential_chain<N: Arithmetic>(base: N, exponent: Term<N>) -> Term<N>? {
  claim if is_proved_type<N>() and result is some(power) { is_power(base, exponent, power) }
  claim every computations: List<Computation<N>> {
    if result is some(power) and exponent.is_valid(computations) {
      power.is_valid(computations) and power.axis() <= exponent.axis()
    }
  }

  match exponent {
    :constant(number) => {
      power = try base.raised_to(number)
      if power.is_out_of_range() { none } else { :constant(power) }
    }
    :chain(chain) if chain.operator == :add => {
      var links = List<Term<N>>()
      for at, link in chain.links {
        invariant links.size == at and are_links_if_valid(exponent, exponent, links, chain.axis)

        links.push(try exponential_chain(base, link))
      }

      proof if is_proved_type<N>() { sums_raise(base, chain.links, links, chain.axis) }
      Term<N>.of_links(chain.axis, :multiply, links)
    }
    :chain(_) | :computed(_) => none
  }
}

// Returns a term that evaluates `part` afresh each time, unless its value is known now.
pub fn Algebra.direct(
  edit self,
  action: Direct<N>,
  take operands: List<Term<N>>,
  take part: Formula<N>,
) -> Term<N> {
  spec is_covered = is_proved_type<N>()
    and are_valid(old @computations)
    and action.is_arithmetic((old operands).size)
    and every operand in old operands { operand.is_valid(old @computations) }
  claim result.axis() <= 0 or any operand in old operands { result.axis() == operand.axis() }
  claim if is_covered {
    is_added(result, old @computations, @computations, result.axis())
  }

  claim if is_covered {
    every position: List<Size> {
      value = action.exact(values(old operands, position))
      yields(old @computations, @computations, result, position, value)
    }
  }

  known = operands.filter_map(operand => if operand is :constant(number) { number } else { none })
  prove if known.size == operands.size {
    every at in 0..known.size {
      operands[at] is :constant(number) and identical(known[at], number)
    }
  }

  if known.size == operands.size and action.apply(known) is some(number) {
    return :constant(number)
  }

  @compute(:direct(action, part), operands)
}

fn Algebra.join(edit self, operator: Operator, a: Term<N>, b: Term<N>) -> Term<N> {
  spec is_covered = covers(old @computations, a) and covers(old @computations, b)
  spec limit = max(0, max(a.axis(), b.axis()))
  claim if is_covered {
    adds_joins(old @computations, @computations, limit)
      and result.is_valid(@computations)
      and result.axis() <= limit
      and every position: List<Size> {
        result.at(position) == applied(operator, a.at(position), b.at(position))
      }
  }

  if a.is_whole(operator.identity) { return b }
  if b.is_whole(operator.identity) { return a }
  @compute(:join(operator), [a, b])
}

fn Algebra.compute(edit self, take action: Action<N>, take operands: List<Term<N>>) -> Term<N> {
  spec is_covered = are_valid(old @computations)
    and (old action).is_arithmetic((old operands).size)
    and every operand in old operands { operand.is_valid(old @computations) }
  claim result.axis() == 0 or any operand in old operands { result.axis() == operand.axis() }
  claim if is_covered {
    extends(old @computations, @computations, result.axis()) and result.is_valid(@computations)
  }

  claim if is_covered {
    every position: List<Size> {
      value = (old action).exact(values(old operands, position))
      yields(old @computations, @computations, result, position, value)
    }
  }

  // A constant part that has no value, such as 1 / 0, goes with the outermost axis.
  var axis: Size = 0
  for operand in operands { axis = max(axis, operand.axis()) }
  computation = Computation { axis, action, operands }
  proof if is_covered { one_more_computation(@computations, computation) }
  computed = Computed<N> { axis, index: @computations.size, work: proof_only(computation) }
  @computations.push(computation)
  :computed(computed)
}

// What a term means, for claims.

// The term's exact value at a position of the grid. A computation that has none counts as 0.
pub spec fn Term.at(self, position: [Size]) -> Rational {
  match self {
    :constant(number) => exact(number)
    :chain(chain) => link_after(
      values(chain.links, position),
      chain.operator,
      0,
      steps_along(position, chain.axis),
    )
    :computed(computed) =>
      computed.work.action.exact(values(computed.work.operands, position)) else integer(0)
  }
}

pub spec fn values<N: Arithmetic>(terms: [Term<N>], position: [Size]) -> [Rational] {
  terms.map(term => term.at(position))
}

pub inline spec fn chain_at<N: Arithmetic>(
  links: [Term<N>],
  operator: Operator,
  axis: Int,
  position: [Size],
) -> Rational {
  link_after(values(links, position), operator, 0, steps_along(position, axis))
}

pub inline spec fn Computation.at(self, position: [Size]) -> Rational? {
  @action.exact(values(@operands, position))
}

internal spec fn Action.exact(self, operands: [Rational]) -> Rational? {
  match self {
    :join(operator) =>
      applied(operator, operands.get(0) else integer(0), operands.get(1) else integer(0))
    :direct(direct, _) => direct.exact(operands)
  }
}

internal spec fn Direct.exact(self, operands: [Rational]) -> Rational? {
  (first, second) = (operands.get(0) else integer(0), operands.get(1) else integer(0))
  match self {
    :divide => domain<N>().quotient(first, second)
    :raise(base) => domain<N>().raised(exact(base), first)
    :power => domain<N>().raised(first, second)
    :call(_) => none
  }
}

// Whether this isn't a call of a user's function, and has as many operands as it needs.
internal spec fn Action.is_arithmetic(self, operands: Int) -> Bool {
  if self is :direct(direct, _) { direct.is_arithmetic(operands) } else { operands == 2 }
}

internal spec fn Direct.is_arithmetic(self, operands: Int) -> Bool {
  match self {
    :divide | :power => operands == 2
    :raise(_) => operands == 1
    :call(_) => false
  }
}

// Whether every chain's links are of outer axes, and every computation is one of these.
pub spec fn Term.is_valid(self, computations: [Computation<N>]) -> Bool {
  match self {
    :constant(_) => true
    :chain(chain) => chain.links.size > 0 and are_links(chain.links, chain.axis, computations)
    :computed(computed) => computed.index < computations.size
      and identical(computations[computed.index], computed.work)
      and computed.axis == computed.work.axis
      and computed.work.action.is_arithmetic(computed.work.operands.size)
      and are_links(computed.work.operands, computed.axis + 1, computations)
  }
}

// Whether the terms are valid, and only depend on the axes outside this one.
pub spec fn are_links<N: Arithmetic>(
  terms: [Term<N>],
  axis: Int,
  computations: [Computation<N>],
) -> Bool {
  every term in terms { term.axis() < axis and term.is_valid(computations) }
}

pub spec fn Computation.is_valid(self, computations: [Computation<N>]) -> Bool {
  @action.is_arithmetic(@operands.size) and are_links(@operands, @axis + 1, computations)
}

pub spec fn are_valid<N: Arithmetic>(computations: [Computation<N>]) -> Bool {
  opaque

  every computation in computations { computation.is_valid(computations) }
}

pub inline spec fn covers<N: Arithmetic>(computations: [Computation<N>], term: Term<N>) -> Bool {
  is_proved_type<N>() and are_valid(computations) and term.is_valid(computations)
}

inline spec fn covers_links<N: Arithmetic>(
  computations: [Computation<N>],
  links: [Term<N>],
  axis: Int,
) -> Bool {
  is_proved_type<N>() and are_valid(computations) and are_links(links, axis, computations)
}

// Whether all of the computations have values at this position.
pub spec fn is_defined<N: Arithmetic>(computations: [Computation<N>], position: [Size]) -> Bool {
  opaque

  every computation in computations { computation.at(position) is not none }
}

// The innermost axis that has a computation, or -1.
pub spec fn reach<N: Arithmetic>(computations: [Computation<N>]) -> Int {
  opaque

  claim result >= -1

  last = computations.last() else return -1
  max(reach(computations[..computations.size - 1]), Int(last.axis))
}

// Whether the computations that were added are valid, and belong to no axis inside `limit`.
pub inline spec fn extends<N: Arithmetic>(
  before: [Computation<N>],
  after: [Computation<N>],
  limit: Int,
) -> Bool {
  are_valid(after) and reach(after) <= max(reach(before), limit) and every term: Term<N> {
    if term.is_valid(before) { term.is_valid(after) }
  }
}

// The same, where the term is valid among them, and has no axis inside `limit` either.
pub inline spec fn is_added<N: Arithmetic>(
  term: Term<N>,
  before: [Computation<N>],
  after: [Computation<N>],
  limit: Int,
) -> Bool {
  extends(before, after, limit) and term.is_valid(after) and term.axis() <= limit
}

// Whether the computations extend those before, and the new ones have values everywhere.
pub inline spec fn adds_joins<N: Arithmetic>(
  before: [Computation<N>],
  after: [Computation<N>],
  limit: Int,
) -> Bool {
  extends(before, after, limit)
    and every position: List<Size> { is_defined(after, position) == is_defined(before, position) }
}

// Whether the term has this value here. If there's none, a computation that was added has none.
pub inline spec fn yields<N: Arithmetic>(
  before: [Computation<N>],
  after: [Computation<N>],
  term: Term<N>,
  position: [Size],
  value: Rational?,
) -> Bool {
  is_defined(after, position) == (is_defined(before, position) and value is not none)
    and (value is none or value == term.at(position))
}

// Whether the term is a chain of sums along this axis, or only depends on those outside it.
pub spec fn Term.is_polynomial(self, axis: Int) -> Bool {
  @axis() < axis or (self is :chain(chain) and chain.axis == axis and chain.operator == :add)
}

pub spec fn Term.degree(self, axis: Int) -> Int {
  if self is :chain(chain) and chain.axis == axis { chain.links.size - 1 } else { 0 }
}
