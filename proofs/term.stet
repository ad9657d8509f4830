// Facts about terms, which the algebra's proofs rely on.

part of term

// A term stays valid, and the formula has a value in the same places unless the new computation has
// none.
proof fn one_more_computation<N: Arithmetic>(before: [Computation<N>], last: Computation<N>) {
  require are_valid(before), last.is_valid(before)

  spec after = before + [last]
  claim extends(before, after, last.axis)
  claim every position: List<Size> {
    is_defined(after, position) == (is_defined(before, position) and last.at(position) is not none)
  }

  prove every term: Term<N> {
    if term.is_valid(before) { term.is_valid(after) }
  } by {
    stays_valid(term, before, last)
  }
}

proof fn stays_valid<N: Arithmetic>(term: Term<N>, before: [Computation<N>], last: Computation<N>) {
  claim if term.is_valid(before) { term.is_valid(before + [last]) }

  if term is :chain(chain) {
    prove every link in chain.links {
      if link.is_valid(before) { link.is_valid(before + [last]) }
    } by {
      stays_valid(link, before, last)
    }
  } else if term is :computed(computed) {
    prove every operand in computed.work.operands {
      if operand.is_valid(before) { operand.is_valid(before + [last]) }
    } by {
      stays_valid(operand, before, last)
    }
  }
}

// The links that `Term.link` reads.
spec fn Term.links_along(self, axis: Int) -> [Term<N>] {
  if self is :chain(chain) and chain.axis == axis { chain.links } else { [self] }
}

proof fn as_chain<N: Arithmetic>(term: Term<N>, axis: Int, operator: Operator) {
  require term.axis() <= axis, term.has_links(axis, operator)
  claim every position: List<Size> {
    term.at(position) == chain_at(term.links_along(axis), operator, axis, position)
  }
}

proof fn sums_or_products<N: Arithmetic>(
  operator: Operator,
  axis: Int,
  a: [Term<N>],
  b: [Term<N>],
  both: [Term<N>],
) {
  require a.size <= b.size, both.size == b.size, are_merged(operator, a, b, both)
  claim every position: List<Size> {
    chain_at(both, operator, axis, position) == applied(
      operator,
      chain_at(a, operator, axis, position),
      chain_at(b, operator, axis, position),
    )
  } by {
    (first, second) = (values(a, position), values(b, position))
    algebra.merges(operator, first, second, values(both, position), 0, steps_along(position, axis))
  }
}

// Whether each link of `both` is the sum or the product of those of `a` and `b`.
spec fn are_merged<N: Arithmetic>(
  operator: Operator,
  a: [Term<N>],
  b: [Term<N>],
  both: [Term<N>],
) -> Bool {
  both.size <= b.size and every position: List<Size> {
    every at in 0..both.size {
      both[at].at(position)
        == if at < a.size {
          applied(operator, a[at].at(position), b[at].at(position))
        } else {
          b[at].at(position)
        }
    }
  }
}

// Quotients and exponentials.

// A term over the integers only has whole values.
proof fn is_in_domain<N: Arithmetic>(term: Term<N>, position: [Size]) {
  claim domain<N>().has(term.at(position))

  if term is :chain(chain) {
    prove every link in chain.links { domain<N>().has(link.at(position)) } by {
      is_in_domain(link, position)
    }

    steps = steps_along(position, chain.axis)
    algebra.stays_in(domain<N>(), values(chain.links, position), chain.operator, 0, steps)
  } else if term is :computed(computed) {
    prove every operand in computed.work.operands { domain<N>().has(operand.at(position)) } by {
      is_in_domain(operand, position)
    }

    operands = values(computed.work.operands, position)
    (first, second) = (operands.get(0) else integer(0), operands.get(1) else integer(0))
    if computed.work.action is :direct(:raise(base), _) {
      rational.answers_are_in(domain<N>(), exact(base), first)
    } else {
      rational.answers_are_in(domain<N>(), first, second)
    }
  }
}

// Whether `quotient` times `b` is `a` at every position, and `b` is never 0.
spec fn divides<N: Arithmetic>(a: Term<N>, b: Term<N>, quotient: Term<N>) -> Bool {
  every position: List<Size> {
    b.at(position) != integer(0) and quotient.at(position).times(b.at(position)) == a.at(position)
  }
}

proof fn is_quotient<N: Arithmetic>(a: Term<N>, b: Term<N>, quotient: Term<N>) {
  require divides(a, b, quotient)
  claim every position: List<Size> {
    domain<N>().quotient(a.at(position), b.at(position)) == quotient.at(position)
  } by {
    is_in_domain(quotient, position)
    rational.quotient_undoes(domain<N>(), a.at(position), b.at(position), quotient.at(position))
  }
}

proof fn by_inverse<N: Arithmetic>(a: Term<N>, b: Term<N>) {
  claim every position: List<Size> {
    inverse = domain<N>().quotient(integer(1), b.at(position))
    quotient = domain<N>().quotient(a.at(position), b.at(position))
    if inverse is some(factor) {
      quotient == a.at(position).times(factor)
    } else {
      N.is_integer or quotient is none
    }
  } by {
    is_in_domain(a, position)
    rational.quotient_by_inverse(domain<N>(), a.at(position), b.at(position))
  }
}

proof fn sums_divide<N: Arithmetic>(addends: [Term<N>], b: Term<N>, links: [Term<N>], axis: Int) {
  require links.size == addends.size,
    every at in 0..links.size { divides(addends[at], b, links[at]) }
  claim every position: List<Size> {
    chain_at(links, :add, axis, position).times(b.at(position))
      == chain_at(addends, :add, axis, position)
  } by {
    steps = steps_along(position, axis)
    algebra.scales(values(links, position), b.at(position), values(addends, position), 0, steps)
  }

  claim links.size == 0 or divides(addends[0], b, links[0])
}

spec fn are_links_if_valid<N: Arithmetic>(
  a: Term<N>,
  b: Term<N>,
  links: [Term<N>],
  axis: Int,
) -> Bool {
  every computations: List<Computation<N>> {
    if a.is_valid(computations) and b.is_valid(computations) {
      are_links(links, axis, computations)
    }
  }
}

// Whether `long` is `short` with some ones after it.
spec fn is_padded<N: Arithmetic>(short: [Term<N>], long: [Term<N>]) -> Bool {
  short.size <= long.size and every at in 0..long.size {
    if at < short.size {
      identical(long[at], short[at])
    } else {
      long[at] is :constant(one) and exact(one) == integer(1)
    }
  }
}

proof fn products_divide<N: Arithmetic>(
  a: [Term<N>],
  b: [Term<N>],
  top: [Term<N>],
  bottom: [Term<N>],
  links: [Term<N>],
  axis: Int,
) {
  require is_padded(a, top), is_padded(b, bottom), top.size == links.size, bottom.size == links.size
  require every at in 0..links.size { divides(top[at], bottom[at], links[at]) }
  claim every position: List<Size> {
    divisor = chain_at(b, :multiply, axis, position)
    divisor != integer(0)
      and chain_at(links, :multiply, axis, position).times(divisor)
        == chain_at(a, :multiply, axis, position)
  } by {
    (divisors, steps) = (values(b, position), steps_along(position, axis))

    algebra.is_never_zero(divisors, 0, steps)
    algebra.merges(:multiply, values(links, position), divisors, values(a, position), 0, steps)
  }
}

// Whether `power` is the base to the power `exponent` at every position.
spec fn is_power<N: Arithmetic>(base: N, exponent: Term<N>, power: Term<N>) -> Bool {
  every position: List<Size> {
    domain<N>().raised(exact(base), exponent.at(position)) == power.at(position)
  }
}

proof fn sums_raise<N: Arithmetic>(base: N, exponents: [Term<N>], links: [Term<N>], axis: Int) {
  require links.size == exponents.size
  require every at in 0..links.size { is_power(base, exponents[at], links[at]) }
  claim every position: List<Size> {
    domain<N>().raised(exact(base), chain_at(exponents, :add, axis, position))
      == chain_at(links, :multiply, axis, position)
  } by {
    (sums, products) = (values(exponents, position), values(links, position))
    algebra.raises(domain<N>(), exact(base), sums, products, 0, steps_along(position, axis))
  }
}

// Multiplying two chains of sums, a row at a time.

// Whether each link before `done - 1` has had the next one added to it.
spec fn has_sums<N: Arithmetic>(before: [Term<N>], now: [Term<N>], done: Int) -> Bool {
  now.size == before.size and every position: List<Size> {
    every at in 0..now.size {
      now[at].at(position)
        == if at + 1 < min(done, now.size) {
          before[at].at(position).plus(before[at + 1].at(position))
        } else {
          before[at].at(position)
        }
    }
  }
}

spec fn is_stepped<N: Arithmetic>(start: [Term<N>], now: [Term<N>], steps: Int) -> Bool {
  now.size == start.size and every position: List<Size> {
    every at in 0..now.size {
      now[at].at(position) == link_after(values(start, position), :add, at, steps)
    }
  }
}

proof fn stepped_again<N: Arithmetic>(
  start: [Term<N>],
  before: [Term<N>],
  now: [Term<N>],
  steps: Int,
) {
  require steps >= 0, is_stepped(start, before, steps), has_sums(before, now, now.size)
  claim is_stepped(start, now, steps + 1)
}

// Whether so many of a row's products have been added to the links from j on.
spec fn has_row<N: Arithmetic>(
  before: [Term<N>],
  now: [Term<N>],
  j: Int,
  link: Term<N>,
  stepped: [Term<N>],
  weights: [N],
  done: Int,
) -> Bool {
  now.size == before.size
    and done <= min(stepped.size, weights.size)
    and every position: List<Size> {
      every at in 0..now.size {
        now[at].at(position)
          == if j <= at < j + done {
            product =
              exact(weights[at - j]).times(link.at(position)).times(stepped[at - j].at(position))
            before[at].at(position).plus(product)
          } else {
            before[at].at(position)
          }
      }
    }
}

// Whether the links have what the first links of `a` give to the product of `a` and `b`.
spec fn has_rows<N: Arithmetic>(a: [Term<N>], b: [Term<N>], links: [Term<N>], rows: Int) -> Bool {
  every position: List<Size> {
    every at in 0..links.size {
      links[at].at(position) == leibniz(values(a, position), values(b, position), at, 0, rows)
    }
  }
}

proof fn one_more_row<N: Arithmetic>(
  a: [Term<N>],
  b: [Term<N>],
  before: [Term<N>],
  now: [Term<N>],
  j: Int,
  stepped: [Term<N>],
  weights: [N],
) {
  require 0 <= j < a.size, has_rows(a, b, before, j), is_stepped(b, stepped, j)
  require is_diagonal(weights, j), has_row(before, now, j, a[j], stepped, weights, b.size)
  claim has_rows(a, b, now, j + 1)
}

// Whether each weight k is C(j + k, j).
spec fn is_diagonal<N: Arithmetic>(weights: [N], j: Int) -> Bool {
  every k in 0..weights.size { exact(weights[k]) == integer(choose(j + k, j)) }
}
