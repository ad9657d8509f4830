// Facts about terms, which the algebra's proofs rely on.

part of term

// A term stays valid, and the formula has a value in the same places unless the new computation has
// none.
proof fn one_more_computation<N: Arithmetic>(before: [Computation<N>], last: Computation<N>) {
  require are_valid(before), last.is_valid(before)

  spec after = before + [last]
  claim extends(before, after, last.axis)
  claim every position: List<Size> {
    is_defined(after, position) == (is_defined(before, position) and last.at(position) is not none)
  }

  prove every term: Term<N> {
    if term.is_valid(before) { term.is_valid(after) }
  } by {
    stays_valid(term, before, last)
  }
}

proof fn stays_valid<N: Arithmetic>(term: Term<N>, before: [Computation<N>], last: Computation<N>) {
  claim if term.is_valid(before) { term.is_valid(before + [last]) }

  if term is :chain(chain) {
    prove every link in chain.links {
      if link.is_valid(before) { link.is_valid(before + [last]) }
    } by {
      stays_valid(link, before, last)
    }
  } else if term is :computed(computed) {
    prove every operand in computed.work.operands {
      if operand.is_valid(before) { operand.is_valid(before + [last]) }
    } by {
      stays_valid(operand, before, last)
    }
  }
}

// The links that `Term.link` reads.
spec fn Term.links_along(self, axis: Int) -> [Term<N>] {
  if self is :chain(chain) and chain.axis == axis { chain.links } else { [self] }
}

proof fn as_chain<N: Arithmetic>(term: Term<N>, axis: Int, operator: Operator) {
  require term.axis() <= axis, term.has_links(axis, operator)
  claim every position: List<Size> {
    term.at(position) == chain_at(term.links_along(axis), operator, axis, position)
  }
}

proof fn sums_or_products<N: Arithmetic>(
  operator: Operator,
  axis: Int,
  a: [Term<N>],
  b: [Term<N>],
  both: [Term<N>],
) {
  require a.size <= b.size, both.size == b.size, are_merged(operator, a, b, both)
  claim every position: List<Size> {
    chain_at(both, operator, axis, position) == applied(
      operator,
      chain_at(a, operator, axis, position),
      chain_at(b, operator, axis, position),
    )
  } by {
    (first, second) = (values(a, position), values(b, position))
    algebra.merges(operator, first, second, values(both, position), 0, steps_along(position, axis))
  }
}

// Whether each link of `both` is the sum or the product of those of `a` and `b`.
spec fn are_merged<N: Arithmetic>(
  operator: Operator,
  a: [Term<N>],
  b: [Term<N>],
  both: [Term<N>],
) -> Bool {
  both.size <= b.size and every position: List<Size> {
    every at in 0..both.size {
      both[at].at(position)
        == if at < a.size {
          applied(operator, a[at].at(position), b[at].at(position))
        } else {
          b[at].at(position)
        }
    }
  }
}

// Multiplying two chains of sums, a row at a time.

// Whether each link before `done - 1` has had the next one added to it.
spec fn has_sums<N: Arithmetic>(before: [Term<N>], now: [Term<N>], done: Int) -> Bool {
  now.size == before.size and every position: List<Size> {
    every at in 0..now.size {
      now[at].at(position)
        == if at + 1 < min(done, now.size) {
          before[at].at(position).plus(before[at + 1].at(position))
        } else {
          before[at].at(position)
        }
    }
  }
}

spec fn is_stepped<N: Arithmetic>(start: [Term<N>], now: [Term<N>], steps: Int) -> Bool {
  now.size == start.size and every position: List<Size> {
    every at in 0..now.size {
      now[at].at(position) == link_after(values(start, position), :add, at, steps)
    }
  }
}

proof fn stepped_again<N: Arithmetic>(
  start: [Term<N>],
  before: [Term<N>],
  now: [Term<N>],
  steps: Int,
) {
  require steps >= 0, is_stepped(start, before, steps), has_sums(before, now, now.size)
  claim is_stepped(start, now, steps + 1)
}

// Whether so many of a row's products have been added to the links from j on.
spec fn has_row<N: Arithmetic>(
  before: [Term<N>],
  now: [Term<N>],
  j: Int,
  link: Term<N>,
  stepped: [Term<N>],
  weights: [N],
  done: Int,
) -> Bool {
  now.size == before.size
    and done <= min(stepped.size, weights.size)
    and every position: List<Size> {
      every at in 0..now.size {
        now[at].at(position)
          == if j <= at < j + done {
            product =
              exact(weights[at - j]).times(link.at(position)).times(stepped[at - j].at(position))
            before[at].at(position).plus(product)
          } else {
            before[at].at(position)
          }
      }
    }
}

// Whether the links have what the first links of `a` give to the product of `a` and `b`.
spec fn has_rows<N: Arithmetic>(a: [Term<N>], b: [Term<N>], links: [Term<N>], rows: Int) -> Bool {
  every position: List<Size> {
    every at in 0..links.size {
      links[at].at(position) == leibniz(values(a, position), values(b, position), at, 0, rows)
    }
  }
}

proof fn one_more_row<N: Arithmetic>(
  a: [Term<N>],
  b: [Term<N>],
  before: [Term<N>],
  now: [Term<N>],
  j: Int,
  stepped: [Term<N>],
  weights: [N],
) {
  require 0 <= j < a.size, has_rows(a, b, before, j), is_stepped(b, stepped, j)
  require is_diagonal(weights, j), has_row(before, now, j, a[j], stepped, weights, b.size)
  claim has_rows(a, b, now, j + 1)
}

// Whether each weight k is C(j + k, j).
spec fn is_diagonal<N: Arithmetic>(weights: [N], j: Int) -> Bool {
  every k in 0..weights.size { exact(weights[k]) == integer(choose(j + k, j)) }
}

proof fn diagonal_is_one(n: Int) {
  require n >= 0
  claim choose(n, n) == 1
}
