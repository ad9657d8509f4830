// What a chain of rationals does as it steps, for claims. There's no code.

import ../chain { Operator, choose }
import ../rational { Rational, integer }

pub spec fn neutral(operator: Operator) -> Rational {
  integer(if operator == :add { 0 } else { 1 })
}

pub spec fn applied(operator: Operator, a: Rational, b: Rational) -> Rational {
  if operator == :add { a.plus(b) } else { a.times(b) }
}

// Beyond a chain's ends, its links change nothing.
pub spec fn link(links: [Rational], operator: Operator, at: Int) -> Rational {
  if 0 <= at < links.size { links[at] } else { neutral(operator) }
}

// Link `at` of a chain after some steps. The chain's value is link 0.
pub spec fn link_after(links: [Rational], operator: Operator, at: Int, steps: Int) -> Rational {
  decreases steps
  claim if at >= 0 and at >= links.size - 1 { result == link(links, operator, at) }

  if steps <= 0 { return link(links, operator, at) }
  applied(
    operator,
    link_after(links, operator, at, steps - 1),
    link_after(links, operator, at + 1, steps - 1),
  )
}

// Whether `after` has the links that `before` has after some steps.
pub spec fn is_moved(
  before: [Rational],
  after: [Rational],
  operator: Operator,
  steps: Int,
) -> Bool {
  is_moved_up_to(before, after, operator, steps, after.size)
}

// Whether the links before `done` have been moved, and the others are as they were.
pub inline spec fn is_moved_up_to(
  before: [Rational],
  now: [Rational],
  operator: Operator,
  steps: Int,
  done: Int,
) -> Bool {
  now.size == before.size and every at in 0..now.size {
    now[at] == if at < done { link_after(before, operator, at, steps) } else { before[at] }
  }
}

pub proof fn first_step(links: [Rational], operator: Operator, at: Int) {
  claim link_after(links, operator, at, 1)
    == applied(operator, link(links, operator, at), link(links, operator, at + 1))
}

// Moving a chain that has moved already adds to its steps.
pub proof fn moves_add(
  start: [Rational],
  moved: [Rational],
  operator: Operator,
  at: Int,
  first: Int,
  more: Int,
) {
  require is_moved(start, moved, operator, first), at >= 0, first >= 0, more >= 0
  decreases more
  claim link_after(moved, operator, at, more) == link_after(start, operator, at, first + more)

  if more > 0 {
    moves_add(start, moved, operator, at, first, more - 1)
    moves_add(start, moved, operator, at + 1, first, more - 1)
  }
}

pub proof fn associates(operator: Operator, a: Rational, b: Rational, c: Rational) {
  claim applied(operator, applied(operator, a, b), c)
    == applied(operator, a, applied(operator, b, c))

  rational.sums_associate(a, b, c)
  rational.products_associate(a, b, c)
}

// (a + b) + (c + d) is (a + c) + (b + d), and the same goes for multiplication.
pub proof fn interchange(operator: Operator, a: Rational, b: Rational, c: Rational, d: Rational) {
  claim applied(operator, applied(operator, a, b), applied(operator, c, d))
    == applied(operator, applied(operator, a, c), applied(operator, b, d))

  associates(operator, b, c, d)
  associates(operator, c, b, d)
}

// Why a jump lands where steps would: both follow Pascal's triangle.

pub spec fn is_pascal_row(row: [Int], n: Int) -> Bool {
  every k in 0..row.size { row[k] == choose(n, k) }
}

// The first `size` binomial coefficients of n.
pub spec fn pascal_row(n: Int, size: Int) -> [Int] { range_list(0, size).map(k => choose(n, k)) }

// The sum or the product of so many copies of a number.
pub spec fn repeated(operator: Operator, number: Rational, count: Int) -> Rational {
  if operator == :add { number.times(integer(count)) } else { number.power(count) }
}

// The sum or the product of the first `size` links, each repeated as often as its count says.
pub spec fn combination(
  operator: Operator,
  links: [Rational],
  counts: [Int],
  size: Int,
) -> Rational {
  require size <= links.size, size <= counts.size

  if size <= 0 { return neutral(operator) }
  applied(
    operator,
    combination(operator, links, counts, size - 1),
    repeated(operator, links[size - 1], counts[size - 1]),
  )
}

pub proof fn jump_lands(links: [Rational], operator: Operator, at: Int, row: [Int], steps: Int) {
  require steps >= 0, 0 <= at <= links.size, links.size - at <= row.size, is_pascal_row(row, steps)
  decreases steps
  claim link_after(links, operator, at, steps)
    == combination(operator, links[at..], row, links.size - at)

  if at < links.size {
    if steps == 0 {
      first_row(links[at..], operator, row, links.size - at)
    } else {
      above = pascal_row(steps - 1, row.size)
      jump_lands(links, operator, at, above, steps - 1)
      jump_lands(links, operator, at + 1, above, steps - 1)
      next_row(links[at..], operator, above, row, steps, links.size - at)
    }
  }
}

proof fn first_row(links: [Rational], operator: Operator, row: [Int], size: Int) {
  require 1 <= size <= links.size, size <= row.size, is_pascal_row(row, 0)
  claim combination(operator, links, row, size) == links[0]

  if size > 1 { first_row(links, operator, row, size - 1) }
}

proof fn next_row(
  links: [Rational],
  operator: Operator,
  above: [Int],
  row: [Int],
  n: Int,
  size: Int,
) {
  require n > 0, 1 <= size <= links.size, size <= row.size, above.size == row.size
  require is_pascal_row(above, n - 1), is_pascal_row(row, n)
  claim combination(operator, links, row, size) == applied(
    operator,
    combination(operator, links, above, size),
    combination(operator, links[1..], above, size - 1),
  )

  if size > 1 {
    last = links[size - 1]
    next_row(links, operator, above, row, n, size - 1)
    prove row[size - 1] == above[size - 1] + above[size - 2]
    counts_add(operator, last, above[size - 1], above[size - 2])
    interchange(
      operator,
      combination(operator, links, above, size - 1),
      combination(operator, links[1..], above, size - 2),
      repeated(operator, last, above[size - 1]),
      repeated(operator, last, above[size - 2]),
    )
  }
}

pub proof fn counts_add(operator: Operator, number: Rational, m: Int, n: Int) {
  require m >= 0, n >= 0
  claim repeated(operator, number, m + n)
    == applied(operator, repeated(operator, number, m), repeated(operator, number, n))

  rational.distributes(integer(m), integer(n), number)
  rational.exponents_add(number, m, n)
}
