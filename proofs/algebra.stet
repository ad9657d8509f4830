// Why the algebra's rules for chains give the right values at every step. There's no code.

import ../chain { Operator, choose }
import ../rational { Domain, Rational, distributes, integer, sums_associate }
import ./links { applied, interchange, link, link_after }

// Links that change nothing can be left off a chain's end.
pub proof fn same_links(a: [Rational], b: [Rational], operator: Operator, at: Int, steps: Int) {
  require at >= 0
  require every i in 0..max(a.size, b.size) { link(a, operator, i) == link(b, operator, i) }
  decreases steps
  claim link_after(a, operator, at, steps) == link_after(b, operator, at, steps)

  if steps > 0 {
    same_links(a, b, operator, at, steps - 1)
    same_links(a, b, operator, at + 1, steps - 1)
  }
}

// The chain {start, +, step} counts in even steps.
pub proof fn even_steps(links: [Rational], steps: Int) {
  require links.size == 2, steps >= 0
  decreases steps
  claim link_after(links, :add, 0, steps) == links[0].plus(links[1].times(integer(steps)))

  if steps > 0 {
    even_steps(links, steps - 1)
    distributes(integer(steps - 1), integer(1), links[1])
    sums_associate(links[0], links[1].times(integer(steps - 1)), links[1])
  }
}

pub spec fn is_merged(operator: Operator, a: [Rational], b: [Rational], both: [Rational]) -> Bool {
  every at in 0..max(both.size, max(a.size, b.size)) {
    link(both, operator, at) == applied(operator, link(a, operator, at), link(b, operator, at))
  }
}

// Adding two chains' links adds their values at every step, and the same goes for multiplication.
pub proof fn merges(
  operator: Operator,
  a: [Rational],
  b: [Rational],
  both: [Rational],
  at: Int,
  steps: Int,
) {
  require is_merged(operator, a, b, both), at >= 0
  decreases steps
  claim link_after(both, operator, at, steps)
    == applied(operator, link_after(a, operator, at, steps), link_after(b, operator, at, steps))

  if steps > 0 {
    merges(operator, a, b, both, at, steps - 1)
    merges(operator, a, b, both, at + 1, steps - 1)
    interchange(
      operator,
      link_after(a, operator, at, steps - 1),
      link_after(b, operator, at, steps - 1),
      link_after(a, operator, at + 1, steps - 1),
      link_after(b, operator, at + 1, steps - 1),
    )
  }
}

// A chain of integers stays in the integers.
pub proof fn stays_in(domain: Domain, links: [Rational], operator: Operator, at: Int, steps: Int) {
  require every number in links { domain.has(number) }
  decreases steps
  claim domain.has(link_after(links, operator, at, steps))

  if steps > 0 {
    stays_in(domain, links, operator, at, steps - 1)
    stays_in(domain, links, operator, at + 1, steps - 1)
  }
}

// Multiplying each link of a chain of sums by a number multiplies its values.
pub proof fn scales(links: [Rational], factor: Rational, scaled: [Rational], at: Int, steps: Int) {
  require scaled.size == links.size,
    every i in 0..links.size { scaled[i] == links[i].times(factor) }
  decreases steps
  claim link_after(scaled, :add, at, steps) == link_after(links, :add, at, steps).times(factor)

  if steps > 0 {
    scales(links, factor, scaled, at, steps - 1)
    scales(links, factor, scaled, at + 1, steps - 1)
    distributes(
      link_after(links, :add, at, steps - 1),
      link_after(links, :add, at + 1, steps - 1),
      factor,
    )
  }
}

pub proof fn is_never_zero(links: [Rational], at: Int, steps: Int) {
  require every number in links { number != integer(0) }
  decreases steps
  claim link_after(links, :multiply, at, steps) != integer(0)

  if steps > 0 {
    is_never_zero(links, at, steps - 1)
    is_never_zero(links, at + 1, steps - 1)
  }
}

// A base's powers of a chain of sums' links are a chain of products, with the powers of its values.
pub proof fn raises(
  domain: Domain,
  base: Rational,
  exponents: [Rational],
  powers: [Rational],
  at: Int,
  steps: Int,
) {
  require domain.has(base), powers.size == exponents.size
  require every i in 0..powers.size { domain.raised(base, exponents[i]) == powers[i] }
  decreases steps
  claim domain.raised(base, link_after(exponents, :add, at, steps))
    == link_after(powers, :multiply, at, steps)

  if steps > 0 {
    raises(domain, base, exponents, powers, at, steps - 1)
    raises(domain, base, exponents, powers, at + 1, steps - 1)
  }

  rational.raised_adds(
    domain,
    base,
    link_after(exponents, :add, at, steps - 1),
    link_after(exponents, :add, at + 1, steps - 1),
  )
}

// What the first `count` links of `a` give to link `at` of the product of `a` and `b`, by Leibniz's
// rule, after some steps.
pub spec fn leibniz(a: [Rational], b: [Rational], at: Int, steps: Int, count: Int) -> Rational {
  if count <= 0 { return integer(0) }
  j = count - 1
  leibniz(a, b, at, steps, j).plus(
    weighted(choose(at, j), link_after(a, :add, j, steps), link_after(b, :add, at - j, steps + j))
  )
}

pub inline spec fn weighted(weight: Int, a: Rational, b: Rational) -> Rational {
  integer(weight).times(a).times(b)
}

pub spec fn is_product(a: [Rational], b: [Rational], product: [Rational]) -> Bool {
  product.size == a.size + b.size - 1
    and every at in 0..product.size { product[at] == leibniz(a, b, at, 0, a.size) }
}

// Links that follow Leibniz's rule have the product of the two chains' values at every step.
pub proof fn multiplies(a: [Rational], b: [Rational], product: [Rational], steps: Int) {
  require is_product(a, b, product), a.size > 0, steps >= 0
  claim link_after(product, :add, 0, steps)
    == link_after(a, :add, 0, steps).times(link_after(b, :add, 0, steps))

  product_follows_leibniz(a, b, product, 0, steps)
  prove every count in 1..a.size + 1 {
    leibniz(a, b, 0, steps, count)
      == link_after(a, :add, 0, steps).times(link_after(b, :add, 0, steps))
  }
}

proof fn product_follows_leibniz(
  a: [Rational],
  b: [Rational],
  product: [Rational],
  at: Int,
  steps: Int,
) {
  require is_product(a, b, product), a.size > 0, at >= 0, steps >= 0
  decreases steps
  claim link_after(product, :add, at, steps) == leibniz(a, b, at, steps, a.size)

  if steps > 0 {
    product_follows_leibniz(a, b, product, at, steps - 1)
    product_follows_leibniz(a, b, product, at + 1, steps - 1)
    leibniz_steps(a, b, at, steps - 1, a.size)
  } else if at >= product.size {
    prove every count in 0..a.size + 1 { leibniz(a, b, at, 0, count) == integer(0) }
  }
}

// Leibniz's sums step as links do, apart from one term that's 0 once they cover all of `a`.
proof fn leibniz_steps(a: [Rational], b: [Rational], at: Int, steps: Int, count: Int) {
  require at >= 0, steps >= 0, count >= 1
  decreases count
  claim leibniz(a, b, at, steps + 1, count)
    == leibniz(a, b, at, steps, count)
      .plus(leibniz(a, b, at + 1, steps, count))
      .plus(
        weighted(
          choose(at, count - 1),
          link_after(a, :add, count, steps),
          link_after(b, :add, at + 1 - count, steps + count),
        )
      )

  j = count - 1
  if j > 0 { leibniz_steps(a, b, at, steps, j) }
  earlier = if j > 0 { choose(at, j - 1) } else { 0 }
  prove choose(at + 1, j) == choose(at, j) + earlier
  one_more_term(
    leibniz(a, b, at, steps, j),
    leibniz(a, b, at + 1, steps, j),
    choose(at, j),
    earlier,
    link_after(a, :add, j, steps),
    link_after(a, :add, j + 1, steps),
    link_after(b, :add, at - j, steps + j),
    link_after(b, :add, at + 1 - j, steps + j),
  )
}

// With weights v and w, this multiplies out
// s + t + w a d + v (a + b) (c + d) = (s + v a c) + (t + (v + w) a d) + v b (c + d).
proof fn one_more_term(
  s: Rational,
  t: Rational,
  v: Int,
  w: Int,
  a: Rational,
  b: Rational,
  c: Rational,
  d: Rational,
) {
  spec (vac, vad, wad) = (weighted(v, a, c), weighted(v, a, d), weighted(w, a, d))
  spec rest = weighted(v, b, c.plus(d))
  claim s.plus(t).plus(wad).plus(weighted(v, a.plus(b), c.plus(d)))
    == s.plus(vac).plus(t.plus(weighted(v + w, a, d))).plus(rest)

  distributes(a, b, integer(v))
  distributes(integer(v).times(a), integer(v).times(b), c.plus(d))
  distributes(c, d, integer(v).times(a))
  distributes(integer(v), integer(w), a)
  distributes(integer(v).times(a), integer(w).times(a), d)
  sums_associate(s.plus(t).plus(wad), vac.plus(vad), rest)
  sums_associate(s.plus(t), wad, vac.plus(vad))
  sums_associate(vac, vad, wad)
  interchange(:add, s, t, vac, vad.plus(wad))
}
