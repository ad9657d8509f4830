// Facts about chains of sums of integers, which the proofs of the algebra rely on. There's no code.

import ../chain { choose, value_after }

// Link `at` of a chain of sums after some steps. Beyond its ends, every link is 0.
pub spec fn link_after(links: [Int], at: Int, steps: Int) -> Int {
  if 0 <= at < links.size { value_after(links[at..], :add, steps) } else { 0 }
}

pub spec fn link(links: [Int], at: Int) -> Int {
  if 0 <= at < links.size { links[at] } else { 0 }
}

pub proof fn link_steps(links: [Int], at: Int, steps: Int) {
  require at >= 0, steps >= 0
  claim link_after(links, at, steps + 1)
    == link_after(links, at, steps) + link_after(links, at + 1, steps)
}

// The chain {start, +, step} counts in even steps.
pub proof fn even_steps(links: [Int], steps: Int) {
  require links.size <= 2, steps >= 0
  decreases steps
  claim link_after(links, 1, steps) == link(links, 1)
  claim link_after(links, 0, steps) == link(links, 0) + link(links, 1) * steps

  if steps > 0 { even_steps(links, steps - 1) }
}

pub spec fn is_sum(a: [Int], b: [Int], sum: [Int]) -> Bool {
  every at in 0..max(sum.size, max(a.size, b.size)) { link(sum, at) == link(a, at) + link(b, at) }
}

// Adding two chains' links adds their values at every step.
pub proof fn sums_add(a: [Int], b: [Int], sum: [Int], at: Int, steps: Int) {
  require is_sum(a, b, sum), at >= 0, steps >= 0
  decreases steps
  claim link_after(sum, at, steps) == link_after(a, at, steps) + link_after(b, at, steps)

  if steps > 0 {
    sums_add(a, b, sum, at, steps - 1)
    sums_add(a, b, sum, at + 1, steps - 1)
  }
}

// What the first `count` links of `a` give to link `at` of the product of `a` and `b`, by Leibniz's
// rule, after some steps.
pub spec fn leibniz(a: [Int], b: [Int], at: Int, steps: Int, count: Int) -> Int {
  if count <= 0 { return 0 }
  j = count - 1
  leibniz(a, b, at, steps, j)
    + choose(at, j) * link_after(a, j, steps) * link_after(b, at - j, steps + j)
}

pub spec fn is_product(a: [Int], b: [Int], product: [Int]) -> Bool {
  product.size == a.size + b.size - 1
    and every at in 0..product.size { product[at] == leibniz(a, b, at, 0, a.size) }
}

// Links that follow Leibniz's rule have the product of the two chains' values at every step.
pub proof fn products_multiply(a: [Int], b: [Int], product: [Int], steps: Int) {
  require is_product(a, b, product), a.size > 0, steps >= 0
  claim link_after(product, 0, steps) == link_after(a, 0, steps) * link_after(b, 0, steps)

  product_follows_leibniz(a, b, product, 0, steps)
  prove every count in 1..a.size + 1 {
    leibniz(a, b, 0, steps, count) == link_after(a, 0, steps) * link_after(b, 0, steps)
  }
}

proof fn product_follows_leibniz(a: [Int], b: [Int], product: [Int], at: Int, steps: Int) {
  require is_product(a, b, product), a.size > 0, at >= 0, steps >= 0
  decreases steps
  claim link_after(product, at, steps) == leibniz(a, b, at, steps, a.size)

  if steps > 0 {
    product_follows_leibniz(a, b, product, at, steps - 1)
    product_follows_leibniz(a, b, product, at + 1, steps - 1)
    leibniz_steps(a, b, at, steps - 1, a.size)
  }
}

// Leibniz's sums step as links do, apart from one term that's 0 once they cover all of `a`.
proof fn leibniz_steps(a: [Int], b: [Int], at: Int, steps: Int, count: Int) {
  require at >= 0, steps >= 0, count >= 1
  decreases count
  claim leibniz(a, b, at, steps + 1, count)
    == leibniz(a, b, at, steps, count)
      + leibniz(a, b, at + 1, steps, count)
      + choose(at, count - 1) * link_after(a, count, steps)
        * link_after(b, at + 1 - count, steps + count)

  j = count - 1
  if j <= at { link_steps(b, at - j, steps + j) }
  if j > 0 { leibniz_steps(a, b, at, steps, j) }
}

pub proof fn one_link_stays(link: Int) {
  claim every n: Size { link_after([link], 0, n) == link } by { even_steps([link], n) }
}

pub proof fn sums_always_add(a: [Int], b: [Int], sum: [Int]) {
  claim if is_sum(a, b, sum) {
    every n: Size {
      link_after(sum, 0, n) == link_after(a, 0, n) + link_after(b, 0, n)
    }
  }

  if is_sum(a, b, sum) {
    prove every n: Size {
      link_after(sum, 0, n) == link_after(a, 0, n) + link_after(b, 0, n)
    } by {
      sums_add(a, b, sum, 0, n)
    }
  }
}

pub proof fn zeros_add_nothing(kept: [Int], all: [Int]) {
  claim if is_sum(kept, [], all) {
    every n: Size { link_after(kept, 0, n) == link_after(all, 0, n) }
  }

  sums_always_add(kept, [], all)
}

pub proof fn products_always_multiply(a: [Int], b: [Int], product: [Int]) {
  claim if is_product(a, b, product) and a.size > 0 {
    every n: Size {
      link_after(product, 0, n) == link_after(a, 0, n) * link_after(b, 0, n)
    }
  }

  if is_product(a, b, product) and a.size > 0 {
    prove every n: Size {
      link_after(product, 0, n) == link_after(a, 0, n) * link_after(b, 0, n)
    } by {
      products_multiply(a, b, product, n)
    }
  }
}

pub proof fn diagonal_is_one(n: Int) {
  require n >= 0
  claim choose(n, n) == 1
}

pub proof fn power_by_squaring(base: Int, exponent: Int) {
  require exponent >= 0
  claim base.power(exponent)
    == (base * base).power(exponent / 2) * if exponent % 2 == 0 { 1 } else { base }

  power_of_product(base, base, exponent / 2)
  power_of_sum(base, exponent / 2, exponent / 2)
}
