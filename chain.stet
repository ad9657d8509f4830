// The running values of one chain of recurrences, which are called its links.
//
// The chain {a, +, b, +, c} has the value a. A step adds b to a, and then c to b, so after n steps
// its value is a + b C(n, 1) + c C(n, 2), where C is the binomial coefficient. A chain of products
// is the same with multiplication, and its value is a b^C(n, 1) c^C(n, 2).

part proofs/chain

import big { Nat }
import ./arithmetic { Arithmetic }
import ./in_place

pub table Operator | symbol: Str | identity: Int {
  add              | "+"         | 0
  multiply         | "*"         | 1
}

pub fn Operator.apply<N: Arithmetic>(self, a: N, b: N) -> N {
  match self {
    :add => a.plus(b)
    :multiply => a.times(b)
  }
}

pub spec fn Operator.exact(self, a: Int, b: Int) -> Int {
  if self == :add { a + b } else { a * b }
}

// The value that a chain with these links has after some steps.
pub spec fn value_after(links: [Int], operator: Operator, steps: Int) -> Int {
  decreases steps

  if links.size == 0 {
    return if operator == :add { 0 } else { 1 }
  }

  if steps <= 0 { return links[0] }
  operator.exact(
    value_after(links, operator, steps - 1),
    value_after(links[1..], operator, steps - 1),
  )
}

// Whether `after` has the links that `before` has after some steps.
pub spec fn is_moved(before: [Int], after: [Int], operator: Operator, steps: Int) -> Bool {
  after.size == before.size
    and every at in 0..after.size { after[at] == value_after(before[at..], operator, steps) }
}

pub spec fn integers<N: Arithmetic>(numbers: [N]) -> [Int] {
  numbers.map(number => number.integer())
}

// Takes one step, with one operation for each link but the last.
pub fn step<N: Arithmetic>(edit links: [N], operator: Operator) {
  tested claim if N.is_integer { is_moved(integers(old links), integers(links), operator, 1) }

  for at in 1..links.size {
    match operator {
      :add => links[at - 1].accumulate_sum(links[at])
      :multiply => links[at - 1] = links[at - 1].times(links[at])
    }
  }
}

// So many of a chain of floats' links are stepped in straight-line code.
const unrolled_links = 12

// Steps a chain of sums that has at least two links.
pub inline fn step_sums<N: Arithmetic>(edit links: [N]) {
  require links.size >= 2

  if not N.is_float { return step(edit links, :add) }

  // The tests between the additions keep them from being vectorized. Each vector would be loaded
  // across two that the last step stored, which stalls the processor.
  for at in 1..unrolled_links {
    links[at - 1].accumulate_sum(links[at])
    if links.size == at + 1 { return }
  }

  var at = unrolled_links
  loop {
    links[at - 1].accumulate_sum(links[at])
    at += 1
    if links.size == at { return }
  }
}

// Steps a chain of products that has at least two links, and returns whether they're still in
// range.
pub inline fn step_products<N: Arithmetic>(edit links: [N]) -> Bool {
  require links.size >= 2

  links[0] = links[0].times(links[1])
  if links.size == 2 { return not links[0].is_out_of_range() }
  links[1] = links[1].times(links[2])
  if links.size == 3 {
    return not (links[0].is_out_of_range() or links[1].is_out_of_range())
  }

  var at = 3
  loop {
    links[at - 1] = links[at - 1].times(links[at])
    at += 1
    if links.size == at { return not links.any(link => link.is_out_of_range()) }
  }
}

// Takes any number of steps at once.
pub fn jump<N: Arithmetic>(edit links: [N], operator: Operator, steps: Size) {
  tested claim if N.is_integer {
    is_moved(integers(old links), integers(links), operator, steps)
  }

  // Each link is the head of the chain that starts there, so it only needs those after it.
  match operator {
    :add => {
      weights = binomials(steps, links.size, count => N.from_big_count(count))
      for at in 0..links.size { links[at] = weighted_sum(links[at..], weights) }
    }
    :multiply => {
      counts = binomials(steps, links.size, count => copy count)
      for at in 0..links.size { links[at] = product_of_powers(links[at..], counts) }
    }
  }
}

// Returns what `convert` makes of C(n, 0), C(n, 1) and so on, `size` of them.
inline fn binomials<T: Owned>(n: Size, size: Size, convert: fn(Nat) -> T) -> List<T> {
  var row = List<T>(), next = Nat.from_u64(1)
  row.reserve_exact(size)
  for k in 0..size {
    row.push(convert(next))
    if k <= n and k + 1 < size { in_place.scale(edit next, u64(n - k), u64(k + 1)) }
  }

  row
}

fn weighted_sum<N: Arithmetic>(links: [N], weights: [N]) -> N {
  require links.size <= weights.size
  tested claim if N.is_integer {
    result.integer() == dot(integers(links), integers(weights), links.size)
  }

  var total = N.from_int(0)
  for at, link in links { total.accumulate_product(link, weights[at]) }

  total
}

// Works through all the exponents' bits together, from the highest. With floats, the separate
// powers often overflow and underflow where their product is an ordinary number.
fn product_of_powers<N: Arithmetic>(links: [N], exponents: [Nat]) -> N {
  require links.size <= exponents.size
  claim if N.is_integer {
    result.integer() == powers(integers(links), naturals(exponents), links.size)
  }

  var bits = 0
  for at in 0..links.size { bits = max(bits, exponents[at].bit_length()) }

  spec bases = integers(links)
  spec whole = naturals(exponents)
  prove every at in 0..links.size { whole[at] < big.power(2, bits) } by {
    big.bit_size_upper_bound(whole[at])
    big.power_of_two_is_monotonic(big.bit_size(whole[at]), bits)
  }

  proof no_high_bits(bases, whole, bits, links.size)

  var total = N.from_int(1)
  for bit in reverse 0..bits {
    invariant if N.is_integer {
      total.integer() == powers(bases, shifted(whole, bit), links.size)
    }

    var factor = copy total
    for at, link in links {
      invariant if N.is_integer {
        factor.integer() == total.integer() * picked(bases, whole, bit, at)
      }

      if N.is_float {
        // Multiplying by 1 changes nothing, and costs less than a branch that can't be predicted.
        factor = factor.times([N.from_int(1), link][Int(exponents[at].has_bit(bit))])
      } else if exponents[at].has_bit(bit) {
        factor = factor.times(link)
      }
    }

    proof one_more_bit(bases, whole, bit, links.size)
    total = total.times(factor)
  }

  prove shifted(whole, 0) == whole
  total
}
