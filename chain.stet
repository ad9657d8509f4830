// The running values of one chain of recurrences, which are called its links.
//
// The chain {a, +, b, +, c} has the value a. A step adds b to a, and then c to b, so after n steps
// its value is a + b C(n, 1) + c C(n, 2), where C is the binomial coefficient. A chain of products
// is the same with multiplication, and its value is a b^C(n, 1) c^C(n, 2).

part proofs/chain

import big { Nat }
import ./arithmetic { Arithmetic, exact, exacts, is_proved_type }
import ./in_place
import ./proofs/links as laws { combination, interchange, is_moved_up_to }
import ./rational { Rational, integer }

pub table Operator | symbol: Str | identity: Int {
  add              | "+"         | 0
  multiply         | "*"         | 1
}

pub fn Operator.apply<N: Arithmetic>(self, a: N, b: N) -> N {
  match self {
    :add => a.plus(b)
    :multiply => a.times(b)
  }
}

// Takes one step, with one operation for each link but the last.
pub fn step<N: Arithmetic>(edit links: [N], operator: Operator) {
  claim if is_proved_type<N>() { laws.is_moved(exacts(old links), exacts(links), operator, 1) }

  for at in 1..links.size {
    invariant if is_proved_type<N>() {
      is_moved_up_to(exacts(old links), exacts(links), operator, 1, at - 1)
    }

    match operator {
      :add => links[at - 1].accumulate_sum(links[at])
      :multiply => links[at - 1] = links[at - 1].times(links[at])
    }
  }
}

// Whether a chain's value can be trusted. Only the first link of a chain of sums is tested, since
// an overflow in another can't change it without making it infinite or not a number.
pub inline fn is_in_range<N: Arithmetic>(links: [N], operator: Operator) -> Bool {
  require links.size > 0
  claim result or not is_proved_type<N>()

  match operator {
    :add => not links[0].is_overflowed_sum()
    :multiply => not links.any(link => link.is_out_of_range())
  }
}

// So many of a chain of floats' links are stepped in straight-line code.
const unrolled_links = 12

// Steps a chain of sums that has at least two links.
pub inline fn step_sums<N: Arithmetic>(edit links: [N]) {
  require links.size >= 2
  claim if is_proved_type<N>() { laws.is_moved(exacts(old links), exacts(links), :add, 1) }

  if not N.is_float { return step(edit links, :add) }

  // The tests between the additions keep them from being vectorized. Each vector would be loaded
  // across two that the last step stored, which stalls the processor.
  for at in 1..unrolled_links {
    links[at - 1].accumulate_sum(links[at])
    if links.size == at + 1 { return }
  }

  var at = unrolled_links
  loop {
    links[at - 1].accumulate_sum(links[at])
    at += 1
    if links.size == at { return }
  }
}

// Steps a chain of products that has at least two links, and returns whether they're still in
// range.
pub inline fn step_products<N: Arithmetic>(edit links: [N]) -> Bool {
  require links.size >= 2
  claim if is_proved_type<N>() {
    result and laws.is_moved(exacts(old links), exacts(links), :multiply, 1)
  }

  proof { laws.first_step(exacts(links), :multiply, 1) }

  links[0] = links[0].times(links[1])
  if links.size == 2 { return not links[0].is_out_of_range() }
  links[1] = links[1].times(links[2])
  if links.size == 3 {
    return not (links[0].is_out_of_range() or links[1].is_out_of_range())
  }

  var at = 3
  loop {
    invariant if is_proved_type<N>() {
      is_moved_up_to(exacts(old links), exacts(links), :multiply, 1, at - 1)
    }

    proof laws.first_step(exacts(old links), :multiply, at - 1)
    links[at - 1] = links[at - 1].times(links[at])
    at += 1
    if links.size == at { return is_in_range(links, :multiply) }
  }
}

// Takes any number of steps at once.
pub fn jump<N: Arithmetic>(edit links: [N], operator: Operator, steps: Size) {
  claim if is_proved_type<N>() {
    laws.is_moved(exacts(old links), exacts(links), operator, steps)
  }

  spec start = exacts(links)

  // Each link is the head of the chain that starts there, so it only needs those after it.
  match operator {
    :add => {
      weights = binomial_weights<N>(steps, links.size)
      for at in 0..links.size {
        invariant if is_proved_type<N>() { is_moved_up_to(start, exacts(links), :add, steps, at) }

        prove if is_proved_type<N>() { exacts(links[at..]) == start[at..] }
        proof if is_proved_type<N>() { laws.jump_lands(start, :add, at, counts_in(weights), steps) }
        links[at] = weighted_sum(links[at..], weights)
      }
    }
    :multiply => {
      counts = binomials(steps, links.size)
      for at in 0..links.size {
        invariant if is_proved_type<N>() {
          is_moved_up_to(start, exacts(links), :multiply, steps, at)
        }

        prove if is_proved_type<N>() { exacts(links[at..]) == start[at..] }
        proof laws.jump_lands(start, :multiply, at, naturals(counts), steps)
        links[at] = product_of_powers(links[at..], counts)
      }
    }
  }
}

// Returns C(n, 0), C(n, 1) and so on, `size` of them.
inline fn binomials(n: Size, size: Size) -> List<Nat> {
  claim result.size == size and every k in 0..size { result[k].value() == choose(n, k) }

  var row = List<Nat>(), next = Nat.from_u64(1)
  row.reserve_exact(size)
  for k in 0..size {
    invariant k == size or next.value() == choose(n, k)

    row.push(copy next)
    if k + 1 < size { next_binomial(edit next, n, k) }
  }

  row
}

// The same, as numbers of a chain's type. It doesn't allocate a Nat for each.
inline fn binomial_weights<N: Arithmetic>(n: Size, size: Size) -> List<N> {
  claim result.size == size
  claim if is_proved_type<N>() {
    every k in 0..size { exact(result[k]) == integer(choose(n, k)) }
  }

  var row = List<N>(), next = Nat.from_u64(1)
  row.reserve_exact(size)
  for k in 0..size {
    invariant k == size or next.value() == choose(n, k)

    row.push(N.from_big_count(next))
    if k + 1 < size { next_binomial(edit next, n, k) }
  }

  row
}

// Changes C(n, k) to C(n, k + 1).
inline fn next_binomial(edit count: Nat, n: Size, k: Size) {
  claim if (old count).value() == choose(n, k) { count.value() == choose(n, k + 1) }

  proof next_in_row(n, k)
  if k <= n { in_place.scale(edit count, u64(n - k), u64(k + 1)) }
}

fn weighted_sum<N: Arithmetic>(links: [N], weights: [N]) -> N {
  require links.size <= weights.size
  spec is_whole = is_proved_type<N>() and every weight in weights { exact(weight).bottom == 1 }
  claim if is_whole {
    exact(result) == combination(:add, exacts(links), counts_in(weights), links.size)
  }

  var total = N.from_int(0)
  for at, link in links {
    invariant if is_whole {
      exact(total) == combination(:add, exacts(links), counts_in(weights), at)
    }

    total.accumulate_product(link, weights[at])
  }

  total
}

// Works through all the exponents' bits together, from the highest. With floats, the separate
// powers often overflow and underflow where their product is an ordinary number.
fn product_of_powers<N: Arithmetic>(links: [N], exponents: [Nat]) -> N {
  require links.size <= exponents.size
  claim if is_proved_type<N>() {
    exact(result) == powers(exacts(links), naturals(exponents), links.size)
  }

  var bits = 0
  for at in 0..links.size { bits = max(bits, exponents[at].bit_length()) }

  spec bases = exacts(links)
  spec whole = naturals(exponents)
  prove every at in 0..links.size { whole[at] < big.power(2, bits) } by {
    big.bit_size_upper_bound(whole[at])
    big.power_of_two_is_monotonic(big.bit_size(whole[at]), bits)
  }

  proof no_high_bits(bases, whole, bits, links.size)

  var total = N.from_int(1)
  for bit in reverse 0..bits {
    invariant if is_proved_type<N>() {
      exact(total) == powers(bases, shifted(whole, bit), links.size)
    }

    var factor = copy total
    for at, link in links {
      invariant if is_proved_type<N>() {
        exact(factor) == exact(total).times(picked(bases, whole, bit, at))
      }

      proof rational.products_associate(exact(total), picked(bases, whole, bit, at), exact(link))
      if N.is_float {
        // Multiplying by 1 changes nothing, and costs less than a branch that can't be predicted.
        factor = factor.times([N.from_int(1), link][Int(exponents[at].has_bit(bit))])
      } else if exponents[at].has_bit(bit) {
        factor = factor.times(link)
      }

      // A later link could bring it back into range, without the digits that it has lost.
      if factor.is_out_of_range() { return factor }
    }

    proof one_more_bit(bases, whole, bit, links.size)
    total = total.times(factor)
    if total.is_out_of_range() { return total }
  }

  prove shifted(whole, 0) == whole
  total
}
