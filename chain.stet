// The running values of one chain of recurrences, which are called its links.
//
// The chain {a, +, b, +, c} has the value a. A step adds b to a, and then c to b, so after n steps
// its value is a + b C(n, 1) + c C(n, 2), where C is the binomial coefficient. A chain of products
// is the same with multiplication, and its value is a b^C(n, 1) c^C(n, 2).

import big { Nat }
import ./arithmetic { Arithmetic }

pub table Operator | symbol: Str | identity: Int {
  add              | "+"         | 0
  multiply         | "*"         | 1
}

pub fn Operator.apply<N: Arithmetic>(self, a: N, b: N) -> N {
  match self {
    :add => a.plus(b)
    :multiply => a.times(b)
  }
}

// Takes one step, with one operation for each link but the last.
pub fn step<N: Arithmetic>(edit links: [N], operator: Operator) {
  for at in 1..links.size { links[at - 1] = operator.apply(links[at - 1], links[at]) }
}

// Takes any number of steps at once.
pub fn jump<N: Arithmetic>(edit links: [N], operator: Operator, steps: Size) {
  // Each link is the head of the chain that starts there, so it only needs those after it.
  counts = binomials(steps, links.size)
  match operator {
    :add => {
      weights = counts.map(count => from_nat<N>(count))
      for at in 0..links.size { links[at] = weighted_sum(links[at..], weights) }
    }
    :multiply => for at in 0..links.size { links[at] = product_of_powers(links[at..], counts) }
  }
}

// Returns C(n, 0), C(n, 1) and so on, `size` of them.
fn binomials(n: Size, size: Size) -> List<Nat> {
  var row = List<Nat>(), next = Nat.from_u64(1)
  for k in 0..size {
    row.push(next)
    if k <= n {
      multiple = next.mul(Nat.from_u64(u64(n - k)))
      next = (multiple.div_rem(Nat.from_u64(u64(k + 1))) else panic("k + 1 isn't zero")).quotient
    }
  }

  row
}

fn from_nat<N: Arithmetic>(number: Nat) -> N {
  var total = N.from_int(0)
  for byte in number.bytes() { total = total.times(N.from_int(256)).plus(N.from_int(byte)) }
  total
}

fn weighted_sum<N: Arithmetic>(links: [N], weights: [N]) -> N {
  require links.size <= weights.size

  var total = N.from_int(0)
  for at, link in links { total = total.plus(link.times(weights[at])) }
  total
}

// Works through all the exponents' bits together, from the highest. With floats, the separate
// powers often overflow and underflow where their product is an ordinary number.
fn product_of_powers<N: Arithmetic>(links: [N], exponents: [Nat]) -> N {
  require links.size <= exponents.size

  bits = exponents[..links.size].map(exponent => exponent.bit_length()).max() else 0
  var total = N.from_int(1)
  for bit in reverse 0..bits {
    var factor = copy total
    for at, link in links {
      if exponents[at].has_bit(bit) { factor = factor.times(link) }
    }

    total = total.times(factor)
  }

  total
}
