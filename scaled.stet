// A chain of sums of fractions, kept as machine integers over one denominator.
//
// A step only adds the numerators. The links still have to be shown in lowest terms, so the
// denominator is factored beforehand, and dividing by one of its primes is then a multiplication.

import ./arithmetic { Arithmetic }
import ./chain
import ./in_place { joined, split }
import ./ratio { Ratio, least_common_multiple, product }

pub type ScaledChain {
  numerators: List<i128> = [],
  denominator: u64 = 1,
  // The denominator is this power of two times a power of each of the primes, if `is_factored`.
  power_of_two: u64 = 1,
  primes: List<Prime> = [],
  is_factored: Bool = true,
}

// In arithmetic that wraps at one limb or at two, multiplying by `inverse` takes the prime's
// multiples to their quotients, whose top limb is at most `max_limb`. Other numbers go higher.
data Prime { prime: u64, inverse: i128, max_limb: u64, power: u64 = 0 } where prime >= 3

const odd_primes: List<Prime> = [
  3, 5, 7, 11, 13, 17, 19, 23, 29, 31, 37, 41, 43, 47, 53, 59, 61, 67, 71, 73, 79, 83, 89, 97,
].map(prime_of)

fn prime_of(prime: Int) -> Prime {
  // An odd number is its own inverse to 3 bits, and each of Newton's steps doubles that.
  var inverse = i128(prime)
  for _ in 0..6 { inverse = inverse *% (2 -% inverse *% i128(prime)) }
  Prime { prime: u64(prime), inverse, max_limb: u64.max_value() / u64(prime) }
}

// Numerators stay within 2^126 of zero, so the sum of two can't wrap.
inline fn fits(numerator: i128) -> Bool { -(1 << 62) <= Int.wrap(numerator >> 64) < (1 << 62) }

pub fn ScaledChain.new() -> ScaledChain { ScaledChain {} }

// Takes on a chain's links. Returns false if they don't fit in machine words.
pub fn ScaledChain.load<N: Arithmetic>(edit self, links: [N]) -> Bool {
  var denominator: u64 = 1
  for link in reverse links {
    ratio = link.as_word_ratio() else return false
    denominator = least_common_multiple(denominator, ratio.denominator) else return false
  }

  if denominator != @denominator { @factor(denominator) }
  @numerators.clear()
  @numerators.reserve_exact(links.size)
  for link in links {
    ratio = link.as_word_ratio() else return false
    numerator = ratio.numerator_over(denominator) else return false
    if not fits(numerator) { return false }
    @numerators.push(numerator)
  }

  true
}

fn ScaledChain.factor(edit self, denominator: u64) {
  twos = denominator.trailing_zeros()
  (@denominator, @power_of_two) = (denominator, 1 << twos)
  @primes.clear()
  var rest = denominator >> twos
  for prime in odd_primes {
    if rest == 1 { break }
    var power: u64 = 0
    while rest >= prime.prime and rest % prime.prime == 0 {
      decreases rest

      (rest, power) = (rest / prime.prime, power + 1)
    }

    if power > 0 { @primes.push(Prime { ..prime, power }) }
  }

  @is_factored = rest == 1
}

// Steps this chain and `links`, which have to be the same. Returns false if it has outgrown its
// words, and then `links` goes on alone.
pub fn ScaledChain.step<N: Arithmetic>(edit self, edit links: [N]) -> Bool {
  require links.size == @numerators.size

  for at in 1..links.size {
    sum = @numerators[at - 1] +% @numerators[at]
    if not fits(sum) {
      chain.step(edit links[at - 1..], :add)
      return false
    }

    @numerators[at - 1] = sum
    @write(sum, edit links[at - 1])
  }

  true
}

// Jumps this chain and `links`, which have to be the same. Returns false if the numerators don't
// fit, and then `links` hasn't changed.
pub fn ScaledChain.jump<N: Arithmetic>(edit self, edit links: [N], steps: Size) -> Bool {
  require links.size == @numerators.size

  var weights = List.filled(links.size, i128(1))
  for k in 1..links.size {
    weights[k] = (product(weights[k - 1], steps - k + 1) else return false) / k
  }

  for at in 0..links.size {
    for k in 1..links.size - at {
      term = product(@numerators[at + k], weights[k]) else return false
      @numerators[at] = @numerators[at].checked_add(term) else return false
    }

    if not fits(@numerators[at]) { return false }
  }

  for at in 0..links.size { @write(@numerators[at], edit links[at]) }
  true
}

// Sets a link to a numerator over the denominator, in lowest terms.
inline fn ScaledChain.write<N: Arithmetic>(self, numerator: i128, edit link: N) {
  if not @is_factored {
    return link.assign_word_ratio(Ratio(numerator, @denominator))
  }

  is_negative = numerator < 0
  (low, high) = split(if is_negative { 0 -% numerator } else { numerator })
  twos = (low | @power_of_two).trailing_zeros() & 63
  var bottom = @denominator >> twos
  if high == 0 {
    var top = low >> twos
    for prime in @primes {
      var left = prime.power
      inverse = u64.wrap(prime.inverse)
      while top *% inverse <= prime.max_limb and left != 0 {
        (top, bottom, left) = (top *% inverse, bottom *% inverse, left - 1)
      }
    }

    link.assign_word_ratio(Ratio { is_negative, low: top, high: 0, denominator: bottom })
  } else {
    var top = joined((low >> twos) | ((high <<% 1) <<% (63 - twos)), high >> twos)
    for prime in @primes {
      var left = prime.power

      // A numerator that fits leaves room to spare, so a top limb of just `max_limb` is too high.
      while split(top *% prime.inverse).1 < prime.max_limb and left != 0 {
        (top, bottom, left) = (top *% prime.inverse, bottom *% u64.wrap(prime.inverse), left - 1)
      }
    }

    link.assign_word_ratio(Ratio {
      is_negative,
      low: split(top).0,
      high: split(top).1,
      denominator: bottom,
    })
  }
}
