// A chain of sums of fractions, kept as machine integers over one denominator.
//
// A step only adds the numerators. The links still have to be shown in lowest terms, so the
// denominator is factored beforehand, and dividing by one of its primes is then a multiplication.

part proofs/scaled

import big
import ./arithmetic { Arithmetic, exact, exacts, is_proved_type }
import ./chain { choose }
import ./in_place { joined, split, unsigned }
import ./proofs/links as laws { combination, is_moved, is_moved_up_to, link_after, pascal_row }
import ./ratio { Ratio, least_common_multiple, odd_part, product }
import ./rational { Rational, are_coprime, exact_division, gcd, integer, is_prime, over }

pub type ScaledChain {
  numerators: List<i128> = [],
  denominator: u64 = 1,
  power_of_two: u64 = 1,
  factors: List<Factor> = [],
  is_factored: Bool = true,
}
  claim @denominator > 0 and @power_of_two == 1 << @power_of_two.trailing_zeros()
  claim if @is_factored { @denominator == @power_of_two * product_of(@factors) }

data Factor { of: Prime, power: u64 }

// In arithmetic that wraps at one limb or at two, multiplying by `inverse` takes the prime's
// multiples to their quotients, whose top limb is at most `max_limb`. Other numbers go higher.
data Prime { prime: u64, inverse: i128, max_limb: u64 }
  where prime >= 3
    and (every divisor in 2..prime { prime % divisor != 0 })
    and inverse *% i128(prime) == 1
    and max_limb == u64.max_value() / prime

const odd_primes: List<Prime> = [
  3, 5, 7, 11, 13, 17, 19, 23, 29, 31, 37, 41, 43, 47, 53, 59, 61, 67, 71, 73, 79, 83, 89, 97,
].map(prime_of)

fn prime_of(prime: Int) -> Prime {
  // An odd number is its own inverse to 3 bits, and each of Newton's steps doubles that.
  var inverse = i128(prime)
  for _ in 0..6 { inverse = inverse *% (2 -% inverse *% i128(prime)) }
  Prime { prime: u64(prime), inverse, max_limb: u64.max_value() / u64(prime) }
}

// Numerators stay within 2^126 of zero, so the sum of two can't wrap.
inline fn fits(numerator: i128) -> Bool {
  claim result == (-(1 << 126) <= numerator < (1 << 126))

  -(1 << 62) <= Int.wrap(numerator >> 64) < (1 << 62)
}

// Whether this chain has the same links as these fractions.
pub spec fn ScaledChain.has<N: Arithmetic>(self, links: [N]) -> Bool {
  is_proved_type<N>() and N.is_fraction and @has_from(exacts(links), 0)
}

pub fn ScaledChain.new() -> ScaledChain { ScaledChain {} }

// Takes on a chain's links. Returns false if they don't fit in machine words.
pub fn ScaledChain.load<N: Arithmetic>(edit self, links: [N]) -> Bool {
  claim if is_proved_type<N>() and N.is_fraction and result { @has(links) }

  var denominator: u64 = 1
  for at, link in reverse links {
    invariant if is_proved_type<N>() {
      denominator > 0 and every i in at..links.size {
        links[i].as_word_ratio() is some(ratio) and denominator % ratio.denominator == 0
      }
    }

    ratio = link.as_word_ratio() else return false
    denominator = least_common_multiple(denominator, ratio.denominator) else return false
  }

  if denominator != @denominator { @factor(denominator) }
  @numerators.clear()
  @numerators.reserve_exact(links.size)
  for at, link in links {
    invariant if is_proved_type<N>() { @has_from(exacts(links)[..at], 0) }

    ratio = link.as_word_ratio() else return false
    numerator = ratio.numerator_over(denominator) else return false
    if not fits(numerator) { return false }
    @numerators.push(numerator)
  }

  true
}

fn ScaledChain.factor(edit self, denominator: u64) {
  claim @denominator == denominator

  var rest = odd_part(denominator)
  (@denominator, @power_of_two) = (denominator, 1 << denominator.trailing_zeros())
  @factors.clear()
  for prime in odd_primes {
    invariant denominator == @power_of_two * product_of(@factors) * rest

    if rest == 1 { break }
    spec before = rest
    var power: u64 = 0
    while rest >= prime.prime and rest % prime.prime == 0 {
      invariant before == rest * Int(prime.prime).power(power)
      decreases rest

      (rest, power) = (rest / prime.prime, power + 1)
    }

    proof one_more_factor(@factors, Factor { of: prime, power })
    if power > 0 { @factors.push(Factor { of: prime, power }) }
  }

  @is_factored = rest == 1
}

// Steps this chain and `links`, which have to be the same. Returns false if it has outgrown its
// words, and then `links` goes on alone.
pub fn ScaledChain.step<N: Arithmetic>(edit self, edit links: [N]) -> Bool {
  require links.size == @numerators.size
  spec start = exacts(old links)
  spec is_covered = (old self).has(old links)
  claim if is_covered {
    is_moved(start, exacts(links), :add, 1) and (@has(links) or not result)
  }

  for at in 1..links.size {
    invariant if is_covered {
      is_moved_up_to(start, exacts(links), :add, 1, at - 1) and @has(links)
    }

    sum = @numerators[at - 1] +% @numerators[at]
    proof laws.first_step(start, :add, at - 1)
    proof rational.numerators_add(@numerators[at - 1], @numerators[at], @denominator)
    if not fits(sum) {
      spec rest = exacts(links[at - 1..])
      chain.step(edit links[at - 1..], :add)
      prove every i in at - 1..links.size {
        if is_covered { exact(links[i]) == link_after(start, :add, i, 1) }
      } by {
        laws.first_step(start, :add, i)
        laws.first_step(rest, :add, i - (at - 1))
        prove exacts(links[at - 1..])[i - (at - 1)] == exact(links[i])
      }

      return false
    }

    @numerators[at - 1] = sum
    links[at - 1].assign_word_ratio(@ratio_for(sum))
  }

  true
}

// Jumps this chain and `links`, which have to be the same. Returns false if the numerators don't
// fit, and then `links` hasn't changed.
pub fn ScaledChain.jump<N: Arithmetic>(edit self, edit links: [N], steps: Size) -> Bool {
  require links.size == @numerators.size
  spec start = exacts(old links)
  spec is_covered = (old self).has(old links)
  claim if is_covered and result { is_moved(start, exacts(links), :add, steps) and @has(links) }
  claim result or identical(links, old links)

  spec row = pascal_row(steps, links.size)
  var weights = List.filled(links.size, i128(1))
  for k in 1..links.size {
    invariant every i in 0..weights.size {
      weights[i] == if i < k { row[i] } else { 1 }
    }

    proof {
      chain.next_in_row(steps, k - 1)
      exact_division(choose(steps, k - 1) * (steps - k + 1), k, choose(steps, k))
    }

    weights[k] = (product(weights[k - 1], steps - k + 1) else return false) / k
  }

  for at in 0..links.size {
    invariant if is_covered { @has_from(start, at) and @has_moved(start, steps, at) }

    for k in 1..links.size - at {
      invariant if is_covered { @has_from(start, at + 1) and @has_moved(start, steps, at) }
      invariant if is_covered {
        over(@numerators[at], @denominator) == combination(:add, start[at..], row, k)
      }

      proof one_more_product(@numerators[at], @numerators[at + k], weights[k], @denominator)
      term = product(@numerators[at + k], weights[k]) else return false
      @numerators[at] = @numerators[at].checked_add(term) else return false
    }

    proof laws.jump_lands(start, :add, at, row, steps)
    if not fits(@numerators[at]) { return false }
  }

  for at in 0..links.size {
    invariant if is_covered {
      every i in 0..at { exact(links[i]) == over(@numerators[i], @denominator) }
    }

    links[at].assign_word_ratio(@ratio_for(@numerators[at]))
  }

  true
}

// Returns a numerator over the denominator, in lowest terms.
inline fn ScaledChain.ratio_for(self, numerator: i128) -> Ratio {
  claim if fits(numerator) {
    result.is_valid()
      and result.value() == over(numerator, @denominator)
      and are_coprime(result.top(), result.denominator)
  }

  if not @is_factored { return Ratio(numerator, @denominator) }

  is_negative = numerator < 0
  (low, high) = split(if is_negative { 0 -% numerator } else { numerator })
  twos = (low | @power_of_two).trailing_zeros() & 63
  spec magnitude = over(low + (high << 64), @denominator)
  proof {
    shared_twos(low, high, @power_of_two.trailing_zeros())
    cancel_twos(low + (high << 64), product_of(@factors), @power_of_two.trailing_zeros(), twos)
  }

  var bottom = @denominator >> twos
  ratio = if high == 0 {
    var top = low >> twos
    for at, factor in @factors {
      invariant is_cancelling(top, bottom, product_of(@factors[at..]), magnitude)

      factor.cancel(edit top, edit bottom, proof_only(@factors[at + 1..]))
    }

    Ratio { is_negative, low: top, high: 0, denominator: bottom }
  } else {
    var top = shifted_down(low, high, twos)
    for at, factor in @factors {
      invariant if fits(numerator) {
        top <= (1 << 126) and is_cancelling(top, bottom, product_of(@factors[at..]), magnitude)
      }

      factor.cancel_wide(edit top, edit bottom, proof_only(@factors[at + 1..]))
    }

    Ratio { is_negative, low: split(top).0, high: split(top).1, denominator: bottom }
  }

  proof if fits(numerator) { with_sign(ratio, numerator, @denominator) }
  ratio
}

inline fn shifted_down(low: u64, high: u64, count: Int) -> i128 {
  require 0 <= count < 64
  claim unsigned(result) == (low + (high << 64)) / (1 << count) by { cases count }

  joined((low >> count) | ((high <<% 1) <<% (63 - count)), high >> count)
}

// Divides a fraction's top and bottom by as much of this factor as the top has.
inline fn Factor.cancel(self, edit top: u64, edit bottom: u64, later: ProofOnly<List<Factor>>) {
  spec prime = Int(@of.prime)
  spec rest = product_of(later)
  spec number = over(old top, old bottom)
  spec is_covered = is_cancelling(old top, old bottom, prime.power(@power) * rest, number)
  claim if is_covered { is_cancelling(top, bottom, rest, number) }

  var left = @power
  inverse = u64.wrap(@of.inverse)
  while top *% inverse <= @of.max_limb and left != 0 {
    invariant if is_covered { is_cancelling(top, bottom, prime.power(left) * rest, number) }

    proof {
      divides_one_limb(@of, top)
      divides_one_limb(@of, bottom)
    }

    proof if is_covered { cancel_once(top, bottom, prime, left, rest, number) }
    (top, bottom, left) = (top *% inverse, bottom *% inverse, left - 1)
  }

  proof divides_one_limb(@of, top)
  proof if is_covered { keep_the_rest(top, bottom, prime, left, rest, number) }
}

// The same, for a top of two limbs.
inline fn Factor.cancel_wide(
  self,
  edit top: i128,
  edit bottom: u64,
  later: ProofOnly<List<Factor>>,
) {
  spec prime = Int(@of.prime)
  spec rest = product_of(later)
  spec number = over(old top, old bottom)
  spec is_covered =
    old top <= (1 << 126) and is_cancelling(old top, old bottom, prime.power(@power) * rest, number)
  claim if is_covered {
    top <= (1 << 126) and is_cancelling(top, bottom, rest, number)
  }

  var left = @power

  // A numerator that fits leaves room to spare, so a top limb of just `max_limb` is too high.
  while split(top *% @of.inverse).1 < @of.max_limb and left != 0 {
    invariant if is_covered {
      top <= (1 << 126) and is_cancelling(top, bottom, prime.power(left) * rest, number)
    }

    proof if is_covered {
      divides_two_limbs(@of, top)
      divides_one_limb(@of, bottom)
      cancel_once(top, bottom, prime, left, rest, number)
    }

    (top, bottom, left) = (top *% @of.inverse, bottom *% u64.wrap(@of.inverse), left - 1)
  }

  proof if is_covered {
    divides_two_limbs(@of, top)
    keep_the_rest(top, bottom, prime, left, rest, number)
  }
}
