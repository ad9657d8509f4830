import big { Integer }
import random { Rng }
import ./fraction { Fraction }

test "each prime's inverse undoes it" {
  for prime in odd_primes { expect prime.inverse *% i128(prime.prime) == 1 }
}

// Returns a product of small primes, and sometimes of one that's too large to be factored out.
fn any_product(edit rng: Rng, factors: Size) -> Integer {
  var product = Integer.from_int(1)
  for _ in 0..rng.below(factors) {
    product = product.mul_int([2, 2, 3, 5, 5, 7, 97, 101][rng.below(1 + rng.below(8))])
  }

  product
}

// Its numerator is often close to a limb's limit or the chain's, and shares factors with others.
fn any_link(edit rng: Rng) -> Fraction {
  factor = any_product(edit rng, 8).mul_int(rng.below(5) - 2)
  bits = [0, 0, 30, 58, 62, 100, 118, 122, 125][rng.below(9)]
  numerator = factor.mul(Integer.from_int(1).shl(bits).add_int(rng.below(3)))
  Fraction.of(numerator, any_product(edit rng, 8)) else panic("a product of primes isn't zero")
}

test "a scaled chain moves as its fractions would, until it outgrows its words" (seed: u64) {
  var rng = random.new(seed), scaled = ScaledChain()
  for _ in 0..4 {
    var links = List.filled_by(2 + rng.below(3), _ => any_link(edit rng)), expected = copy links
    var does_fit = scaled.load(links)
    for _ in 0..12 {
      if not does_fit { break }
      if rng.below(4) == 0 {
        steps = rng.below(1 << rng.below(50))
        does_fit = scaled.jump(edit links, steps)
        if does_fit { chain.jump(edit expected, :add, steps) }
      } else {
        does_fit = scaled.step(edit links)
        chain.step(edit expected, :add)
      }

      expect links == expected
    }
  }
}
