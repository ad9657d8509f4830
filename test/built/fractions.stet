// Checks that each operation on a long fraction and a short one takes time in proportion to the
// long one's length. It's compared with multiplying the long one's parts by a short integer, which
// does.

import big { Integer, Nat }
import random { Rng }
import recurrences { Arithmetic, Formula, Fraction }
import ../checks { Wrong, check_time, seconds_for }

// A few divisions take far less than this many multiplications. The greatest common divisor of two
// long numbers takes thousands.
const most_multiplications = 200.0
const long_limbs = 4000

type Operation = sum | product | quotient

fn Operation.of(self, a: Fraction, b: Fraction) -> Fraction? {
  match self {
    :sum => a.plus(b)
    :product => a.times(b)
    :quotient => a.divided_by(b)
  }
}

// With no limbs, it's 1.
fn any_integer(edit rng: Rng, limbs: Size) -> Integer {
  Nat.from_limbs(List.filled_by(limbs, _ => u64(rng.below(1 << 62)))).to_integer().add_int(1)
}

// Returns a fraction whose parts have so many limbs, and often share factors with another's.
fn any_fraction(edit rng: Rng, top_limbs: Size, bottom_limbs: Size) -> Fraction {
  top = any_integer(edit rng, top_limbs).mul_int([1, -1, 6, -35][rng.below(4)])
  bottom = any_integer(edit rng, bottom_limbs).mul_int([1, 1, 10, 21][rng.below(4)])
  Fraction.of(top, bottom) else panic("the denominator is positive")
}

fn check_operations(edit rng: Rng, long: Fraction) {
  for limbs in 0..4 {
    for short in [any_fraction(edit rng, limbs, limbs), any_fraction(edit rng, limbs, 0)] {
      factor = any_integer(edit rng, max(limbs, 1))
      unit = seconds_for(tries: 5, work: () => {
        if long.numerator.mul(factor) == long.denominator.mul(factor) {
          panic("the fraction isn't 1")
        }
      })

      for operation in Operation.all {
        title = "a {operation.name} with {short}"
        for (a, b) in [(copy long, copy short), (copy short, copy long)] {
          check_time(title, limit: most_multiplications * unit, tries: 5, work: () => {
            if operation.of(a, b) is none { fail Wrong { work: title } }
          })
        }
      }
    }
  }
}

// Each minus sign is such a multiplication.
fn check_reading() {
  number = "0.{Integer.from_int(3).pow(209_589)}"
  (plain, signed) = (Formula<Fraction>.read(number), "-".repeat(10_000) + number)
  title = "reading 10,000 minus signs"
  check_time(title, limit: 10.0, tries: 1, work: () => {
    if Formula<Fraction>.read(signed) != plain { fail Wrong { work: title } }
  })
}

fn main() {
  var rng = random.new(1)
  for (top, bottom) in [(long_limbs, long_limbs), (long_limbs, 1), (0, long_limbs)] {
    long = any_fraction(edit rng, top, bottom)
    check_operations(edit rng, long)
  }

  check_reading()
}
