# recurrences
A Stet package that rewrites a formula in a stepping variable as a chain of recurrences, so that each next value costs a few additions or multiplications. The cubes are the chain `{0, +, 1, +, 6, +, 6}`: four running values, each added to its left neighbor at every step.

Add it with `stet add DIR local/recurrences`, where DIR is this folder.

```stet
import local/recurrences { Axis, Formula, Fraction, Stepper }

fn main() {
  x = Formula<Fraction>.variable("x")
  formula = x.to_the(3).minus(x)  // x^3 - x

  var stepper = Stepper(formula, [Axis { name: "x", start: Fraction(0), step: Fraction(1, 2) }])
  Console.print("{stepper.cost().additions} additions a step")  // 3

  for _ in 0..4 {
    if stepper.value() is some(value) { Console.print("{value}") }  // 0, -3/8, 0 and 15/8
    stepper.step()
  }

  stepper.jump_to([2000])
  if stepper.value() is some(value) { Console.print("{value}") }  // 999999000
}
```

demo/main.stet makes an integer table, a nested grid and a plot. Build it with `stet build demo/main.stet -o tmp/demo`. bench/main.stet times stepping against evaluating the tree, and bench/load.stet times a plotter's and a table maker's work.

## Formulas
Start from `Formula<N>.variable("x")`, `.constant(number)` or `.whole(3)`. A Formula is a variant, so you can also match on one.

| Write | For | It becomes |
|-|-|-|
| `a.plus(b)`, `a.minus(b)`, `a.times(b)`, `a.negated()`, `a.to_the(3)` | polynomials | one chain of sums |
| `a.as_exponent_of(base)` | base^a | a chain of products, if `a` is a polynomial in the grid's variables with constant coefficients, and the number type has the ratios that it needs |
| `a.over(b)` | a / b | a chain, if `b` is a constant or an exponential that divides exactly. In floats and fractions, a `b` that's the same along a row is inverted once for the row |
| `a.through("sin", sine)`, `Formula<N>.call_of(name, function, arguments)` | your own functions, which return none where they have no value | direct evaluation, of arguments that are still chains |

What doesn't become a chain is evaluated directly. Two chains that can't merge, as in x * 2^x, are joined by one addition or multiplication. `formula.evaluate([("x", number)])` evaluates a whole formula directly.

## Steppers
`Stepper(formula, axes)` takes the axes from the outermost, like nested loops, and numbers them from 0. It fails if there's no axis, if two have one name, or if a variable has none.

| Call | What it does |
|-|-|
| `value()` | Returns the formula's value here, or none where it has none, as at a division by zero. Stepping carries on past such a point |
| `step()` | Moves along the innermost axis |
| `step_along(axis)` | Moves along any axis, and goes back to the start of those inside it |
| `jump_to(position)` | Goes straight to a count of steps for each axis, forward or back |
| `position`, `coordinate(axis)` | Say where it is, in steps and as a variable's value |
| `cost()`, `cost_along(axis)` | Count a step's additions, multiplications and direct evaluations |
| `direct_parts()` | Lists the divisions, powers and calls that are still evaluated directly, each with its axis |
| `plan`, `running_values` | Give the chains and operations as data, and their state. A plan can be printed |

Making a stepper, or a jump, takes some d^2 operations for degree d. For x^1000 in big integers, that's a few seconds. Making one takes up to d^4 for that degree in each of two variables, and more for three.

With `value()` and `step()` at every point, these were the best times for a point on one core of a 2 GHz server. They doubled when it was busy.

| Formula | Time |
|-|-|
| A cubic, a bicubic surface or e^(-x^2 - y^2), in floats | 4 ns |
| Degree 10, x / (x^2 + y^2 + 1) or the bell times sin x, in floats | 6 to 9 ns |
| Degree 10 in big integers | 40 ns |
| Degree 5 in fractions, at steps of 1/100 | 80 ns |

A row of floats is fastest when it's one chain, or one operation on two short chains or functions of them. To skip such a function in later rows, a stepper may keep 8 bytes for each column, up to 512 KB. A polynomial in fractions is fastest while its links have a common denominator below 2^64, and numerators over it below 2^126. Past that it's tens of times slower. None of this changes an answer.

## Numbers
`F64`, `big.Integer` and this package's `Fraction` work as they are. Int doesn't, since a chain holds differences that can overflow where the formula's values don't. A type of your own needs three functions, and may add `divided_by` and `raised_to`, whose laws are in arithmetic.stet. One that owns memory can add `accumulate_sum` and `accumulate_product`, to reuse it.

```stet
import local/recurrences { Arithmetic, Axis, Formula, Stepper }

data Wrapping { bits: u64 }

Wrapping is Arithmetic {
  fn from_int(n: Int) -> Wrapping { Wrapping { bits: u64.wrap(n) } }
  fn plus(self, other: Wrapping) -> Wrapping { Wrapping { bits: @bits +% other.bits } }
  fn times(self, other: Wrapping) -> Wrapping { Wrapping { bits: @bits *% other.bits } }
}

fn main() {
  axis = Axis { name: "i", start: Wrapping { bits: 0 }, step: Wrapping { bits: 1 } }
  var stepper = Stepper(Formula<Wrapping>.variable("i").to_the(2), [axis])
  stepper.jump_to([(1 << 32) + 1])
  if stepper.value() is some(square) { Console.print("{square.bits}") }  // 8589934593
}
```

**Floats drift,** since each step inherits the rounding of those before it, and a jump inherits the rounding of the first links. From 0 to 1 in a million steps, a cubic keeps 11 digits and e^(-x^2) keeps about 5. A high degree that runs toward zero does far worse: x^10 from -100 in steps of 0.1 gives -13 million at 1. So does an exponential of a high degree in short steps: e^(-x^6) from -2 in steps of 0.001 gives 115 at 0. A step can also miss a pole by a rounding. **Nothing warns you of these,** so compare a few points with `evaluate`, or use fractions. A new stepper further along starts afresh.

If a running sum overflows, in a step or a jump, or a product or a quotient on the way to the value overflows or underflows, `value()` evaluates the whole formula directly, and `is_out_of_range()` says so.

## What's proved
The spec's three rules are proved in `big.Integer` and `Fraction`, about the code that you run, shortcuts included. They cover any grid, nested or not, and any formula that doesn't call a function of your own, so quotients and exponentials are in. proved.stet states them.

1. After any steps and jumps, `value()` is the formula's exact value at the point that they lead to, and is none just where the formula has none. `evaluate` gives the same there.
2. For a polynomial in the innermost variable, `cost()` has no more additions than its degree as it's written, and nothing else. On a nested grid, its coefficients may be any such formulas of the outer axes. A quotient only counts as a coefficient there, so `x.over(two)` isn't covered.
3. One jump leaves the same position and running values as any steps and jumps that lead there.

They rest on these, which are proved too:
- Sums, products, quotients and powers have their exact values in both types, and so do the sums and products of big integers that are done in place.
- A jump's binomials are right, and so is turning a count into an exact number.
- The shortcuts in machine words give the exact links, or leave the job to the general code. Each fraction that they write is in lowest terms.

Where the proofs stop:
- They're about calls that return. They don't rule out a panic, or running out of memory or stack.
- For fractions they're about values. That every fraction is in lowest terms, so that `==` finds equal ones to be equal, is only tested, since it rests on std's `gcd` of big numbers.
- They start from a formula's tree. That `minus`, `over` and the other methods build the right one is only tested.
- Rule 2 is about the cost that's reported. That a step does just that work is only tested.
- They take std's claims about big integers as given.

## What's only tested
- The three rules for a formula that calls your own functions, and in a number type of your own. Random formulas are compared with a separate plain evaluator.
- That the reported cost is the work that a step really does, by a number type that counts its operations, and that every direct part is listed.
- Everything about floats. Random curves and polynomials of positive terms, which overflow, underflow and come back, are compared with direct evaluation to nine digits, wherever all of its parts are in range. Drift is tested on a few fixed curves.
- That the shortcuts change no plan, and no float's last bit. They're compared with a plain converter and stepper that are kept with the tests.
- The text of formulas and plans, which is read back and evaluated.

An axis number, the size of a position and the denominator in `Fraction(a, b)` are checked at run time, and a bad one panics.
