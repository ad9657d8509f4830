# recurrences
This is a Stet package for programs that evaluate one formula at many evenly spaced points, as plotters, table makers and loop optimizers do. You give it a formula and a grid. It gives you a *stepper*, which gets each next value from the last one by a few additions or multiplications.

It does that by rewriting the formula as a *chain of recurrences*. For example, the cubes are the chain `{0, +, 1, +, 6, +, 6}`. That's four running values, or *links*, and a step adds each one to its left neighbor. Polynomials become chains of sums, and exponentials become chains of products. Anything else, such as a sine, is a *direct part*, which is still evaluated at each point.

It works in floats, big integers and fractions, or in a number type of your own.

## Making a table
Add the package to your program with `stet add DIR local/recurrences`, where DIR is this folder. Then read a formula, give its variable an axis, and step along it.

```stet
import local/recurrences { Axis, Formula, Fraction, Stepper }

fn main() {
  formula = Formula<Fraction>.read("x^3 - x")
  axis = Axis { name: "x", start: Fraction(0), step: Fraction(1, 2) }
  var stepper = Stepper(formula, [axis])
  Console.print("Each step takes {stepper.cost().additions} additions.")

  for _ in 0..4 {
    // There's no value at a point such as a division by zero.
    if stepper.value() is some(value) { Console.print("{stepper.coordinate(0)} gives {value}") }
    stepper.step()
  }

  stepper.jump_to([2000])
  if stepper.value() is some(value) { Console.print("{stepper.coordinate(0)} gives {value}") }
}
```

It prints this:

```text
Each step takes 3 additions.
0 gives 0
1/2 gives -3/8
1 gives 0
3/2 gives 15/8
1000 gives 999999000
```

For a plot, use `F64` in place of `Fraction`. For a surface, give a second axis. demo/main.stet shows both, and `stet run demo/main.stet` runs it.

## What's proved, and what's only tested
Four rules are proved in `big.Integer` and `Fraction`, about the code that you run, shortcuts included. They cover any grid, and any formula that calls no function of your own. A named part counts as its definition written out. proved.stet states them.

1. After any steps and jumps, `value()` is the formula's exact value at that point, and is none just where the formula has none. `evaluate` gives the same.
2. For a polynomial in the innermost variable, `cost()` has no more additions than its degree as it's written, and nothing else. The polynomial may have sums, differences, products and counts such as `^3`. On a nested grid, a coefficient may be any formula of the outer variables, as in `(1/y) * x^2`.
3. One jump leaves the same position and running values as any steps and jumps that lead there.
4. After a substitution, the value at any point is the old formula's, with the variable set to the replacement's value there. Where the replacement has none, so does the result, unless the old formula doesn't use the variable. The result has no variables but the replacement's and those that weren't replaced, and rules 1 and 3 cover it.

The arithmetic that these rest on is proved too, though std's claims about big integers are taken as given. The proofs are about calls that return, so they don't limit a call's time, or rule out a panic, or running out of memory or stack.

Everything else is only tested:
- **Floats** are compared with true values in fractions, and with direct evaluation, on random formulas and grids.
- **Your own functions and number types** are checked against a separate plain evaluator.
- **Making a formula** is tested, since the proofs start from its tree. That covers reading text, the builders such as `minus` and `over`, and printing.
- **The work that a step really does** is compared with its reported cost and direct parts, by a number type that counts its operations.
- **Costs outside rule 2** are tested, such as that of `x/2`, or of `(1/2) * x` on one axis. So is all that this page says of a named part's cost, and of a substitution's cost and text.
- **The shortcuts** are compared with a plain converter and stepper, to see that they change no plan and no float's last bit. That stepper shares the package's choice of which floats to trust.
- **Lowest terms** are tested for fractions. `==` relies on them, while the proofs are about values.
- **Times and depths** are checked by the programs in test/.

## Reference
### Steppers
`Stepper(formula, axes)` takes the axes from the outermost, like nested loops, and numbers them from 0. It fails if there's no axis, if two have one name, or if a variable has none.

| Call | What it does |
|-|-|
| `value()` | Returns the value here, or none. You can step on past a point that has none |
| `step()` | Moves along the innermost axis |
| `step_along(axis)` | Moves along any axis, and goes back to the start of those inside it |
| `jump_to(position)` | Goes straight to a count of steps for each axis, forward or back |
| `position`, `coordinate(axis)` | Say where it is, in steps and as a variable's value |
| `cost()`, `cost_along(axis)` | Count an ordinary step's additions, multiplications and direct evaluations. A new row also updates a polynomial's coefficients, so it can take more additions than the degree |
| `direct_parts()` | Lists the divisions, powers and calls that an ordinary step evaluates directly, each with its axis |
| `plan`, `running_values` | Give the chains and operations as data, and their state. A plan can be printed |
| `is_out_of_range()` | Says whether a float has overflowed or underflowed on the way to the value |

### Building a formula
Start from `Formula<N>.variable("x")`, `.constant(number)` or `.whole(3)`. `formula.evaluate([("x", number)])` evaluates one directly.

| Write | For | It becomes |
|-|-|-|
| `a.plus(b)`, `a.minus(b)`, `a.times(b)`, `a.negated()`, `a.to_the(3)` | polynomials | one chain of sums |
| `a.as_exponent_of(base)` | base^a | a chain of products, if `a` is a polynomial with constant coefficients, and the number type has the ratios that it needs |
| `a.over(b)` | a / b | a chain, if `b` is a constant or an exponential that divides exactly. In floats and fractions, a `b` that's the same along a row is inverted once for the row |
| `a.through("sin", sine)`, `Formula<N>.call_of(name, function, arguments)` | your own functions, which return none where they have no value | a direct part, whose arguments are still chains |

Two chains that can't merge, as in x * 2^x, are joined by one addition or multiplication.

A Formula is a variant, so you can match on one. Its case `with_names` holds definitions, `named` is a use of one, and `raised` is a power whose base is a formula.

### Reading and printing
`Formula<N>.read(text, vocabulary)` takes its constants and functions from a `Vocabulary`, which you can leave out. Any other name is a variable, unless the text defines it. Bad text fails with a `BadText`, which has a reason, and the place of the first fault in bytes from 0.

```stet
import local/recurrences { Formula, float_vocabulary }

fn hypot(sides: [F64]) -> F64? { sides[0].hypot(sides[1]) }

fn main() {
  var vocabulary = float_vocabulary()  // For an empty one, write Vocabulary<N>().
  vocabulary.add_constant("tilt", 0.25)
  vocabulary.add_function("hypot", 2, hypot)

  formula = Formula.read("r = hypot(x, y); r * exp(-r) + tilt * x", vocabulary) catch fault {
    Console.print("{fault.reason}, at byte {fault.at}")
    return
  }

  Console.print("{formula}")  // r = hypot(x, y); r * 2.718281828459045^(-1 * r) + 0.25 * x
}
```

`float_vocabulary()` has `pi`, `e`, `sqrt`, `ln`, `sin`, `cos`, `tan`, `abs` and `exp`. They give none outside their domains, and `exp(a)` means `e^a`. Adding a name again replaces its meaning.

- Text has numbers, names, calls such as `f(a, b)`, parentheses, `+ - * / ^` and leading minus signs, with any spaces and line breaks between them. `2x` is refused.
- `^` binds tightest, and from the right, and its exponent may begin with a minus. Then come a leading minus, `*` and `/`, and last `+` and `-`, from the left.
- Numbers look like `12`, `0.25`, `.5` or `1e+3`. Floats take the nearest value, and other types the exact one. One that doesn't fit is refused, such as `1e999` in floats or `0.5` in integers.
- A name has ASCII letters, digits and underscores, and doesn't begin with a digit.

A power is the first of these that fits:

| If | As in | It is |
|-|-|-|
| The exponent only adds, subtracts, multiplies and negates written whole numbers, or parts named for those | `x^3`, `x^-2` | A *count*, in every number type. `x^-2` is `1 / x^2` |
| The base has no variables | `(1 + 0.06/12)^n` | An exponential |
| Otherwise | `x^y`, `x^0.5`, `x^(4/2)` | The number type's own power, and a direct part |

Text may begin with definitions, each ended by a semicolon, as `r` is above. Such a *named part* is worked out once, however often it's used, and has no effect if it's never used. You can't define a name that's supplied, already defined or used as a variable. When you combine formulas, each keeps its own names.

In integers, fractions and floats, a printed formula reads back with the same values, given the functions that it calls, if text can hold its names and numbers. Supplied constants are printed as numbers. A name that would clash gets a suffix, as in `a_2`, and an exponent that would turn into a count is printed like `(3 / 1)`.

### Substitution
`formula.substitute(name, replacement)` returns a new formula, in which a number or any other formula stands for a variable.

```stet
import local/recurrences { Formula }

fn main() {
  curve = Formula<F64>.read("a*x^2").substitute("a", :constant(3.0))
  scaled = curve.substitute("x", Formula<F64>.read("10^u"))
  Console.print("{scaled}")  // part = 10^u; 3 * part^2
}
```

- A replacement that's more than a number or a name becomes a named part.
- The replacement's own variables aren't replaced, so putting `x + 1` in for `x` shifts a curve. Nor is a function or a named part with the variable's name.
- A formula that doesn't use the variable is returned as it is. Even `0*x` counts as a use.
- A polynomial in a polynomial is one chain, and a power whose base has no variables left is an exponential. An exponent never becomes a count, so `x^n` with 3 for `n` is still a direct part.

### Number types
`F64`, `big.Integer` and this package's `Fraction` work as they are, and a Fraction is always in lowest terms. Int doesn't work, since a chain holds differences that can overflow where the formula's values don't.

A type of your own needs three functions, and may add `divided_by` and `raised_to`, whose laws are in arithmetic.stet. One that owns memory can add `accumulate_sum` and `accumulate_product`, to reuse it.

```stet
import local/recurrences { Arithmetic, Axis, Formula, Stepper }

data Wrapping { bits: u64 }

Wrapping is Arithmetic {
  fn from_int(n: Int) -> Wrapping { Wrapping { bits: u64.wrap(n) } }
  fn plus(self, other: Wrapping) -> Wrapping { Wrapping { bits: @bits +% other.bits } }
  fn times(self, other: Wrapping) -> Wrapping { Wrapping { bits: @bits *% other.bits } }
}

fn main() {
  axis = Axis { name: "i", start: Wrapping { bits: 0 }, step: Wrapping { bits: 1 } }
  var stepper = Stepper(Formula<Wrapping>.variable("i").to_the(2), [axis])
  stepper.jump_to([(1 << 32) + 1])
  if stepper.value() is some(square) { Console.print("{square.bits}") }  // 8589934593
}
```

### Floats
Rounding makes a chain of floats drift, so a stepper in `F64` corrects it. After any steps and jumps, it keeps three promises:
1. A polynomial, or an exponential of one, is within one part in a million of its true value at the point that `coordinate` gives, or is just what `evaluate` gives there. That holds near a root too, and for each such part of a larger formula, such as a divisor or your function's argument.
2. For the ready-made `sin`, `cos` and `tan`, each such part that is the angle, or is added into it, is also within a millionth of a radian, or is just what `evaluate` gives.
3. `value()` is none only where `evaluate` gives none.

An *ordinary* step compares each chain with a bound on its error. Other steps, and some jumps, do extra work that `cost` and `direct_parts` leave out:

| The work | When it happens |
|-|-|
| Finding a new bound, which takes about as long as a few calls of `evaluate` | As the stepper is made, when a bound runs out, and when a value is too small for its bound |
| Restarting a chain from its formula, which takes up to about as long as making a stepper | When it may have drifted too far. That's about once in 4,000 steps for degree 10, and every 50 to 100 for e^(-x^6). It's once in every row for a chain that starts from another kind of part, as in sin(y) * x^2 or 2^y * x |
| Evaluating the whole formula directly, in `value()` | At or very near a part's root, just before a row's restart, where the chains give no value, and where a restart doesn't help or can't be paid for. It also happens when a running sum overflows, or a product or a quotient overflows or underflows, and only then is `is_out_of_range()` true |

Bounds and restarts are paid for from a budget of about half an evaluation for each point that's visited, with a head start of 1,000 points. So once a stepper is made, sweeping rows of 1,000 points or more takes at most about three times as long as its ordinary steps and a whole evaluation at every point would together. A point counts in full even where `evaluate` would stop early, at a part with no value.

### Speed
These were the best times for `value()` and `step()` on one core of a 2 GHz server. They doubled when it was busy. bench/load.stet times such work, and bench/main.stet compares stepping with evaluating.

| Formula | Time for a point |
|-|-|
| A cubic, a bicubic surface or e^(-x^2 - y^2), in floats | 4 ns |
| Degree 10, x / (x^2 + y^2 + 1) or the bell times sin x, in floats | 6 to 9 ns |
| Degree 10 in big integers | 40 ns |
| Degree 5 in fractions, at steps of 1/100 | 80 ns |

A row of floats is fastest when it's one chain, or one operation on two short chains or functions of them. To skip calling such a function in later rows, a stepper may keep 8 bytes for each of the first 65,536 columns.

## Limits
### Accuracy in floats
Nothing is promised beyond the three promises above.
- Where separate parts nearly cancel, as 2^x - x^2 does near a root, the result can be out by far more than a millionth of itself. A pole may be missed there, so `1/(exp(x) - 1)` can be huge at 0, and not none.
- A function or a power such as `x^y` can magnify a small error in its argument, as your own sine of a large angle does. Your own function may also land on the wrong side of an edge, so a floor can give 0 where `coordinate` is 1.
- A jump and the steps to the same place may give different digits, and leave steppers that aren't equal.
- Code that's written from a float plan gets no corrections, and nor does an inexact type of your own, such as a complex one. Either can drift, or lose a part altogether, with no warning.
- A constant's power may round differently once it's printed and read back. At the edge of the range, it may read back as 0 or with no value, as a built `10^(-310)` and `0.5^(-1100)` do.

### Where floats gain little
Stepping saves nothing for these, which are evaluated directly at most or all of their points:
- A chain whose links a float can't hold, such as x^80 from 0 in steps of 1e-6, or e^(-x^4) from 0 in steps of 1e-5.
- A chain that would take longer to restart than it saves, such as y * x^1000.
- A polynomial whose terms are far larger than its value, such as Chebyshev's of a high degree.
- A formula with a part whose variable cancels out, such as x + sin(x) - x, or with a part that's 0 all along the row.
- A ready-made sine, cosine or tangent of hundreds of millions or more, such as a Unix time.
- A power of a negative base, unless the exponent only adds and multiplies whole numbers.
- A stretch where a power overflows or underflows, such as e^(-x^2) beyond 27.

Very short rows gain little if each needs a bound or a restart. Each chain is bounded and restarted by itself, so a large named part that feeds many separate calls is visited for each of them. In bench/load.stet, the extra work adds up to about a third to a sweep or to making a stepper. It adds up to a tenth to a jump and 100 steps, except that those take half as long again for the surface, and three times as long for degree 10.

### Time and memory
- **There's no limit on degree.** Making a stepper, or a jump, takes some d^2 operations for degree d, which is a few seconds for x^1000 in big integers. Making one takes up to d^4 for that degree in each of two variables, and more for three. A short text can have a huge degree: the logistic map's 17th iterate is 18 definitions of degree up to 131,072, and its stepper in floats takes some 20 seconds to make.
- **A part that's used twice is converted twice, unless it's named.** A substitution copies it twice too. Built from its recurrence with `times` and `minus`, Chebyshev's polynomial of degree 34 takes some 10 seconds to convert, and each further degree takes 1.6 times as long. With named parts, degree 60 takes a few milliseconds.
- **An exact exponential needs room for its links,** which look as many steps ahead as its degree. `2^(x^14)` from 0 needs many gigabytes, even for its first two values.
- **A polynomial in fractions gets tens of times slower** once its links' common denominator reaches 2^64, or their numerators over it reach 2^126.
- **A sum of two long fractions is slow.** `g = (1+0.0525/365)^n; 200000*g - 36*(g-1)/(0.0525/365)` takes some 6 seconds for 3,650 days. A sum, product or quotient of a long fraction and a short one only takes time in proportion to the long one's length. So 40 years of plain daily interest, which ends at 75,000 digits, takes about a second.
- **A stranger's text needs a limit on time and memory,** such as `tasks.isolated` can set. Reading and substituting work out no power and call no function, so they're quick even for `(9^9^9)^x` or `x^1000000000`. Evaluating those, or making their steppers, may not be.

### Size and depth
Text is refused past these limits, even if it was printed.

| Limit | On |
|-|-|
| 10,000 | Parentheses, calls, exponents and leading minus signs inside each other |
| 100,000 | Operations between the formula and any of its leaves, as in a sum of that many terms. A call or a use of a name counts as 3 |
| 2^56 | A count, with either sign. Each number on the way to it has to fit in an Int |
| 100,000 | Digits in a number that's written out with no exponent, and 10 million in all of a text's numbers. Floats have neither limit |

The first two are sized for a native program's stack. There, reading never crashes, and a formula that was accepted has enough stack to make a stepper, step and jump. The stack can still run out in these cases:
- **Your own number type takes more than 128 bytes.**
- **The program isn't optimized,** as under `stet run`. Then the deepest formulas may not fit in a type of 128 bytes, or inside `tasks.isolated`.
- **A substitution's result is too deep.** It can be as deep as the two formulas together, and a few levels more, as when a sum of 100,000 terms is put into another.
- **The program is a web page,** where even reading can crash. Keep to 100 things inside each other and 300 levels of operations there. JavaScript builds, and Wasm builds in floats, managed at least four times that under Node, but haven't been tried in a browser.

### Panics
A bad axis number panics. So does a position of the wrong size, a bad index in a `named` that you build yourself, and a denominator of 0 in `Fraction(a, b)`.
