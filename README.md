# recurrences
A Stet package that rewrites a formula in a stepping variable as a chain of recurrences, so that each next value costs a few additions or multiplications. The cubes are the chain `{0, +, 1, +, 6, +, 6}`: four running values, each added to its left neighbor at every step.

Add it with `stet add DIR local/recurrences`, where DIR is this folder.

```stet
import local/recurrences { Axis, Formula, Fraction, Stepper }

fn main() {
  x = Formula<Fraction>.variable("x")
  formula = x.to_the(3).minus(x)  // x^3 - x

  var stepper = Stepper(formula, [Axis { name: "x", start: Fraction(0), step: Fraction(1, 2) }])
  Console.print("{stepper.cost().additions} additions a step")  // 3

  for _ in 0..4 {
    if stepper.value() is some(value) { Console.print("{value}") }  // 0, -3/8, 0 and 15/8
    stepper.step()
  }

  stepper.jump_to([2000])
  if stepper.value() is some(value) { Console.print("{value}") }  // 999999000
}
```

demo/main.stet makes an integer table, a nested grid and a plot. Build it with `stet build demo/main.stet -o tmp/demo`. bench/main.stet times stepping against evaluating the tree, and bench/load.stet times a plotter's and a table maker's work.

## Formulas
Start from `Formula<N>.variable("x")`, `.constant(number)` or `.whole(3)`. A Formula is a variant, so you can also match on one.

| Write | For | It becomes |
|-|-|-|
| `a.plus(b)`, `a.minus(b)`, `a.times(b)`, `a.negated()`, `a.to_the(3)` | polynomials | one chain of sums |
| `a.as_exponent_of(base)` | base^a | a chain of products, if `a` is a polynomial in the grid's variables with constant coefficients, and the number type has the ratios that it needs |
| `a.over(b)` | a / b | a chain, if `b` is a constant or an exponential that divides exactly. In floats and fractions, a `b` that's the same along a row is inverted once for the row |
| `a.through("sin", sine)`, `Formula<N>.call_of(name, function, arguments)` | your own functions, which return none where they have no value | direct evaluation, of arguments that are still chains |

What doesn't become a chain is evaluated directly. Two chains that can't merge, as in x * 2^x, are joined by one addition or multiplication. `formula.evaluate([("x", number)])` evaluates a whole formula directly.

## Reading text
`Formula<N>.read(text)` reads a formula in any number type. A `Vocabulary` supplies constants and functions, and any other name is a variable, unless the text defines it.

```stet
import local/recurrences { Formula, float_vocabulary }

fn hypot(sides: [F64]) -> F64? { sides[0].hypot(sides[1]) }

fn main() {
  var vocabulary = float_vocabulary()  // For an empty one, write Vocabulary<N>().
  vocabulary.add_constant("tilt", 0.25)
  vocabulary.add_function("hypot", 2, hypot)

  formula = Formula.read("r = hypot(x, y); r * exp(-r) + tilt * x", vocabulary) catch fault {
    Console.print("{fault.reason}, at byte {fault.at}")
    return
  }

  Console.print("{formula}")  // r = hypot(x, y); r * 2.718281828459045^(-1 * r) + 0.25 * x
}
```

`float_vocabulary()` has `pi`, `e`, `sqrt`, `ln`, `sin`, `cos`, `tan`, `abs` and `exp`. They give none outside their domains, and `exp(a)` means `e^a`. Adding a name again replaces its meaning.

- Text has numbers, names, calls such as `f(a, b)`, parentheses, `+ - * / ^` and leading minus signs, with any spaces and line breaks between them. `2x` is refused.
- `^` binds tightest, and from the right, and its exponent may begin with a minus. Then come a leading minus, `*` and `/`, and last `+` and `-`, from the left.
- Numbers look like `12`, `0.25`, `.5` or `1e+3`. Floats take the nearest value, and other types the exact one. One that doesn't fit is refused, such as `1e999` in floats or `0.5` in integers.
- A name has ASCII letters, digits and underscores, and doesn't begin with a digit.

A power is the first of these that fits:

| If | As in | It is |
|-|-|-|
| The exponent only adds, subtracts, multiplies and negates written whole numbers, or parts named for those | `x^3`, `x^-2` | A count, in every number type. `x^-2` is `1 / x^2` |
| The base has no variables | `(1 + 0.06/12)^n` | An exponential |
| Otherwise | `x^y`, `x^0.5`, `x^(4/2)` | The number type's own power, and a direct part |

**Named parts.** Definitions may come first, each ended by a semicolon. A name stands for its part in all that follows, and can't be defined if it's supplied, already defined or used as a variable. A definition that's never used has no effect. A named part is worked out once, however often it's used, so Chebyshev's polynomial of degree 60 converts in a few milliseconds from `t0 = 1; t1 = x; t2 = 2*x*t1 - t0;` and so on. A call, division or power in one is counted, listed and done once in a step.

Formulas that were read combine like any others, and each keeps its own names. If you match on one, `with_names` holds its definitions, `named` is a use of one, and `raised` is a power whose base is a formula.

**Printing.** In integers, fractions and floats, a formula's text reads back with the same values, given the functions that it calls, if text can hold its names and numbers. In floats, a constant's power may round differently, and one at the edge of the range may read back as 0 or with no value, as a built `10^(-310)` and `0.5^(-1100)` do. Supplied constants are printed as numbers, a name that would clash gets a suffix, as in `a_2`, and an exponent that would turn into a count is printed like `(3 / 1)`.

**Refusals.** Bad text fails with a `BadText`, which has a `reason` to show its author and the place of the first fault, `at`, in bytes from 0. Text is also refused past these limits, even if it was printed. The first two are sized for a native program's stack.

| Limit | On |
|-|-|
| 10,000 | Parentheses, calls, exponents and leading minus signs inside each other |
| 100,000 | Operations between the formula and any of its leaves, as in a sum of that many terms. A call or a use of a name counts as 3 |
| 2^56 | A count, with either sign. Each number on the way to it has to fit in an Int |
| 100,000 | Digits in a number that's written out with no exponent, and 10 million in all of a text's numbers. Floats have neither limit |

Reading is only promised not to crash in a native program. There, a formula that was accepted also has enough stack to make a stepper, step and jump, unless it's in a type of your own that takes more than 128 bytes. A web page has far less stack, so there keep to 100 things inside each other and 300 levels of operations. JavaScript builds, and Wasm builds in floats, managed at least four times that under Node, but haven't been tried in a browser.

Reading works out no power and calls no function, so it's quick even for `(9^9^9)^x` or `x^1000000000`. Evaluating those, or making their steppers, may not be. If the text is a stranger's, do that under a limit on time and memory, as `tasks.isolated` can.

## Substitution
`formula.substitute(name, replacement)` returns a new formula, in which a number or any other formula stands for a variable. The two that it's given stay as they were.

```stet
import local/recurrences { Axis, Formula, Stepper }

fn main() {
  general = Formula<F64>.read("a*x^2 + b")
  curve = general.substitute("a", :constant(3.0)).substitute("b", :constant(0.5))
  Console.print("{curve}")  // 3 * x^2 + 0.5

  // On a logarithmic scale, the only axis is u.
  scaled = curve.substitute("x", Formula<F64>.read("10^u"))
  var stepper = Stepper(scaled, [Axis { name: "u", start: 0.0, step: 1.0 }])
  stepper.step()
  if stepper.value() is some(value) { Console.print("{value}") }  // 300.5
}
```

- The replacement's own variables aren't replaced, so putting `x + 1` in for `x` shifts a curve. Nor is a function or a named part with the variable's name.
- If the formula doesn't use the variable, it's returned as it is. Otherwise the result has no value where the replacement has none, even in `0*x`.
- A polynomial in a polynomial is one chain. A power whose base has no variables left is an exponential, as `(1 + r)^n` is once `r` is a number. An exponent never becomes a count, so `x^n` with 3 for `n` is still a direct part.
- A replacement that's more than a number or a name becomes a named part, so it's worked out once. The example's `scaled` prints as `part = 10^u; 3 * part^2 + 0.5`.

A call works out no power and calls no function. It copies the two formulas, visiting each named part once, and any other part each time that it's used. The result can be as deep as the two together, and a few levels more. That can be too deep for the stack even in a native program, as when a sum of 100,000 terms is put into another.

## Steppers
`Stepper(formula, axes)` takes the axes from the outermost, like nested loops, and numbers them from 0. It fails if there's no axis, if two have one name, or if a variable has none.

| Call | What it does |
|-|-|
| `value()` | Returns the formula's value here, or none where it has none, as at a division by zero. Stepping carries on past such a point |
| `step()` | Moves along the innermost axis |
| `step_along(axis)` | Moves along any axis, and goes back to the start of those inside it |
| `jump_to(position)` | Goes straight to a count of steps for each axis, forward or back |
| `position`, `coordinate(axis)` | Say where it is, in steps and as a variable's value |
| `cost()`, `cost_along(axis)` | Count an ordinary step's additions, multiplications and direct evaluations |
| `direct_parts()` | Lists the divisions, powers and calls that an ordinary step still evaluates directly, each with its axis |
| `plan`, `running_values` | Give the chains and operations as data, and their state. A plan can be printed |

The bound on additions is for the innermost axis. Starting a new row also updates a polynomial's coefficients, so it can take more.

Making a stepper, or a jump, takes some d^2 operations for degree d. For x^1000 in big integers, that's a few seconds. Making one takes up to d^4 for that degree in each of two variables, and more for three. Three things can cost far more:
- **There's no limit on degree,** and a short text can have a huge one. The logistic map's 17th iterate is 18 short definitions, but its degree is 131,072, and its stepper in floats takes some 20 seconds to make.
- **A part that's used twice is converted twice,** unless it's a named part. Chebyshev's polynomial of degree 34, built from its recurrence with `times` and `minus`, has tens of millions of parts, and its stepper takes some 10 seconds. Each further degree takes 1.6 times as long.
- **An exact exponential needs room for its links,** which look as many steps ahead as its degree. `2^(x^14)` from 0 needs many gigabytes, even for a table of its first two values.

With `value()` and `step()` at every point, these were the best times for a point on one core of a 2 GHz server. They doubled when it was busy.

| Formula | Time |
|-|-|
| A cubic, a bicubic surface or e^(-x^2 - y^2), in floats | 4 ns |
| Degree 10, x / (x^2 + y^2 + 1) or the bell times sin x, in floats | 6 to 9 ns |
| Degree 10 in big integers | 40 ns |
| Degree 5 in fractions, at steps of 1/100 | 80 ns |

A row of floats is fastest when it's one chain, or one operation on two short chains or functions of them. To skip such a function in later rows, a stepper may keep 8 bytes for each column, up to 512 KB. A polynomial in fractions is fastest while its links have a common denominator below 2^64, and numerators over it below 2^126. Past that it's tens of times slower. None of this changes an answer.

## Numbers
`F64`, `big.Integer` and this package's `Fraction` work as they are. Int doesn't, since a chain holds differences that can overflow where the formula's values don't. A Fraction is always in lowest terms, and a sum, product or quotient of a long one and a short one takes time in proportion to the long one's length. So 40 years of daily interest, which ends at 75,000 digits, takes about a second.

A type of your own needs three functions, and may add `divided_by` and `raised_to`, whose laws are in arithmetic.stet. One that owns memory can add `accumulate_sum` and `accumulate_product`, to reuse it.

```stet
import local/recurrences { Arithmetic, Axis, Formula, Stepper }

data Wrapping { bits: u64 }

Wrapping is Arithmetic {
  fn from_int(n: Int) -> Wrapping { Wrapping { bits: u64.wrap(n) } }
  fn plus(self, other: Wrapping) -> Wrapping { Wrapping { bits: @bits +% other.bits } }
  fn times(self, other: Wrapping) -> Wrapping { Wrapping { bits: @bits *% other.bits } }
}

fn main() {
  axis = Axis { name: "i", start: Wrapping { bits: 0 }, step: Wrapping { bits: 1 } }
  var stepper = Stepper(Formula<Wrapping>.variable("i").to_the(2), [axis])
  stepper.jump_to([(1 << 32) + 1])
  if stepper.value() is some(square) { Console.print("{square.bits}") }  // 8589934593
}
```

## Floats
In `F64`, after any steps and jumps on any grid:
1. A polynomial, or an exponential of one, is within one part in a million of its true value at the point that `coordinate` gives, or is just what `evaluate` gives there. That holds near a root too, and for each such part that a larger formula uses, such as a divisor or your function's argument.
2. `value()` is none only where `evaluate` gives none.
3. For the ready-made `sin`, `cos` and `tan`, each polynomial or exponential that is the angle, or is added into it, is also within a millionth of a radian of its true value, or is just what `evaluate` gives.

Nothing more is promised. Where two separate parts nearly cancel, as in 2^x - x^2 near a root, their difference can be out by far more than a millionth of itself. So can a function, or a power such as `x^y`, that magnifies a small error in its argument, as your own sine of a large angle does. Your own function may land on the wrong side of its edge, so a floor can give 0 where `coordinate` is 1. A pole may be missed where separate parts cancel, so `1/(exp(x) - 1)` can be huge at 0, and not none. A jump and the steps to the same place each keep the three rules, but may give different digits, and leave steppers that aren't equal.

The rules are kept by the stepper, and only in `F64`. Code that's written from a float plan gets none of its accuracy, and nor does an inexact number type of your own, such as a complex one. Either can drift, or lose a part altogether, with no warning.

`cost`, `direct_parts` and the bound on additions describe an ordinary step, which in floats also compares each chain with a bound on its error. Other steps, and some jumps, do extra work:

| The work | When it happens |
|-|-|
| Finding a new bound, which takes about as long as a few calls of `evaluate` | As the stepper is made, when a bound runs out, and when a value is too small for its bound. Many rows and jumps need none |
| Restarting a chain from its formula, which takes up to about as long as making a stepper | When it may have drifted too far. That's about once in a row of 4,000 points for degree 10, and every 50 to 100 steps for e^(-x^6). It's also once in every row for a chain that starts from another kind of part, as in sin(y) * x^2 or 2^y * x |
| Evaluating the whole formula directly, in `value()` | At or very near a part's root, at the point before a row's restart, and wherever the chains give no value. It's also wherever a restart doesn't help, as described below |

Bounds and restarts have a budget, of about half an evaluation for each point that's visited, with a head start of 1,000 points. Where that has run out, the formula is evaluated directly. So once a stepper is made, sweeping rows of 1,000 points or more takes at most about three times as long as its ordinary steps and evaluating every point would together. That counts a whole evaluation even where `evaluate` stops early, at a part with no value.

These are evaluated directly at most or all of their points, so stepping saves nothing there:
- A chain whose links a float can't hold, such as x^80 from 0 in steps of 1e-6, or e^(-x^4) from 0 in steps of 1e-5.
- A chain that would take longer to restart than it saves, such as y * x^1000.
- A polynomial whose terms are far larger than its value, such as Chebyshev's of a high degree.
- A formula with a part whose variable cancels out, such as x + sin(x) - x, or with a part that's 0 all along the row.
- A ready-made sine, cosine or tangent of an angle of hundreds of millions or more, such as a Unix time.
- A power of a negative base, unless the exponent only adds and multiplies whole numbers.
- A stretch where a power overflows or underflows, such as e^(-x^2) beyond 27.

Each chain is bounded and restarted by itself, which visits each named part that it leads to once. So a large part that feeds many separate calls is visited for each of them.

Very short rows gain little either, if each needs a bound or a restart. In bench/load.stet, the extra work adds up to about a third to a sweep, or to making a stepper. A jump and 100 steps take up to a tenth longer in most of its plots, half as long again for the surface, and three times as long for degree 10.

If a running sum overflows, in a step or a jump, or a product or a quotient on the way to the value overflows or underflows, `value()` also evaluates the whole formula directly. `is_out_of_range()` is true then, and not for the other extra work.

## What's proved
These four rules are proved in `big.Integer` and `Fraction`, about the code that you run, shortcuts included. They cover any grid, nested or not, and formulas that call no function of your own. A named part counts as its definition written out, so naming one changes no value, and no bound on the additions. proved.stet states them.

1. After any steps and jumps, `value()` is the formula's exact value at the point that they lead to, and is none just where the formula has none. `evaluate` gives the same there.
2. For a polynomial in the innermost variable, `cost()` has no more additions than its degree as it's written, and nothing else. This is proved for sums, differences, products and counts such as `^3`. On a nested grid, a coefficient may also be any formula of the outer variables, as in `(1/y) * x^2`. No other division or power is covered, so the cost of `x/2` is only tested, and on one axis so is that of `(1/2) * x`.
3. One jump leaves the same position and running values as any steps and jumps that lead there.
4. After a substitution, the value at any point is the old formula's, with the variable set to the replacement's value there. Where the replacement has none, the result has none too, unless the old formula doesn't use the variable. The result's only variables are the replacement's and those that weren't replaced, and rules 1 and 3 cover it.

They rest on these, which are proved too:
- Sums, products, quotients and powers have their exact values in both types, and so do the sums and products of big integers that are done in place.
- A jump's binomials are right, and so is turning a count into an exact number.
- The shortcuts in machine words give the exact running values, or leave the job to the general code.

Where the proofs stop:
- They're about calls that return. They don't limit how long one takes, or rule out a panic, or running out of memory or stack.
- For fractions they're about values. That every fraction is in lowest terms, so that `==` finds equal ones to be equal, is only tested.
- They start from a formula's tree. That `read`, `minus`, `over` and the other builders make the right one is only tested.
- Rule 2 is about the cost that's reported. That a step does just that work is only tested.
- They take std's claims about big integers as given.

## What's only tested
- Rules 1 to 3 above, for a formula that calls your own functions, and in a number type of your own. Random formulas are compared with a separate plain evaluator.
- That the reported cost is the work that a step really does, by a number type that counts its operations, and that every direct part is listed.
- Everything about floats. Random polynomials and exponentials, alone and in larger formulas, are compared with their true values in fractions, and so are random angles, and the bounds on the errors. Random formulas with poles and edges are checked for missing values. Random curves and polynomials of positive terms, which overflow, underflow and come back, are compared with direct evaluation to nine digits, wherever all of its parts are in range.
- Times and depths. test/built.sh times random rows of floats, operations on long fractions and some long tables. test/deep.stet steps formulas of many shapes at the reader's depth.
- That the shortcuts change no plan, and no float's last bit. They're compared with a plain converter and stepper that are kept with the tests. That stepper shares the package's choice of which floats to trust.
- The text of formulas and plans, which is read back and evaluated.
- Reading. Random text is compared with the value that it was written to have, and random scraps of text have to give a formula or a fault. test/large.stet runs text at the limits.
- Substitution with your own functions or number type, or in floats. So is all that's said of its result's text and cost, such as which powers become exponentials, and that a polynomial in a polynomial is one chain. Random substitutions are compared with the plain evaluator, and with reading the same text with a supplied constant.
- That a named part is worked out only once, and never raises a step's cost. Random formulas are compared with the same ones written out in full.

An axis number, the size of a position, the index in a `named` that you build yourself and the denominator in `Fraction(a, b)` are checked at run time, and a bad one panics.
