# Reviews

## 2027-01-09, at 8244615
I called the package from a built program, and compared its answers with exact ones from Python. That covered:
- Some 11 million points of random float polynomials and exponentials, with named parts and substitutions, on up to three axes, by steps and jumps.
- Random formulas of every kind in integers, fractions and floats, which were substituted in, combined, printed and read back.
- Floats written halfway between two neighbors, 300,000 scraps of bad text, text at the reader's limits, and a user's number type.
- Times, as one count, depth or length grows.

I found no value that breaks a rule. I found two bugs, and in both a call takes minutes.

### Bugs
**1. In floats, a high power of a product takes time in proportion to its count.**
- Input: read `(cos(x)*exp(-x^2-y^2))^100000` with `float_vocabulary()`. Put y outside x, both from -0.015 in steps of 0.00003, which frames the peak. Call `value()` and `step()` over 1,000 rows of 1,000 points.
- Right answer: well under a second. A million calls of `evaluate` take 0.14 s, and README.md says that a new bound takes about as long as a few of those. The same grid takes 0.15 s for `u = x; (cos(u)*exp(-x^2-y^2))^100000`, which is the same formula.
- What it did: it took 404 s. With a count of 10,000, from -0.05 in steps of 0.0001, it took 19 s. One axis shows it too: 1,000 steps of `(cos(x)*exp(-x/1e9))^100000000`, from 0 in steps of 0.00001, hadn't ended after 20 s, and take 0.3 ms with a named part.

**2. In fractions, reading 110 KB of text can take over ten minutes.**
- Input: `Formula<Fraction>.read` of 10,000 minus signs, then `0.`, and then the 100,000 digits of 3^209589. That's within all of the reader's limits.
- Right answer: that number, or a refusal, in about a second. With one minus sign it takes 0.2 s, and 10,000 of them before `x` take 2 ms. Rule 13 in NOTES.md says that reading never hangs. README.md calls it quick, and only asks for a time limit on evaluating a stranger's text or making its stepper.
- What it did: it took 636 s. With 100 signs it took 7 s, and 9,999 signs before 10,000 random digits took 8 s. Digits such as 0.777…7 are far quicker, and don't show it.

### For the owner to decide
README.md or NOTES.md names each of these gaps, so I don't count them as bugs. Each could still hurt a user.

1. **A short formula can have a huge degree.** Take the logistic map's 17th iterate in floats, `t0 = x; t1 = 3.7*t0*(1 - t0);` and so on up to `t17`, from 0 in steps of 0.001. Its stepper takes 24 s to make, and 1,000 steps take 119 s, where `evaluate` does them all in 0.7 ms. Each further iterate takes about four times as long, and putting `3.7*x*(1 - x)` in for `x` again and again does the same. README.md's d^2 allows this, but rule 12 in NOTES.md says that the time never follows the formula written out. Should there be a limit on the degree, or a narrower rule?
2. **A function of a large argument drifts with no warning.** `sin(t)`, from a Unix time of 1,700,000,000 in steps of 0.001, gives 0.590 after a million steps, where `evaluate` gives 0.530. After 11 million it gives -0.865 for -0.245. `sin(2*pi*440*t)`, from 0 in steps of 1/44100, gives 0.465 for 0.447 after 49 minutes of sound. These use the ready-made `sin`.
3. **A rounding can cross a function's edge, or hide a pole.** From 0 in steps of 0.1, a user's `floor(x)` gives 0 where `coordinate` is 1, and `1/(2^x - 2)` gives -2.3e15 there. From -1, `1/(exp(x) - 1)` gives 1.5e15 at 0. `evaluate` gives 1, none and none.
4. **A float plan can be wrong, and nothing in it says so.** For `exp(-x^4)` from 0 in steps of 1e-5, `plan` is just `value: 1`, with no cost and no direct parts. `value()` is right, since it evaluates every point directly, but code that's written from the plan would draw a flat line.
5. **An exact exponential can stall on a tiny table.** In integers, the stepper for `2^(x^12)` from 0 wasn't made in 100 s, though its first values are 1 and 2.
6. **Formulas that the reader accepts can run out of stack.** Putting a sum of 100,000 terms in for another's variable gives a formula whose stepper panics, as does `evaluate` in fractions. Under `stet run`, one such sum is enough to stop a stepper inside `tasks.isolated`, though that works in a built program.
7. **A float constant's power can read back as more than a rounding.** A built `10^(-310)` reads back as 0, and a built `0.5^(-1100)` goes from infinity to none.

## 2027-01-09, at 39a4c62
This second review looked where the first didn't, again from built programs that import the package. It covered:
- Integers and fractions at the edges of machine words, with jumps of up to 2^55. At 376,000 points, the values matched Python's. The running values were in lowest terms, and a jump left an equal stepper.
- 60,000 float formulas whose constants and axes run from 5e-324 to 1e308, some with infinite or NaN axes. I looked for panics, missing values, and wrong values where nothing cancels.
- The printed plans of 6,000 formulas in fractions, run by a separate interpreter, as a loop optimizer would use them. Their values and counts of operations matched the stepper's.
- A user's types for the residues modulo 2, 5 and 12, with a user's function, on three axes.
- Tables for loans and savings, long series and high degrees, timed against `evaluate`. Also deep formulas whose chains restart, the limits of `tasks.isolated`, and builds for JavaScript and Wasm.

I found no value that breaks a rule. I found three new bugs: two tables that take minutes, and a panic. Up to three other probes were running while the times were taken.

### Bugs
**1. In fractions, a table of daily compound interest takes minutes.**
- Input: read `1000*(1+0.0525/365)^n`, with n from 0 in steps of 1. Call `value()` and `step()` 14,600 times, which is 40 years.
- Right answer: about a second. `cost()` is one multiplication, by 146021/146000. Python's `Fraction` does the same multiplications in 0.6 s, also in lowest terms, and ends with the same fraction. In this package's integers, the tables of its numerator and its denominator take 17 ms each.
- What it did: it took 158 s. Ten years took 3 s, and 30 years took 69 s. One step at the end takes 33 ms, which is half as long as jumping there from the start.

**2. In floats, stepping a grid can take 16 to 240 times as long as evaluating every point.**
- Input: read the value of 360 monthly payments, `y*((1+x)^1 + (1+x)^2 + … + (1+x)^360)`. Put y outside x, with y from 100 in steps of 1, and x from 0 in steps of 0.00001. Call `value()` and `step()` over 1,000 rows of 1,000 points.
- Right answer: about 10 s at worst, which is what a million calls of `evaluate` take. README.md says of a chain whose links a float can't hold that it's evaluated directly, "so stepping saves nothing there". These rows aren't short.
- What it did: it took 158 s. Each row takes ten times as long as making the stepper. With x outside y, the same table takes 0.15 s.
- A shorter input: `y*x^1000`, with y from 1 in steps of 1 and x from 0 in steps of 0.001, takes 14 s for as many points, where `evaluate` takes 0.06 s.

**3. In floats, naming a part of a long sum makes `step()` panic.**
- Input: with `float_vocabulary()`, read `a=x;a+sin(x)+sin(y)` followed by `+x` 70,000 times. Put y outside x, with y from 1 in steps of 1, and x from 0 in steps of 0.1. Step twice, in a native built program.
- Right answer: about 14001.24, as the same text gives with `x` in place of `a=x;a`. It's well within the reader's limits, and NOTES.md says that a formula of 100,000 levels works in a native program.
- What it did: reading, `evaluate`, making the stepper and the first step all worked. The second step ended the program with "The recursion is too deep". So making a stranger's stepper inside `tasks.isolated`, as README.md advises, wouldn't find it. 65,000 terms work, and 99,000 work with no named part. `a=x;a*cos(x)*sin(y)` followed by `*1.0000001^x` 99,000 times panics too.

### For the owner to decide
README.md names or implies each of these gaps, so I don't count them as bugs.

1. **Outside a native program, reading can crash.** In a Wasm library under Node, `read` panics on 1,000 nested parentheses, and making the stepper for a sum of 3,000 terms does too. In JavaScript, it took 3,000 parentheses or 10,000 terms. README.md says that the limits are sized for a native stack, but rule 13 in NOTES.md says that reading never crashes, and a plotter may well be a web page. Should the limits be lower there, or the rule narrower?
2. **A user's own inexact type drifts with no warning.** In a record that only wraps an `F64`, `(x - 1)^10` from -10 in steps of 0.01 gives 1.005 at x = 2, where `evaluate` gives 1. README.md only promises accuracy for `F64`, but its part on a type of your own doesn't say that a complex or single-precision type gets none.
3. **A high power of a sum or a product can take minutes to convert.** In fractions, the stepper for `(1+x/1000)^1000`, from 0 in steps of 1, takes 97 s to make, where README.md's example of that degree in integers takes 0.4 s. In floats, `(x*y)^1000`, with both from 0 in steps of 0.0025, takes 106 s. README.md's d^2 and d^4 allow both. A limit on the degree, which the first review asked about, would cover these too.
