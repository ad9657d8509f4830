# Reviews

## 2027-01-09, at 8244615
I called the package from a built program, and compared its answers with exact ones from Python. That covered:
- Some 11 million points of random float polynomials and exponentials, with named parts and substitutions, on up to three axes, by steps and jumps.
- Random formulas of every kind in integers, fractions and floats, which were substituted in, combined, printed and read back.
- Floats written halfway between two neighbors, 300,000 scraps of bad text, text at the reader's limits, and a user's number type.
- Times, as one count, depth or length grows.

I found no value that breaks a rule. I found two bugs, and in both a call takes minutes.

### Bugs
**1. In floats, a high power of a product takes time in proportion to its count.**
- Input: read `(cos(x)*exp(-x^2-y^2))^100000` with `float_vocabulary()`. Put y outside x, both from -0.015 in steps of 0.00003, which frames the peak. Call `value()` and `step()` over 1,000 rows of 1,000 points.
- Right answer: well under a second. A million calls of `evaluate` take 0.14 s, and README.md says that a new bound takes about as long as a few of those. The same grid takes 0.15 s for `u = x; (cos(u)*exp(-x^2-y^2))^100000`, which is the same formula.
- What it did: it took 404 s. With a count of 10,000, from -0.05 in steps of 0.0001, it took 19 s. One axis shows it too: 1,000 steps of `(cos(x)*exp(-x/1e9))^100000000`, from 0 in steps of 0.00001, hadn't ended after 20 s, and take 0.3 ms with a named part.

**2. In fractions, reading 110 KB of text can take over ten minutes.**
- Input: `Formula<Fraction>.read` of 10,000 minus signs, then `0.`, and then the 100,000 digits of 3^209589. That's within all of the reader's limits.
- Right answer: that number, or a refusal, in about a second. With one minus sign it takes 0.2 s, and 10,000 of them before `x` take 2 ms. Rule 13 in NOTES.md says that reading never hangs. README.md calls it quick, and only asks for a time limit on evaluating a stranger's text or making its stepper.
- What it did: it took 636 s. With 100 signs it took 7 s, and 9,999 signs before 10,000 random digits took 8 s. Digits such as 0.777…7 are far quicker, and don't show it.

### For the owner to decide
README.md or NOTES.md names each of these gaps, so I don't count them as bugs. Each could still hurt a user.

1. **A short formula can have a huge degree.** Take the logistic map's 17th iterate in floats, `t0 = x; t1 = 3.7*t0*(1 - t0);` and so on up to `t17`, from 0 in steps of 0.001. Its stepper takes 24 s to make, and 1,000 steps take 119 s, where `evaluate` does them all in 0.7 ms. Each further iterate takes about four times as long, and putting `3.7*x*(1 - x)` in for `x` again and again does the same. README.md's d^2 allows this, but rule 12 in NOTES.md says that the time never follows the formula written out. Should there be a limit on the degree, or a narrower rule?
2. **A function of a large argument drifts with no warning.** `sin(t)`, from a Unix time of 1,700,000,000 in steps of 0.001, gives 0.590 after a million steps, where `evaluate` gives 0.530. After 11 million it gives -0.865 for -0.245. `sin(2*pi*440*t)`, from 0 in steps of 1/44100, gives 0.465 for 0.447 after 49 minutes of sound. These use the ready-made `sin`.
3. **A rounding can cross a function's edge, or hide a pole.** From 0 in steps of 0.1, a user's `floor(x)` gives 0 where `coordinate` is 1, and `1/(2^x - 2)` gives -2.3e15 there. From -1, `1/(exp(x) - 1)` gives 1.5e15 at 0. `evaluate` gives 1, none and none.
4. **A float plan can be wrong, and nothing in it says so.** For `exp(-x^4)` from 0 in steps of 1e-5, `plan` is just `value: 1`, with no cost and no direct parts. `value()` is right, since it evaluates every point directly, but code that's written from the plan would draw a flat line.
5. **An exact exponential can stall on a tiny table.** In integers, the stepper for `2^(x^12)` from 0 wasn't made in 100 s, though its first values are 1 and 2.
6. **Formulas that the reader accepts can run out of stack.** Putting a sum of 100,000 terms in for another's variable gives a formula whose stepper panics, as does `evaluate` in fractions. Under `stet run`, one such sum is enough to stop a stepper inside `tasks.isolated`, though that works in a built program.
7. **A float constant's power can read back as more than a rounding.** A built `10^(-310)` reads back as 0, and a built `0.5^(-1100)` goes from infinity to none.
