# Notes

## Open questions about the spec
- **Which step does the degree bound cover on a nested grid?** We read "the stepping variable" as the innermost axis. Its coefficients may be any formulas of the outer axes. Starting a new row also updates those coefficients, so it can take more additions than the degree in the row's variable.
- **Should a stepper of floats limit its drift, or warn of it?** It does neither, since the spec only promises exact arithmetic. Some plausible plots come out quite wrong, as README.md shows. Loading the chains afresh every so often would help, but some steps would then cost more than the degree.
- **What if a float can't hold a chain's last links?** They're dropped with no warning, so `x^80` from 0 in steps of 1e-6 stays 0, and `e^(-x^4)` in steps of 1e-5 stays 1. Leaving such factors unmerged would mend the first, but a polynomial could then take more additions than its degree. The second would need direct evaluation.
- **Should a float's variable be worked out afresh for a division or a call?** It's a running sum, so it can miss a pole or the edge of a domain by a rounding. From -1 in steps of 0.1, `1 / x` gives -7e15 where `coordinate` is 0, and `sqrt(1 - x^2)` has no value where it's 1. Working it out would take a multiplication more at each step.
- **Should a part that's used twice be converted once?** It isn't, since a formula is read as a tree. Building Chebyshev's polynomial of degree 34 from its recurrence makes a tree of tens of millions of parts, and its stepper takes some 10 seconds. Each further degree takes 1.6 times as long.
- **Should an exact exponential with huge links be evaluated directly?** It isn't. `2^(x^14)` from 0 needs links of many gigabytes, even for a table of its first two values. The alternative is a limit on a link's size, which the spec doesn't give.

## Rules that must always hold
1. With exact numbers, every step gives me what evaluating the formula at that point would, and no value where that has none.
2. My polynomial takes no more additions per step than its degree, and nothing else.
3. Jumping to a position leaves the stepper just as stepping there would.
4. With exact numbers, the cost that I'm told is the work that a step does, and every part that's still evaluated directly is listed.
5. With floats, a running sum that overflows, or a running product that overflows or underflows, doesn't spoil my later values.
6. With floats, I never get none where direct evaluation has a value.

## Other rules
- A formula has no value where any part of it has none, even one that's multiplied by 0 or raised to the power 0.
- Any number to the power 0 is 1, including 0.
- A fraction takes no roots, so `4^x` has no value at x = 1/2. Among the integers, a quotient has to be whole, and only 1 and -1 have negative powers.
- A float has no quotient for a zero divisor, and no power that isn't a real number. An overflow is infinity, as usual.
- With floats, two factors aren't merged into one chain of products if a link of their product would be out of range. They're multiplied at each step, and `cost` counts that. Likewise, a constant divisor whose inverse would be out of range is divided by at each step.
- With floats, a row whose exponential is multiplied by 0, such as `y * 2^x` at y = 0, counts as out of range, and is evaluated directly.
- Terms may not be seen to cancel unless they're polynomials in every variable. In `2^y * x^2 - 2^y * x^2 + x`, the degree counts as 2.
- A subtraction is a multiplication by -1 and an addition, so subtracting a part that isn't a chain costs both.
- A part that's written twice is evaluated twice.
- With floats, a user's function of the row's own variable may not be called again in later rows, since a stepper can remember its results for the first 65,536 columns. `cost` still counts the call.
- A user's function of constants is called once, as the stepper is made. A constant part with no value is listed as a direct part of axis 0.
- An axis has no end. Stepping past position 2^56 panics.
- A chain looks as many steps ahead as its degree, so an exact exponential needs room for those values from the start. A power that couldn't fit in memory panics.
- A formula is walked recursively. In a native program, one that's 100,000 levels deep works, and one of a million runs out of stack.
- `evaluate` only fails for a variable without a value if it gets that far, so a part with no value may hide one. Making a stepper always finds it.
