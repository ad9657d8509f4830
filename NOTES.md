# Notes

## Open questions about the spec
- **Which step does the degree bound cover on a nested grid?** We read "the stepping variable" as the innermost axis. Its coefficients may be any formulas of the outer axes. Starting a new row also updates those coefficients, so it can take more additions than the degree in the row's variable.
- **What's the value where a formula has none,** as at a division by zero? We give none for that point, exactly where direct evaluation does, and carry on with the next.

## Rules that must always hold
1. With exact numbers, every step gives me what evaluating the formula at that point would, and no value where that has none.
2. My polynomial takes no more additions per step than its degree, and nothing else.
3. Jumping to a position leaves the stepper just as stepping there would.
4. With exact numbers, the cost that I'm told is the work that a step does, and every part that's still evaluated directly is listed.
5. With floats, a running sum that overflows, or a running product that overflows or underflows, doesn't spoil my later values.

## Other rules
- A formula has no value where any part of it has none, even one that's multiplied by 0 or raised to the power 0.
- Any number to the power 0 is 1, including 0.
- A fraction takes no roots, so `4^x` has no value at x = 1/2. Among the integers, a quotient has to be whole, and only 1 and -1 have negative powers.
- A float has no quotient for a zero divisor, and no power that isn't a real number. An overflow is infinity, as usual.
- With floats, two factors aren't merged into one chain if a link of their product would be out of range. They're multiplied at each step, and `cost` counts that. Likewise, a constant divisor whose inverse would be out of range is divided by at each step.
- Terms may not be seen to cancel unless they're polynomials in every variable. In `2^y * x^2 - 2^y * x^2 + x`, the degree counts as 2.
- A subtraction is a multiplication by -1 and an addition, so subtracting a part that isn't a chain costs both.
- A part that's written twice is evaluated twice.
- With floats, a user's function of the row's own variable may not be called again in later rows, since a stepper can remember its results for the first 65,536 columns. `cost` still counts the call.
- A user's function of constants is called once, as the stepper is made. A constant part with no value is listed as a direct part of axis 0.
- An axis has no end. Stepping past position 2^56 panics.
- A chain looks as many steps ahead as its degree, so an exact exponential needs room for those values from the start. A power that couldn't fit in memory panics.
- A formula is walked recursively. In a native program, one that's 100,000 levels deep works, and one of a million runs out of stack.
- `evaluate` only fails for a variable without a value if it gets that far, so a part with no value may hide one. Making a stepper always finds it.
