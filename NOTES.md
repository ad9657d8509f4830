# Notes

## Rules that must always hold
These hold whether I build my formula, read it from text or make it by a substitution, unless a substitution's result is too deep for the stack.

### With exact numbers
Those are big integers, fractions, and a type of my own that keeps the laws in arithmetic.stet.

1. Every step gives me what evaluating the formula at that point would, and no value where that has none. Naming a part changes neither.
2. Jumping to a position leaves the stepper just as stepping there would.
3. Every step is an ordinary one: the cost that I'm told is the work that it does, and every part that it still evaluates directly is listed.
4. After I put a replacement in for a variable, the value at any point is my old formula's, with the variable set to the replacement's value there. If the old one uses the variable, there's no value where the replacement has none.

### With floats
These are about a stepper in `F64`. They don't cover code that's written from its plan, or an inexact type of my own.

5. However I got to a point, and even after a running value has overflowed or underflowed, I get either just what direct evaluation gives, or an accurate value. I never get none where direct evaluation has a value. Accurate means all of these:
   - My polynomial or exponential is right to one part in a million. So is each such part of a larger formula, though my own function of it may land on the wrong side of an edge, and a pole may be missed where separate parts cancel.
   - Each such part that is the angle of a ready-made sine, cosine or tangent, or is added into it, is within a millionth of a radian. So a ready-made sine or cosine of my polynomial is within 0.000001 of its true value.
6. Once my stepper is made, sweeping rows of 1,000 points or more takes at most about three times as long as its ordinary steps and a whole evaluation at every point would together. A point counts as a whole evaluation even where `evaluate` stops early, at a part with no value.

### Costs and times
7. An ordinary step along the innermost axis takes no more additions than my polynomial's degree, and nothing else.
8. Naming a part never raises a step's cost, or stops my polynomial from becoming one chain. A call, division or power in it that's evaluated directly is counted, listed and done once in an ordinary step.
9. Reading, printing, substituting, evaluating, making a stepper and the extra work in floats never take time in proportion to my formula with its named parts written out. But making a stepper, and its steps, may take time that follows my formula's degree, which has no limit.
10. Multiplying a long fraction by a short one, or adding a short one, takes time in proportion to the long one's length.

### Text and substitution
11. Reading never hangs, and bad text gives me a reason and the place of its first fault. In a native program, reading never crashes, and a formula that it accepted doesn't run out of stack as its stepper is made, steps or jumps. That covers a number type of my own of up to 128 bytes.
12. In integers, fractions and floats, my formula's printed text reads back, given its functions, with the same value everywhere, if text can hold its names and numbers. In floats, a constant's power may round differently, and at the edge of the range may read back as 0, or with no value.
13. If my formula doesn't use the variable, a substitution changes none of its values or costs, whatever the replacement is.

## Other rules
### Values
- A formula has no value where any part of it has none, even one that's multiplied by 0 or raised to the power 0. A base with no value, as in `(1/0)^x`, is such a part, and isn't refused.
- Any number to the power 0 is 1, including 0.
- A fraction takes no roots, so `4^x` has no value at x = 1/2. Among the integers, a quotient has to be whole, and only 1 and -1 have negative powers.
- A float has no quotient for a zero divisor, and no power that isn't a real number. An overflow is infinity.
- `evaluate` only fails for a variable without a value if it gets that far, so a part with no value may hide one. Making a stepper always finds it.

### Plans and costs
- Terms may not be seen to cancel unless they're polynomials in every variable. In `2^y * x^2 - 2^y * x^2 + x`, the degree counts as 2.
- A subtraction is a multiplication by -1 and an addition, so subtracting a part that isn't a chain costs both.
- A part that's written twice is evaluated twice. So is a named part of a formula that's combined with itself.
- A named part that's a chain has running values for each operation that uses it, as it would if it were written out.
- A user's function of constants is called once, as the stepper is made. With floats, it's called again for bounds, restarts and direct evaluation. A constant part with no value is listed as a direct part of axis 0.

### Floats
- Two factors aren't merged into one chain of products if a link of their product would be out of range. They're multiplied at each step, and `cost` counts that. Likewise, a constant divisor whose inverse would be out of range is divided by at each step.
- A row whose exponential is multiplied by 0, such as `y * 2^x` at y = 0, counts as out of range.
- A part that's subtracted in an angle, or multiplied by a constant there, counts as added into it. My own function never counts as ready-made, even if I call it `sin`.
- Restarting a chain changes `running_values`, and never `plan`, `cost` or `direct_parts`.
- A value's last digits may depend on the rows and jumps before it, and on which parts are named, since those decide which restarts can be paid for. The same calls always give the same digits.
- Where a stepper remembers a function's results from an earlier row, `cost` still counts the call.

### Text and substitution
- A number in text may also look like `5.` or `1E3`, and tabs count as spaces. A float that's too small to hold is 0.
- A written number is whole if its exact value is, so `x^2.0` and `x^2.5e1` have counts. A supplied constant is never a count.
- A text's first fault is the one that starts earliest, so `sin(1e999, x)` is refused at 0. Too many arguments are refused at the function's name, even if the call is never closed.
- A definition that's never used is checked like any other. A variable that's only in such a definition doesn't count as used, in a formula or in its replacement.
- After a substitution, a base has no variables left if none is written in it. With `t - t` or `0*t` put in for `x`, `x^n` is still a direct part.

### Limits
- An axis has no end. Stepping past position 2^56 panics.
- An exact power that couldn't fit in memory panics.
- A formula that I build is walked recursively. In a native program, one that's 100,000 levels deep works, and one of a million runs out of stack.
