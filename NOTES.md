# Notes

## Open questions about the spec
- **Which step does the degree bound cover on a nested grid?** We read "the stepping variable" as the innermost axis. Its coefficients may be any formulas of the outer axes. Starting a new row also updates those coefficients, so it can take more additions than the degree in the row's variable.
- **What's the value where a formula has none,** as at a division by zero? We give none for that point, exactly where direct evaluation does, and carry on with the next.

## Rules that must always hold
1. With exact numbers, every step gives me what evaluating the formula at that point would, and no value where that has none.
2. My polynomial takes no more additions per step than its degree, and nothing else.
3. Jumping to a position leaves the stepper just as stepping there would.
4. The cost that I'm told is the work that a step does, and every part that's still evaluated directly is listed.
5. With floats, a running product that overflows or underflows doesn't spoil my later values.
