// Formulas as text. This isn't a .tests file, so that the programs in test/ can import it too.

import recurrences { Formula, float_vocabulary }

// Reads a formula in floats, with the ready-made constants and functions.
pub fn real(text: Str) -> Formula<F64> { Formula.read(text, float_vocabulary()) }

// Returns Chebyshev's polynomial of this degree, as its recurrence defines it.
pub fn chebyshev(degree: Size) -> Text {
  var text = "t0 = 1; t1 = x; "
  for k in 2..=degree { text.add("t{k} = 2*x*t{k - 1} - t{k - 2}; ") }
  text + "t{degree}"
}

// Returns definitions from a0, which is `first`, to the last one, which is the formula. In `next`,
// a ? stands for the name before.
pub fn chained(first: Str, next: Str, last: Size) -> Text {
  var text = "a0 = {first}; "
  for k in 1..=last { text.add("a{k} = {next.replace("?", "a{k - 1}")}; ") }
  text + "a{last}"
}
