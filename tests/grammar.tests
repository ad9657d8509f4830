// Random text, whose value is worked out as it's written, with none of the package's formulas.

import random { Rng }
import recurrences { Arithmetic, Axis, Formula, Stepper, Vocabulary, float_vocabulary }
import ./model { Word }

// How tightly a text holds together, from the loosest.
type Binding = sum | product | signed | atom

// In Words, a count and the type's own power differ, since an even number has no powers.
data Written { text: Text, binding: Binding = :atom, value: Word?, count: Int? = none }

// The definitions so far, and each name that can be used.
data Author { rng: Rng, definitions: Text = "", names: List<Written> }

fn Written.within(self, needed: Binding) -> Text {
  if Int(@binding) < Int(needed) { "({@text})" } else { @text }
}

fn Author.any(edit self, depth: Int) -> Written {
  if depth == 0 {
    if @rng.below(2) == 0 { return @names[@rng.below(@names.size)] }
    n = @rng.below(8)
    text = ["{n}", "{n}.0", ".{n}e1", "{n}00E-2"][@rng.below(4)]
    return Written { text, value: Word.from_int(n), count: n }
  }

  a = @any(depth - 1)
  b = @any(@rng.below(depth))
  match @rng.below(9) {
    0..=3 => joined(a, ["+", " - ", "*\n", " / "][@rng.below(4)], b)
    4 => negated(a)
    5..=6 => power(b, a)
    7 => Written { text: "f({a.text})", value: a.value?.plus(Word.from_int(1)) }
    else => {
      name = "_a{@names.size}"
      @definitions.add("{name} = {a.text};")
      @names.push(Written { ..a, text: name, binding: :atom })
      @names[@names.size - 1]
    }
  }
}

fn negated(a: Written) -> Written {
  value = a.value?.times(Word.from_int(-1))
  Written { text: "-{a.within(:signed)}", binding: :signed, value, count: a.count.map(n => -n) }
}

fn joined(a: Written, sign: Str, b: Written) -> Written {
  is_sum = sign.trim() is "+" | "-"
  right = if sign.trim() == "-" { negated(b) } else { copy b }
  var value: Word? = none, count: Int? = none
  if a.value is some(p) and right.value is some(q) {
    value = if is_sum { p.plus(q) } else if sign.has('*') { p.times(q) } else { p.divided_by(q) }
  }

  if a.count is some(p) and right.count is some(q) and not sign.has('/') {
    count = if is_sum { p + q } else { p * q }
  }

  (binding, tighter): (Binding, Binding) = if is_sum {
    (:sum, :product)
  } else {
    (:product, :signed)
  }

  Written { text: a.within(binding) + sign + b.within(tighter), binding, value, count }
}

fn power(base: Written, exponent: Written) -> Written {
  // A high degree would take long to convert.
  if exponent.count is some(n) and n.abs() > 4 { return base }
  text = "{base.within(:atom)}^{exponent.within(:signed)}"
  Written { text, binding: :signed, value: power_value(base, exponent) }
}

fn power_value(base: Written, exponent: Written) -> Word? {
  number = try base.value
  count = exponent.count else return number.raised_to(try exponent.value)
  var total = Word.from_int(1)
  for _ in 0..count.abs() { total = total.times(number) }
  if count < 0 { Word.from_int(1).divided_by(total) } else { total }
}

fn next(one: [Word]) -> Word? { one[0].plus(Word.from_int(1)) }

test "random text has the value that it was written to have" (seed: u64, steps: u8) {
  (x, k) = (Word.from_int(3 * Int(steps) - 7), Word.from_int(3))
  names: List<Written> = [Written { text: "x", value: x }, Written { text: "k", value: k }]
  var author = Author { rng: random.new(seed), names }, vocabulary = Vocabulary<Word>()
  vocabulary.add_constant("k", k)
  vocabulary.add_function("f", 1, next)

  body = author.any(1 + author.rng.below(5))
  text = author.definitions + body.text
  formula = Formula.read(text, vocabulary)
  var stepper = Stepper(formula, [Axis { name: "x", start: Word.from_int(-7), step: k }])
  for _ in 0..steps { stepper.step() }
  expect (text, formula.evaluate([("x", x)]), stepper.value()) == (text, body.value, body.value)
}

const scraps: List<Text> = [
  "x", "a", "e", "sin(", "exp(", "2", ".", "1e999", "(", ")", "+", "-", "*", "/", "^", ",", ";",
  "a=", " ", "é",
]

fn expect_formula_or_fault(text: Str) {
  formula = Formula.read(text, float_vocabulary()) catch fault {
    expect fault.at <= text.size and not fault.reason.is_empty()

    // What comes before the first fault has none, except that it may stop too soon.
    _ = Formula.read(text[..fault.at], float_vocabulary()) catch earlier {
      expect (text, earlier.at) == (text, fault.at)
    }

    return
  }

  expect "{Formula.read("{formula}", float_vocabulary())}".size > 0
}

test "any text gives a formula or its first fault" (text: Text, picks: List<u8>) {
  expect_formula_or_fault(text)
  expect_formula_or_fault(picks.map(pick => scraps[pick % scraps.size]).join(""))
}
