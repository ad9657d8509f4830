// The text of a formula or of a plan's operation, read by the usual rules, has the same value.

import random
import recurrences { Arithmetic, Fraction, Stepper }
import ./model { random_axes, random_formula, value_at }

// A user's number, which is shown in several of the ways that such types are.
data Spelled { value: Fraction }

Spelled is Shown {
  fn text(self) -> Text {
    if @value == Fraction(2) { return "3 - 1" }
    if @value == Fraction(3) { return "1+2" }
    if @value == Fraction(-2) { return "-1-1" }
    if @value == Fraction(-3) { return "-1 * 3" }
    "{@value}"
  }
}

Spelled is Arithmetic {
  fn from_int(n: Int) -> Spelled { Spelled { value: Fraction(n) } }
  fn plus(self, other: Spelled) -> Spelled { Spelled { value: @value.plus(other.value) } }
  fn times(self, other: Spelled) -> Spelled { Spelled { value: @value.times(other.value) } }

  fn divided_by(self, divisor: Spelled) -> Spelled? {
    Spelled { value: try @value.divided_by(divisor.value) }
  }

  fn raised_to(self, exponent: Spelled) -> Spelled? {
    Spelled { value: try @value.raised_to(exponent.value) }
  }
}

// Each method reads the longest thing of its kind, and returns none if that has no value.
type Reader { text: Text, at: Size = 0, names: Map<Text, Fraction> }

fn value_of(text: Str, names: Map<Text, Fraction>) -> Fraction? {
  var reader = Reader { text: text.replace(" ", ""), names }
  while reader.text[reader.at..].cut('=') is (before, some(_)) {
    name = Text(before)
    reader.at += name.size + 1
    part = try reader.sum_before(";")
    reader.names[name] = part
  }

  value = try reader.sum()
  expect reader.at == reader.text.size
  value
}

fn Reader.skip(edit self, symbol: Str) -> Bool {
  is_next = @text[@at..].starts_with(symbol)
  if is_next { @at += symbol.size }
  is_next
}

fn Reader.sum(edit self) -> Fraction? {
  var total = try @product()

  // A minus sign is read as part of the term after it.
  while @skip("+") or @text.get(@at) == '-' { total = total.plus(try @product()) }
  total
}

fn Reader.product(edit self) -> Fraction? {
  var total = try @power()
  loop {
    if @skip("*") {
      total = total.times(try @power())
    } else if @skip("/") {
      total = try total.divided_by(try @power())
    } else {
      return total
    }
  }
}

fn Reader.power(edit self) -> Fraction? {
  if @skip("-") { return (try @power()).times(Fraction(-1)) }
  base = try @atom()
  if @skip("^") { base.raised_to(try @power()) } else { base }
}

fn Reader.atom(edit self) -> Fraction? {
  if @skip("(") { return @sum_before(")") }

  // These are the functions that the model's formulas call.
  if @skip("f(") { return (try @sum_before(")")).raised_to(Fraction(2)) }
  if @skip("g(") {
    return (try @sum_before(",")).plus((try @sum_before(")")).times(Fraction(2)))
  }

  start = @at
  while @text.get(@at) is some(byte) and (byte.is_digit() or byte.is_letter() or byte == '_') {
    @at += 1
  }

  word = @text[start..@at]
  if @names.get(word) is some(value) { return value }

  var number = Fraction(0)
  for byte in word.bytes {
    digit = byte.to_digit(10) else panic("{word} isn't a name or a number")
    number = number.times(Fraction(10)).plus(Fraction(digit))
  }

  number
}

fn Reader.sum_before(edit self, end: Str) -> Fraction? {
  value = try @sum()
  expect @skip(end)
  value
}

test "a formula's text has the formula's value" (seed: u64) {
  var rng = random.new(seed)
  axes = random_axes<Spelled>(edit rng)
  formula = random_formula(edit rng, axes, 3)
  expected = value_at(formula, axes, axes.map(_ => Size(0))) else return
  names = Map.of(axes, axis => (axis.name, axis.start.value))
  expect ("{formula}", value_of("{formula}", names)) == ("{formula}", expected.value)
}

test "the text of each of a plan's operations has the value of its slot" (seed: u64) {
  var rng = random.new(seed)
  axes = random_axes<Spelled>(edit rng)
  stepper = Stepper(random_formula(edit rng, axes, 3), axes)
  if stepper.value() is none { return }

  var names = Map<Text, Fraction>()
  for slot, number in stepper.running_values { names["v{slot}"] = number.value }
  for line in "{stepper.plan}".lines() {
    [_, slot, "=", first, ..] = line.words().list() else continue
    if first.starts_with("\{") { continue }
    operation = line.cut('=').1 else panic("the line has an equals sign")
    expect (line, value_of(operation, names)) == (line, value_of(slot, names))
  }
}
