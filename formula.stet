// Expression trees, with the direct evaluation that says what they mean.

import ./arithmetic { Arithmetic, domain, exact, exact_or_none, is_exact }
import ./rational { Rational, integer }

// Formulas share their parts, so copying one is cheap.
pub type Formula<N: Arithmetic> =
  | constant(N)
  | variable(Text)
  | sum(Frozen<Formula<N>>, Frozen<Formula<N>>)
  | difference(Frozen<Formula<N>>, Frozen<Formula<N>>)
  | product(Frozen<Formula<N>>, Frozen<Formula<N>>)
  | quotient(Frozen<Formula<N>>, Frozen<Formula<N>>)
  | power(Frozen<Formula<N>>, Size)
  | exponential(N, Frozen<Formula<N>>)
  | raised(Frozen<Formula<N>>, Frozen<Formula<N>>, Base)
  | call(Function<N>, Frozen<List<Formula<N>>>)

// Whether a power's base is written with no variables, which makes the power an exponential.
pub type Base = fixed | varying

// A function of the user's. It returns none where it has no value.
pub data Function<N: Arithmetic> { name: Text, apply: fn([N]) -> N? }

// The formula has a variable that wasn't given a value or an axis.
pub data UnknownVariable { name: Text }

UnknownVariable is Shown {
  fn text(self) -> Text { "the formula's variable {@name} has no value or axis" }
}

pub fn Formula.whole(n: Int) -> Formula<N> { :constant(N.from_int(n)) }

pub fn Formula.plus(take self, take other: Formula<N>) -> Formula<N> {
  :sum(Frozen.of(self), Frozen.of(other))
}

pub fn Formula.minus(take self, take other: Formula<N>) -> Formula<N> {
  :difference(Frozen.of(self), Frozen.of(other))
}

pub fn Formula.times(take self, take other: Formula<N>) -> Formula<N> {
  :product(Frozen.of(self), Frozen.of(other))
}

pub fn Formula.over(take self, take divisor: Formula<N>) -> Formula<N> {
  :quotient(Frozen.of(self), Frozen.of(divisor))
}

pub fn Formula.negated(take self) -> Formula<N> { Formula<N>.whole(-1).times(self) }

// Returns this formula to a fixed power. Any number to the power 0 is 1.
pub fn Formula.to_the(take self, exponent: Size) -> Formula<N> { :power(Frozen.of(self), exponent) }

// Returns a fixed base to the power of this formula.
pub fn Formula.as_exponent_of(take self, take base: N) -> Formula<N> {
  :exponential(base, Frozen.of(self))
}

// Returns a function of this formula, such as its sine. The name is only for display.
pub fn Formula.through(take self, name: Str, take function: fn(N) -> N?) -> Formula<N> {
  Formula<N>.call_of(name, apply_to_first(_, function), [self])
}

// Returns a function of any number of formulas, which is given their values in order.
pub fn Formula.call_of(
  name: Str,
  take apply: fn([N]) -> N?,
  take arguments: List<Formula<N>>,
) -> Formula<N> {
  :call(Function { name, apply }, Frozen.of(arguments))
}

fn apply_to_first<N: Arithmetic>(arguments: [N], function: fn(N) -> N?) -> N? {
  function(arguments[0])
}

// Evaluates the formula directly, where each variable has the value that's paired with its name.
// Returns none if any part of it has no value there.
pub fn Formula.evaluate(self, point: [(Str, N)]) -> N? fails UnknownVariable {
  spec names = point.map(pair => pair.0.bytes)
  claim if is_exact<N>() and @is_arithmetic_in(names) {
    succeeds and exact_or_none(result) == @value_at(names, point.map(pair => exact(pair.1)))
  }

  match self {
    :constant(number) => number
    :variable(name) => {
      (_, value) = point.first_where(pair => pair.0 == name) else fail UnknownVariable { name }
      value
    }
    :sum(a, b) => (try a.evaluate(point)).plus(try b.evaluate(point))
    :difference(a, b) => (try a.evaluate(point)).plus((try b.evaluate(point)).times(N.from_int(-1)))
    :product(a, b) => (try a.evaluate(point)).times(try b.evaluate(point))
    :quotient(a, b) => (try a.evaluate(point)).divided_by(try b.evaluate(point))
    :power(base, exponent) => whole_power(try base.evaluate(point), exponent)
    :exponential(base, exponent) => base.raised_to(try exponent.evaluate(point))
    :raised(a, b, _) => (try a.evaluate(point)).raised_to(try b.evaluate(point))
    :call(function, arguments) => {
      var values = List<N>()
      for argument in arguments.value { values.push(try argument.evaluate(point)) }
      function.apply(values)
    }
  }
}

// allow(may-not-terminate): each call halves the exponent.
fn whole_power<N: Arithmetic>(base: N, exponent: Size) -> N {
  claim if is_exact<N>() { exact(result) == exact(base).power(exponent) }

  proof rational.power_by_squaring(exact(base), exponent)
  if exponent == 0 { return N.from_int(1) }
  if exponent == 1 { return base }
  even = whole_power(base.times(base), exponent / 2)
  if exponent % 2 == 0 { even } else { even.times(base) }
}

Formula<N: Arithmetic> is Shown {
  fn text(self) -> Text {
    var out = ""
    @write(:sum, edit out)
    out
  }
}

// How tightly a formula's text holds together, from the loosest.
type Binding = sum | product | power | atom

fn Formula.binding(self) -> Binding {
  match self {
    :constant(number) => binding_of_number("{number}")
    :sum(_, _) | :difference(_, _) => :sum
    :product(_, _) | :quotient(_, _) => :product
    :power(_, _) | :exponential(_, _) | :raised(_, _, _) => :power
    :variable(_) | :call(_, _) => :atom
  }
}

// A user's type may be shown in any way, such as 1+2i, so text of an unknown form binds loosest.
fn binding_of_number(text: Str) -> Binding {
  if text.bytes.all(byte => byte.is_digit() or byte == '.') { return :atom }
  if text.split('/').all(part => part.to_float() is not none) { :product } else { :sum }
}

// Adds the formula's text, in parentheses if it binds more loosely than its place needs.
// allow(may-not-terminate): each call is for an operand, so it's as deep as the formula.
fn Formula.write(self, needed: Binding, edit out: Text) {
  is_wrapped = Int(@binding()) < Int(needed)
  if is_wrapped { out.add("(") }
  match self {
    :constant(number) => out.add("{number}")
    :variable(name) => out.add(name)
    :sum(a, b) | :difference(a, b) => {
      a.write(:sum, edit out)
      out.add(if self is :sum(_, _) { " + " } else { " - " })
      b.write(:product, edit out)
    }
    :product(a, b) | :quotient(a, b) => {
      a.write(:product, edit out)
      out.add(if self is :product(_, _) { " * " } else { " / " })
      b.write(:power, edit out)
    }
    :power(base, exponent) => {
      base.write(:atom, edit out)
      out.add("^{exponent}")
    }
    :exponential(base, exponent) => {
      Formula<N>.constant(base).write(:atom, edit out)
      out.add("^")
      exponent.write(:atom, edit out)
    }
    :raised(base, exponent, _) => {
      base.write(:atom, edit out)
      out.add("^")
      exponent.write(:atom, edit out)
    }
    :call(function, arguments) => {
      out.add("{function.name}(")
      for index, argument in arguments.value {
        if index > 0 { out.add(", ") }
        argument.write(:sum, edit out)
      }

      out.add(")")
    }
  }

  if is_wrapped { out.add(")") }
}

// What a formula means, for claims.

// Whether the formula calls none of the user's functions, and has no variables but these.
internal spec fn Formula.is_arithmetic_in(self, names: [[u8]]) -> Bool {
  match self {
    :constant(_) => true
    :variable(name) => names.has(name.bytes)
    :sum(a, b) | :difference(a, b) | :product(a, b) | :quotient(a, b) | :raised(a, b, _) =>
      a.is_arithmetic_in(names) and b.is_arithmetic_in(names)
    :power(a, _) | :exponential(_, a) => a.is_arithmetic_in(names)
    :call(_, _) => false
  }
}

// Such a formula's exact value, where the variables with these names have these values.
internal spec fn Formula.value_at(self, names: [[u8]], values: [Rational]) -> Rational? {
  match self {
    :constant(number) => exact(number)
    :variable(name) => values.get(try names.find(name.bytes))
    :sum(a, b) => (try a.value_at(names, values)).plus(try b.value_at(names, values))
    :difference(a, b) =>
      (try a.value_at(names, values)).plus((try b.value_at(names, values)).times(integer(-1)))
    :product(a, b) => (try a.value_at(names, values)).times(try b.value_at(names, values))
    :quotient(a, b) =>
      domain<N>().quotient(try a.value_at(names, values), try b.value_at(names, values))
    :power(base, exponent) => (try base.value_at(names, values)).power(exponent)
    :exponential(base, exponent) =>
      domain<N>().raised(exact(base), try exponent.value_at(names, values))
    :raised(a, b, _) =>
      domain<N>().raised(try a.value_at(names, values), try b.value_at(names, values))
    :call(_, _) => none
  }
}

// Whether the formula is a polynomial in one more variable than these outer ones. If there are any,
// its coefficients may have quotients and exponentials of them.
internal spec fn Formula.is_polynomial_over(self, outer: [[u8]]) -> Bool {
  match self {
    :constant(_) | :variable(_) => true
    :sum(a, b) | :difference(a, b) | :product(a, b) =>
      a.is_polynomial_over(outer) and b.is_polynomial_over(outer)
    :power(base, _) => base.is_polynomial_over(outer)
    :quotient(_, _) | :exponential(_, _) | :raised(_, _, _) | :call(_, _) =>
      outer.size > 0 and @is_arithmetic_in(outer)
  }
}

// A polynomial's degree in a variable as it's written, whether or not its highest terms cancel.
internal spec fn Formula.degree_in(self, variable: [u8]) -> Int {
  claim result >= 0

  match self {
    :variable(name) => if name.bytes == variable { 1 } else { 0 }
    :sum(a, b) | :difference(a, b) => max(a.degree_in(variable), b.degree_in(variable))
    :product(a, b) => a.degree_in(variable) + b.degree_in(variable)
    :quotient(a, _) => a.degree_in(variable)
    :power(base, exponent) => base.degree_in(variable) * exponent
    :constant(_) | :exponential(_, _) | :raised(_, _, _) | :call(_, _) => 0
  }
}
