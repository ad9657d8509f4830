// Expression trees, with the direct evaluation that says what they mean.

import ./arithmetic { Arithmetic, domain, exact, exact_or_none, is_proved_type }
import ./printer { printed }
import ./rational { Rational, integer }
import ./reader { BadText, read_formula }
import ./substitution { is_substitution, substituted }
import ./vocabulary { Vocabulary }

// Formulas share their parts, so copying one is cheap.
pub type Formula<N: Arithmetic> =
  | constant(N)
  | variable(Text)
  | sum(Frozen<Formula<N>>, Frozen<Formula<N>>)
  | difference(Frozen<Formula<N>>, Frozen<Formula<N>>)
  | product(Frozen<Formula<N>>, Frozen<Formula<N>>)
  | quotient(Frozen<Formula<N>>, Frozen<Formula<N>>)
  | power(Frozen<Formula<N>>, Size)
  | exponential(N, Frozen<Formula<N>>)
  | raised(Frozen<Formula<N>>, Frozen<Formula<N>>, Base)
  | call(Function<N>, Frozen<List<Formula<N>>>)
  // The part with this index among the definitions of the nearest `with_names` around it.
  | named(Size)
  // Its value is its body's. A definition that the body doesn't lead to has no effect.
  | with_names(Definitions<N>, Frozen<Formula<N>>)

// A named part, which may use those before it. It's worked out once, however often it's used.
pub data Definition<N: Arithmetic> { name: Text, formula: Formula<N> }
pub type Definitions<N: Arithmetic> = Frozen<List<Definition<N>>>

// Whether a power's base is written with no variables, which makes the power an exponential.
pub type Base = fixed | varying

// A function of the user's. It returns none where it has no value.
pub data Function<N: Arithmetic> { name: Text, apply: fn([N]) -> N? }

// The formula has a variable that wasn't given a value or an axis.
pub data UnknownVariable { name: Text }

UnknownVariable is Shown {
  fn text(self) -> Text { "the formula's variable {@name} has no value or axis" }
}

pub fn Formula.whole(n: Int) -> Formula<N> { :constant(N.from_int(n)) }

// Reads a formula from text, whose rules are in README.md. A name that's neither in the vocabulary
// nor defined in the text is a variable.
pub fn Formula.read(text: Str, vocabulary: Vocabulary<N> = Vocabulary<N>()) -> Formula<N>
    fails BadText {
  read_formula(text, vocabulary)
}

Formula<N: Arithmetic> is Shown {
  fn text(self) -> Text { printed(self) }
}

pub fn Formula.plus(take self, take other: Formula<N>) -> Formula<N> {
  :sum(Frozen.of(self), Frozen.of(other))
}

pub fn Formula.minus(take self, take other: Formula<N>) -> Formula<N> {
  :difference(Frozen.of(self), Frozen.of(other))
}

pub fn Formula.times(take self, take other: Formula<N>) -> Formula<N> {
  :product(Frozen.of(self), Frozen.of(other))
}

pub fn Formula.over(take self, take divisor: Formula<N>) -> Formula<N> {
  :quotient(Frozen.of(self), Frozen.of(divisor))
}

pub fn Formula.negated(take self) -> Formula<N> { Formula<N>.whole(-1).times(self) }

// Returns this formula to a fixed power. Any number to the power 0 is 1.
pub fn Formula.to_the(take self, exponent: Size) -> Formula<N> { :power(Frozen.of(self), exponent) }

// Returns a fixed base to the power of this formula.
pub fn Formula.as_exponent_of(take self, take base: N) -> Formula<N> {
  :exponential(base, Frozen.of(self))
}

// Returns a function of this formula, such as its sine. The name is only for display.
pub fn Formula.through(take self, name: Str, take function: fn(N) -> N?) -> Formula<N> {
  Formula<N>.call_of(name, apply_to_first(_, function), [self])
}

// Returns a function of any number of formulas, which is given their values in order.
pub fn Formula.call_of(
  name: Str,
  take apply: fn([N]) -> N?,
  take arguments: List<Formula<N>>,
) -> Formula<N> {
  :call(Function { name, apply }, Frozen.of(arguments))
}

// Returns this formula with the replacement in place of a variable. The replacement's own variables
// aren't replaced, and nor is a function or a named part with that name.
pub fn Formula.substitute(self, name: Str, replacement: Formula<N>) -> Formula<N> {
  claim is_substitution(self, [], name, replacement, result, [])

  substituted(self, name, replacement)
}

// Returns a formula that stands alone, from one that may use these named parts.
internal fn Formula.within(take self, definitions: Definitions<N>) -> Formula<N> {
  if definitions.value.is_empty() { self } else { :with_names(definitions, Frozen.of(self)) }
}

fn apply_to_first<N: Arithmetic>(arguments: [N], function: fn(N) -> N?) -> N? {
  function(arguments[0])
}

// Evaluates the formula directly, where each variable has the value that's paired with its name.
// Returns none if any part of it has no value there.
pub fn Formula.evaluate(self, point: [(Str, N)]) -> N? fails UnknownVariable {
  spec names = point.map(pair => pair.0.bytes)
  claim if is_proved_type<N>() and @is_arithmetic_in(names) {
    succeeds and exact_or_none(result) == @value_at(names, point.map(pair => exact(pair.1)))
  }

  var known = Map<Size, N>()
  @evaluate_in([], point, edit known, proof_only(0))
}

// `known` has the values of the named parts that have been worked out so far. The formula may use
// the first `usable` definitions.
// allow(may-not-terminate): each call is for an operand or an earlier definition.
fn Formula.evaluate_in(
  self,
  definitions: [Definition<N>],
  point: [(Str, N)],
  edit known: Map<Size, N>,
  usable: ProofOnly<Size>,
) -> N? fails UnknownVariable {
  spec names = point.map(pair => pair.0.bytes)
  spec at = point.map(pair => exact(pair.1))
  spec is_covered = is_proved_type<N>()
    and usable <= definitions.size
    and @is_arithmetic_after(definitions[..usable], names)
    and are_values_of(old known, definitions, names, at)
  claim if is_covered {
    succeeds
      and exact_or_none(result) == @value_after(definitions[..usable], names, at)
      and are_values_of(known, definitions, names, at)
  }

  match self {
    :constant(number) => number
    :variable(name) => {
      (_, value) = point.first_where(pair => pair.0 == name) else fail UnknownVariable { name }
      value
    }
    :sum(a, b) | :difference(a, b) | :product(a, b) | :quotient(a, b) | :raised(a, b, _) => {
      left = try a.evaluate_in(definitions, point, edit known, usable)
      right = try b.evaluate_in(definitions, point, edit known, usable)
      @operate_on(left, right)
    }
    :power(base, exponent) =>
      whole_power(try base.evaluate_in(definitions, point, edit known, usable), exponent)
    :exponential(base, exponent) =>
      base.raised_to(try exponent.evaluate_in(definitions, point, edit known, usable))
    :call(function, arguments) => {
      var values = List<N>()
      for argument in arguments.value {
        values.push(try argument.evaluate_in(definitions, point, edit known, usable))
      }

      function.apply(values)
    }
    :named(index) => {
      if known.get(index) is some(value) { return value }
      value = try definitions[index].formula.evaluate_in(
        definitions,
        point,
        edit known,
        proof_only(index),
      )
      known[index] = value
      value
    }
    :with_names(own, body) => {
      var own_values = Map<Size, N>()
      body.evaluate_in(own.value, point, edit own_values, proof_only(own.value.size))
    }
  }
}

// Does a formula's outermost operation, on the values of its two operands. Inside `evaluate_in`,
// this would take so much of the stack that 100,000 levels of fractions wouldn't fit.
fn Formula.operate_on(self, left: N, right: N) -> N? {
  match self {
    :sum(_, _) => left.plus(right)
    :difference(_, _) => left.plus(right.times(N.from_int(-1)))
    :product(_, _) => left.times(right)
    :quotient(_, _) => left.divided_by(right)
    else => left.raised_to(right)
  }
}

// allow(may-not-terminate): each call halves the exponent.
fn whole_power<N: Arithmetic>(base: N, exponent: Size) -> N {
  claim if is_proved_type<N>() { exact(result) == exact(base).power(exponent) }

  proof rational.power_by_squaring(exact(base), exponent)
  if exponent == 0 { return N.from_int(1) }
  if exponent == 1 { return base }
  even = whole_power(base.times(base), exponent / 2)
  if exponent % 2 == 0 { even } else { even.times(base) }
}

// What a formula means, for claims. A named part means just what its definition does, so each of
// these is about the formula written out in full. `earlier` has the definitions that it may use.

// Whether the formula calls none of the user's functions, and has no variables but these.
internal inline spec fn Formula.is_arithmetic_in(self, names: [[u8]]) -> Bool {
  @is_arithmetic_after([], names)
}

internal spec fn Formula.is_arithmetic_after(
  self,
  earlier: [Definition<N>],
  names: [[u8]],
) -> Bool {
  decreases @extent(earlier)

  match self {
    :constant(_) => true
    :variable(name) => names.has(name.bytes)
    :sum(a, b) | :difference(a, b) | :product(a, b) | :quotient(a, b) | :raised(a, b, _) =>
      a.is_arithmetic_after(earlier, names) and b.is_arithmetic_after(earlier, names)
    :power(a, _) | :exponential(_, a) => a.is_arithmetic_after(earlier, names)
    :call(_, _) => false
    :named(at) =>
      at < earlier.size and earlier[at].formula.is_arithmetic_after(earlier[..at], names)
    :with_names(own, body) => body.is_arithmetic_after(own.value, names)
  }
}

// Such a formula's exact value, where the variables with these names have these values.
internal inline spec fn Formula.value_at(self, names: [[u8]], values: [Rational]) -> Rational? {
  @value_after([], names, values)
}

internal spec fn Formula.value_after(
  self,
  earlier: [Definition<N>],
  names: [[u8]],
  values: [Rational],
) -> Rational? {
  decreases @extent(earlier)

  match self {
    :constant(number) => exact(number)
    :variable(name) => values.get(try names.find(name.bytes))
    :sum(a, b) | :difference(a, b) | :product(a, b) | :quotient(a, b) | :raised(a, b, _) => {
      left = try a.value_after(earlier, names, values)
      right = try b.value_after(earlier, names, values)
      match self {
        :sum(_, _) => left.plus(right)
        :difference(_, _) => left.plus(right.times(integer(-1)))
        :product(_, _) => left.times(right)
        :quotient(_, _) => domain<N>().quotient(left, right)
        else => domain<N>().raised(left, right)
      }
    }
    :power(base, exponent) => (try base.value_after(earlier, names, values)).power(exponent)
    :exponential(base, exponent) =>
      domain<N>().raised(exact(base), try exponent.value_after(earlier, names, values))
    :call(_, _) => none
    :named(at) => if at < earlier.size {
      earlier[at].formula.value_after(earlier[..at], names, values)
    } else {
      none
    }
    :with_names(own, body) => body.value_after(own.value, names, values)
  }
}

// Variables and their values. Unlike a list of code's, it always has room for one more.
internal spec data Point { names: List<List<u8>>, values: List<Rational> }

// Returns the point with this variable set, whether or not it was before.
internal spec fn Point.setting(self, name: Str, value: Rational) -> Point {
  Point { names: [name.bytes] + @names, values: [value] + @values }
}

// Whether such a formula uses this variable.
internal spec fn Formula.uses_after(self, earlier: [Definition<N>], variable: Str) -> Bool {
  decreases @extent(earlier)

  match self {
    :constant(_) | :call(_, _) => false
    :variable(name) => name == variable
    :sum(a, b) | :difference(a, b) | :product(a, b) | :quotient(a, b) | :raised(a, b, _) =>
      a.uses_after(earlier, variable) or b.uses_after(earlier, variable)
    :power(a, _) | :exponential(_, a) => a.uses_after(earlier, variable)
    :named(at) => at < earlier.size and earlier[at].formula.uses_after(earlier[..at], variable)
    :with_names(own, body) => body.uses_after(own.value, variable)
  }
}

spec fn are_values_of<N: Arithmetic>(
  known: Map<Size, N>,
  definitions: [Definition<N>],
  names: [[u8]],
  values: [Rational],
) -> Bool {
  every at, number in known {
    at < definitions.size
      and definitions[at].formula.value_after(definitions[..at], names, values) == exact(number)
  }
}

// Whether the formula is a polynomial in one more variable than these outer ones. If there are any,
// its coefficients may have quotients and exponentials of them.
internal inline spec fn Formula.is_polynomial_over(self, outer: [[u8]]) -> Bool {
  @is_polynomial_after([], outer)
}

internal spec fn Formula.is_polynomial_after(
  self,
  earlier: [Definition<N>],
  outer: [[u8]],
) -> Bool {
  decreases @extent(earlier)

  match self {
    :constant(_) | :variable(_) => true
    :sum(a, b) | :difference(a, b) | :product(a, b) =>
      a.is_polynomial_after(earlier, outer) and b.is_polynomial_after(earlier, outer)
    :power(base, _) => base.is_polynomial_after(earlier, outer)
    :quotient(_, _) | :exponential(_, _) | :raised(_, _, _) | :call(_, _) =>
      outer.size > 0 and @is_arithmetic_after(earlier, outer)
    :named(at) =>
      at < earlier.size and earlier[at].formula.is_polynomial_after(earlier[..at], outer)
    :with_names(own, body) => body.is_polynomial_after(own.value, outer)
  }
}

// A polynomial's degree in a variable as it's written, whether or not its highest terms cancel.
internal inline spec fn Formula.degree_in(self, variable: [u8]) -> Int {
  @degree_after([], variable)
}

internal spec fn Formula.degree_after(self, earlier: [Definition<N>], variable: [u8]) -> Int {
  decreases @extent(earlier)
  claim result >= 0

  match self {
    :variable(name) => if name.bytes == variable { 1 } else { 0 }
    :sum(a, b) | :difference(a, b) =>
      max(a.degree_after(earlier, variable), b.degree_after(earlier, variable))
    :product(a, b) => a.degree_after(earlier, variable) + b.degree_after(earlier, variable)
    :quotient(a, _) => a.degree_after(earlier, variable)
    :power(base, exponent) => base.degree_after(earlier, variable) * exponent
    :constant(_) | :exponential(_, _) | :raised(_, _, _) | :call(_, _) => 0
    :named(at) => if at < earlier.size {
      earlier[at].formula.degree_after(earlier[..at], variable)
    } else {
      0
    }
    :with_names(own, body) => body.degree_after(own.value, variable)
  }
}

// This falls with each step to an operand or a definition, so the functions above come to an end.
internal spec fn Formula.extent(self, earlier: [Definition<N>]) -> Int {
  @size() + earlier.sum(definition => definition.formula.size())
}

spec fn Formula.size(self) -> Int {
  claim result > 0

  match self {
    :constant(_) | :variable(_) | :call(_, _) | :named(_) => 1
    :sum(a, b) | :difference(a, b) | :product(a, b) | :quotient(a, b) | :raised(a, b, _) =>
      1 + a.size() + b.size()
    :power(a, _) | :exponential(_, a) => 1 + a.size()
    :with_names(own, body) =>
      1 + body.size() + own.value.sum(definition => definition.formula.size())
  }
}
