// The constants and functions that a caller supplies for a formula's text.

import math
import ./arithmetic { Arithmetic }
import ./formula { Function }

pub type Vocabulary<N: Arithmetic> { meanings: Map<Text, Meaning<N>> }

// An exponential is written as a call, and means this base to the power of its one argument.
pub type Meaning<N: Arithmetic> = constant(N) | function(Function<N>, Size) | exponential(N)

pub fn Vocabulary.new() -> Vocabulary<N> { Vocabulary { meanings: Map() } }

// These two replace any meaning that the name had.
pub fn Vocabulary.add_constant(edit self, name: Str, take value: N) {
  @meanings[name] = :constant(value)
}

// The function is given this many arguments, in order. It returns none where it has no value.
pub fn Vocabulary.add_function(edit self, name: Str, arguments: Size, take apply: fn([N]) -> N?) {
  @meanings[name] = :function(Function { name, apply }, arguments)
}

internal fn Vocabulary.meaning_of(self, name: Str) -> read Meaning<N>? { @meanings.get(name) }

// Returns how many arguments a call takes, or none for a constant.
pub fn Meaning.arguments(self) -> Size? {
  match self {
    :constant(_) => none
    :function(_, count) => count
    :exponential(_) => 1
  }
}

type Elementary = sqrt | ln | sin | cos | tan | abs

pub fn for_floats() -> Vocabulary<F64> {
  e = F64(1).exp()
  var vocabulary = Vocabulary<F64>()
  vocabulary.add_constant("pi", math.pi)
  vocabulary.add_constant("e", e)
  vocabulary.meanings["exp"] = :exponential(e)
  for function in Elementary.all {
    vocabulary.add_function(function.name, 1, apply<F64>(function, _))
  }

  vocabulary
}

// Whether it's the ready-made sine, cosine or tangent. A user's own function may have their names.
pub fn takes_an_angle<N: Arithmetic>(function: Function<N>) -> Bool {
  [Elementary.sin, Elementary.cos, Elementary.tan].any(own => function.apply == apply<N>(own, _))
}

// It's only for floats, but is generic so that any formula's functions can be compared with it.
fn apply<N: Arithmetic>(function: Elementary, arguments: [N]) -> N? {
  x = arguments[0].as_native_float()
  value = match function {
    :sqrt => x.sqrt()
    :ln => if x > 0.0 { x.ln() } else { return none }
    :sin => x.sin()
    :cos => x.cos()
    :tan => x.tan()
    :abs => x.abs()
  }

  if value.is_nan() { none } else { N.from_native_float(value) }
}
