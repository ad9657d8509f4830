// Puts a formula in for a variable.

import ./arithmetic { Arithmetic }
import ./flat { Flat }
import ./formula { Definition, Formula }

// The variable's own name might be one that text can't hold, or that a vocabulary supplies.
const replacement_name = "part"

// The result has one list of named parts: the replacement's, the replacement itself, and then the
// formula's. So the replacement is worked out once, however often the variable was used.
pub fn substituted<N: Arithmetic>(
  formula: Formula<N>,
  name: Str,
  replacement: Formula<N>,
) -> Formula<N> {
  outer = Flat.of(formula)
  if not outer.has_variable(name) { return formula }

  inner = Flat.of(replacement)
  var definitions = copy inner.definitions, stand_in = copy inner.body
  if stand_in is not :constant(_) | :variable(_) | :named(_) {
    definitions.push(Definition { name: replacement_name, formula: stand_in })
    stand_in = :named(definitions.size - 1)
  }

  swap = Swap { name, stand_in: Frozen.of(stand_in), shift: definitions.size }
  for definition in outer.definitions {
    definitions.push(Definition {
      name: definition.name,
      formula: swap.applied(definition.formula).value,
    })
  }

  swap.applied(outer.body).into_owned().within(Frozen.of(definitions))
}

// `shift` is how far the formula's own named parts have moved down the list.
type Swap<N: Arithmetic> { name: Str, stand_in: Frozen<Formula<N>>, shift: Size }

// allow(may-not-terminate): each call is for an operand.
fn Swap.applied(self, formula: Formula<N>) -> Frozen<Formula<N>> {
  swapped: Formula<N> = match formula {
    :variable(name) if name == @name => return @stand_in
    :constant(_) | :variable(_) => formula
    :sum(a, b) => :sum(@applied(a), @applied(b))
    :difference(a, b) => :difference(@applied(a), @applied(b))
    :product(a, b) => :product(@applied(a), @applied(b))
    :quotient(a, b) => :quotient(@applied(a), @applied(b))
    :power(a, exponent) => :power(@applied(a), exponent)
    :exponential(base, a) => :exponential(base, @applied(a))
    :raised(a, b, base) => :raised(@applied(a), @applied(b), base)
    :call(function, arguments) =>
      :call(function, Frozen.of(arguments.value.map(argument => @applied(argument).into_owned())))
    :named(index) => :named(index + @shift)
    :with_names(_, _) => panic("the formula is flat")
  }

  Frozen.of(swapped)
}
