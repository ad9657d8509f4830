// Puts a formula in for a variable.

import ./arithmetic { Arithmetic }
import ./flat { Flat }
import ./formula { Definition, Formula }
import ./piece { power_of }

// The variable's own name might be one that text can't hold, or that a vocabulary supplies.
const replacement_name = "part"

// The result has one list of named parts: the replacement's, the replacement itself, and then the
// formula's. So the replacement is worked out once, however often the variable was used.
pub fn substituted<N: Arithmetic>(
  formula: Formula<N>,
  name: Str,
  replacement: Formula<N>,
) -> Formula<N> {
  outer = Flat.of(formula)
  if not outer.variables().has(name) { return formula }

  inner = Flat.of(replacement)
  var definitions = copy inner.definitions, leaf = copy inner.body
  if leaf is not :constant(_) | :variable(_) | :named(_) {
    definitions.push(Definition { name: replacement_name, formula: leaf })
    leaf = :named(definitions.size - 1)
  }

  stand_in = Swapped { formula: Frozen.of(leaf), has_variables: not inner.variables().is_empty() }
  var swap = Swap { name, stand_in }
  for definition in outer.definitions {
    swapped = swap.applied(definition.formula)
    swap.uses.push(Swapped { ..swapped, formula: Frozen.of(:named(definitions.size)) })
    definitions.push(Definition { name: definition.name, formula: swapped.formula.value })
  }

  swap.applied(outer.body).formula.into_owned().within(Frozen.of(definitions))
}

// What a part of the formula has become.
data Swapped<N: Arithmetic> { formula: Frozen<Formula<N>>, has_variables: Bool }

// What takes the place of the variable, and of each of the formula's named parts so far.
type Swap<N: Arithmetic> { name: Str, stand_in: Swapped<N>, uses: List<Swapped<N>> = [] }

// The work is in another function, since this one's use of the stack limits a formula's depth.
// allow(may-not-terminate): each call is for an operand.
fn Swap.applied(self, formula: Formula<N>) -> Swapped<N> {
  match formula {
    :variable(name) if name == @name => @stand_in
    :named(index) => @uses[index]
    :constant(_) | :variable(_) => rebuilt(formula, [])
    :sum(a, b) | :difference(a, b) | :product(a, b) | :quotient(a, b) | :raised(a, b, _) =>
      rebuilt(formula, [@applied(a), @applied(b)])
    :power(a, _) | :exponential(_, a) => rebuilt(formula, [@applied(a)])
    :call(_, arguments) => rebuilt(formula, arguments.value.map(argument => @applied(argument)))
    :with_names(_, _) => panic("the formula is flat")
  }
}

// Returns the formula with new operands. Those may make a power another kind, but never a count.
fn rebuilt<N: Arithmetic>(formula: Formula<N>, operands: [Swapped<N>]) -> Swapped<N> {
  built: Formula<N> = match formula {
    :constant(_) | :variable(_) => formula
    :sum(_, _) => :sum(operands[0].formula, operands[1].formula)
    :difference(_, _) => :difference(operands[0].formula, operands[1].formula)
    :product(_, _) => :product(operands[0].formula, operands[1].formula)
    :quotient(_, _) => :quotient(operands[0].formula, operands[1].formula)
    :power(_, count) => :power(operands[0].formula, count)
    :exponential(base, _) =>
      power_of(:constant(base), false, operands[0].formula.value, operands[0].has_variables)
    :raised(_, _, _) => {
      (base, exponent) = (operands[0], operands[1])
      power_of(
        base.formula.value, base.has_variables, exponent.formula.value, exponent.has_variables,
      )
    }
    :call(function, _) => :call(function, Frozen.of(operands.map(operand => operand.formula.value)))
    :named(_) | :with_names(_, _) => panic("these have no operands")
  }

  has_variables = formula is :variable(_) or operands.any(operand => operand.has_variables)
  Swapped { formula: Frozen.of(built), has_variables }
}
