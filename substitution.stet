// Puts a formula in for a variable.

part proofs/substitution

import ./arithmetic { Arithmetic }
import ./flat { Flat, begins_with, is_kept_as }
import ./formula { Definition, Formula, Point }
import ./piece { exponential_or_raised }
import ./rational { Rational, integer }

// The variable's own name might be one that text can't hold, or that a vocabulary supplies.
const replacement_name = "part"

// The result has one list of named parts: the replacement's, the replacement itself, and then the
// formula's. So the replacement is worked out once, however often the variable was used.
pub fn substituted<N: Arithmetic>(
  formula: Formula<N>,
  name: Str,
  replacement: Formula<N>,
) -> Formula<N> {
  claim is_substitution(formula, [], name, replacement, result, [])

  outer = Flat.of(formula)
  if not outer.variables().has(name) {
    proof unused_variable(formula, [], name)
    return formula
  }

  inner = Flat.of(replacement)
  var definitions = copy inner.definitions, leaf = copy inner.body
  if leaf is not :constant(_) | :variable(_) | :named(_) {
    definitions.push(Definition { name: replacement_name, formula: leaf })
    leaf = :named(definitions.size - 1)
  }

  stand_in = Swapped { formula: Frozen.of(leaf), has_variables: not inner.variables().is_empty() }
  var swap = Swap { name, stand_in, replacement: proof_only(replacement) }
  for done, definition in outer.definitions {
    invariant swap.uses.size == done and every later: List<Definition<N>> {
      if begins_with(later, definitions) { swap.is_right(outer.definitions[..done], later) }
    }

    swapped = swap.applied(definition.formula)
    swap.uses.push(Swapped { ..swapped, formula: Frozen.of(:named(definitions.size)) })
    definitions.push(Definition { name: definition.name, formula: swapped.formula.value })
  }

  body = swap.applied(outer.body).formula.into_owned()
  prove swap.is_right(outer.definitions, definitions)
  prove is_substitution(outer.body, outer.definitions, name, replacement, body, definitions)
  prove is_substitution(formula, [], name, replacement, body, definitions)
  body.within(Frozen.of(definitions))
}

// What a part of the formula has become.
data Swapped<N: Arithmetic> { formula: Frozen<Formula<N>>, has_variables: Bool }

// What takes the place of the variable, and of each of the formula's named parts so far.
type Swap<N: Arithmetic> {
  name: Str,
  stand_in: Swapped<N>,
  uses: List<Swapped<N>> = [],
  replacement: ProofOnly<Formula<N>>,
}

// The work is in another function, since this one's use of the stack limits a formula's depth.
// allow(may-not-terminate): each call is for an operand.
fn Swap.applied(self, formula: Formula<N>) -> Swapped<N> {
  claim every earlier: List<Definition<N>>, later: List<Definition<N>> {
    if @is_right(earlier, later) {
      is_substitution(formula, earlier, @name, @replacement, result.formula.value, later)
    }
  }

  match formula {
    :variable(name) if name == @name => @stand_in
    :named(index) => @uses[index]
    :constant(_) | :variable(_) => rebuilt(formula, [])
    :sum(a, b) | :difference(a, b) | :product(a, b) | :quotient(a, b) | :raised(a, b, _) =>
      rebuilt(formula, [@applied(a), @applied(b)])
    :power(a, _) | :exponential(_, a) => rebuilt(formula, [@applied(a)])
    :call(_, arguments) => rebuilt(formula, arguments.value.map(argument => @applied(argument)))
    :with_names(_, _) => panic("the formula is flat")
  }
}

// Returns the formula with new operands. Those may make a power another kind, but never a count.
fn rebuilt<N: Arithmetic>(formula: Formula<N>, operands: [Swapped<N>]) -> Swapped<N> {
  built: Formula<N> = match formula {
    :constant(_) | :variable(_) => formula
    :sum(_, _) => :sum(operands[0].formula, operands[1].formula)
    :difference(_, _) => :difference(operands[0].formula, operands[1].formula)
    :product(_, _) => :product(operands[0].formula, operands[1].formula)
    :quotient(_, _) => :quotient(operands[0].formula, operands[1].formula)
    :power(_, count) => :power(operands[0].formula, count)
    :exponential(base, _) => exponential_or_raised(
      :constant(base),
      false,
      operands[0].formula.value,
      operands[0].has_variables,
    )
    :raised(_, _, _) => {
      (base, exponent) = (operands[0], operands[1])
      exponential_or_raised(
        base.formula.value, base.has_variables, exponent.formula.value, exponent.has_variables,
      )
    }
    :call(function, _) => :call(function, Frozen.of(operands.map(operand => operand.formula.value)))
    :named(_) | :with_names(_, _) => panic("these have no operands")
  }

  has_variables = formula is :variable(_) or operands.any(operand => operand.has_variables)
  Swapped { formula: Frozen.of(built), has_variables }
}

// What a substitution does, for claims.

// Whether `swapped` is the formula with the replacement put in, when each has its own definitions.
// This says nothing if the formula or the replacement calls a user's function.
pub spec fn is_substitution<N: Arithmetic>(
  formula: Formula<N>,
  earlier: [Definition<N>],
  name: Str,
  replacement: Formula<N>,
  swapped: Formula<N>,
  later: [Definition<N>],
) -> Bool {
  every point: Point {
    value = replacement.value_at(point.names, point.values)
    before = point.setting(name, value else integer(0))
    if formula.is_arithmetic_after(earlier, before.names)
        and replacement.is_arithmetic_in(point.names) {
      swapped.is_arithmetic_after(later, point.names)
        and swapped.value_after(later, point.names, point.values)
          == if value is none and formula.uses_after(earlier, name) {
            none
          } else {
            formula.value_after(earlier, before.names, before.values)
          }
    }
  }
}

spec fn Swap.is_right(self, earlier: [Definition<N>], later: [Definition<N>]) -> Bool {
  is_kept_as(@replacement, [], @stand_in.formula.value, later)
    and @uses.size == earlier.size
    and every at, use in @uses {
      is_substitution(
        earlier[at].formula,
        earlier[..at],
        @name,
        @replacement,
        use.formula.value,
        later,
      )
    }
}
