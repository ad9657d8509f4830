// Converts a formula to a term, from its leaves upward, by the algebra in term.stet.

import ./arithmetic { Arithmetic, is_proved_type }
import ./flat { Flat }
import ./formula { Definition, Definitions, Formula, UnknownVariable }
import ./grid { Axis, names_of, point_at, steps_along, value_on }
import ./proofs/algebra as chains
import ./rational { Rational }
import ./sampled { sampled_chain }
import ./source { Ledger, with_source }
import ./term { Algebra, Computation, Term, are_valid, is_added, is_defined, reach, values, yields }

// What a whole formula became, and the algebra that has the computations it refers to.
pub data Conversion<N: Arithmetic> { root: Term<N>, algebra: Algebra<N> }

pub fn Conversion.of(formula: Formula<N>, axes: [Axis<N>]) -> Conversion<N> fails UnknownVariable {
  spec names = names_of(axes)
  spec inner = axes.size - 1
  spec is_covered = is_proved_type<N>() and formula.is_arithmetic_in(names)
  claim if is_covered {
    succeeds
      and result.is_valid()
      and every position: List<Size> { value_on(formula, axes, position) == result.at(position) }
  }

  claim if is_covered and succeeds and inner >= 0 and formula.is_polynomial_over(names[..inner]) {
    result.is_one_chain(inner, formula.degree_in(names[inner]))
  }

  // In floats, one source can join parts of several formulas, so they need one list of definitions.
  flat = if N.is_float { Flat.of(formula) } else { Flat { body: formula } }
  definitions = Frozen.of(flat.definitions)
  var algebra = Algebra(Ledger.for_plan(definitions))
  var root =
    sampled_chain(formula, axes) else convert_body(flat.body, definitions, axes, edit algebra)
  if N.is_float { root = with_source(root, Frozen.of(flat.body)) }
  Conversion { root, algebra }
}

// Converts a formula, when none of the named parts that it may use has been converted yet.
fn convert_body<N: Arithmetic>(
  formula: Formula<N>,
  definitions: Definitions<N>,
  axes: [Axis<N>],
  edit algebra: Algebra<N>,
) -> Term<N> fails UnknownVariable {
  spec before = (old algebra).computations
  claim if is_proved_type<N>()
      and are_valid(before)
      and formula.is_arithmetic_after(definitions.value, names_of(axes)) {
    succeeds and converts(formula, definitions.value, axes, result, before, algebra.computations)
  }

  var scope = Scope { definitions }
  convert(formula, axes, edit scope, edit algebra, proof_only(definitions.value.size))
}

// Named parts, and what those that have been converted so far became.
pub data Scope<N: Arithmetic> { definitions: Definitions<N>, terms: Map<Size, Term<N>> = Map() }

// Converts a formula from its leaves upward. It may use the first `usable` definitions.
// allow(may-not-terminate): each call is for an operand or an earlier definition.
pub fn convert<N: Arithmetic>(
  formula: Formula<N>,
  axes: [Axis<N>],
  edit scope: Scope<N>,
  edit algebra: Algebra<N>,
  usable: ProofOnly<Size>,
) -> Term<N> fails UnknownVariable {
  spec before = (old algebra).computations
  spec definitions = (old scope).definitions.value
  spec earlier = definitions[..min(usable, definitions.size)]
  spec is_covered = is_proved_type<N>()
    and are_valid(before)
    and (old scope).is_right(axes, before)
    and formula.is_arithmetic_after(earlier, names_of(axes))
  claim identical(scope.definitions, (old scope).definitions)
  claim if is_covered {
    succeeds and converts(formula, earlier, axes, result, before, algebra.computations)
  }

  claim if is_covered { scope.is_right(axes, algebra.computations) }

  // The work is in another function, since this one's use of the stack limits a formula's depth.
  match formula {
    :constant(_) | :variable(_) => term_for(formula, [], scope.definitions, axes, edit algebra)
    :sum(a, b) | :difference(a, b) | :product(a, b) | :quotient(a, b) | :raised(a, b, _) => {
      operands = [
        with_source(convert(a, axes, edit scope, edit algebra, usable), a),
        with_source(convert(b, axes, edit scope, edit algebra, usable), b),
      ]

      term_for(formula, operands, scope.definitions, axes, edit algebra)
    }
    :power(a, _) | :exponential(_, a) => {
      operand = with_source(convert(a, axes, edit scope, edit algebra, usable), a)
      term_for(formula, [operand], scope.definitions, axes, edit algebra)
    }
    :call(_, arguments) => {
      operands = arguments.value.map(argument => {
        operand = convert(argument, axes, edit scope, edit algebra, usable)
        if N.is_float { with_source(operand, Frozen.of(argument)) } else { operand }
      })

      term_for(formula, operands, scope.definitions, axes, edit algebra)
    }
    :named(index) => convert_named(index, axes, edit scope, edit algebra)
    :with_names(own, body) => convert_body(body, own, axes, edit algebra)
  }
}

fn convert_named<N: Arithmetic>(
  index: Size,
  axes: [Axis<N>],
  edit scope: Scope<N>,
  edit algebra: Algebra<N>,
) -> Term<N> fails UnknownVariable {
  spec before = (old algebra).computations
  spec all = (old scope).definitions.value
  spec is_covered = is_proved_type<N>()
    and are_valid(before)
    and (old scope).is_right(axes, before)
    and index < all.size
    and all[index].formula.is_arithmetic_after(all[..index], names_of(axes))
  claim identical(scope.definitions, (old scope).definitions)
  claim if is_covered {
    succeeds
      and converts(all[index].formula, all[..index], axes, result, before, algebra.computations)
  }

  claim if is_covered { scope.is_right(axes, algebra.computations) }

  if scope.terms.get(index) is some(known) { return known }
  definitions = copy scope.definitions
  converted =
    convert(definitions.value[index].formula, axes, edit scope, edit algebra, proof_only(index))
  scope.terms[index] = converted
  converted
}

// Returns what a formula becomes, given what its operands became.
fn term_for<N: Arithmetic>(
  formula: Formula<N>,
  operands: [Term<N>],
  definitions: Definitions<N>,
  axes: [Axis<N>],
  edit algebra: Algebra<N>,
) -> Term<N> fails UnknownVariable {
  converted: Term<N> = match formula {
    :constant(number) => :constant(number)
    :variable(name) => variable_term(name, axes)
    :sum(_, _) => algebra.combine(:add, operands[0], operands[1])
    :product(_, _) => algebra.combine(:multiply, operands[0], operands[1])
    :difference(_, _) => {
      (sign, b) = (Term<N>.whole(-1), operands[1])
      negated = algebra.ledger.merge(algebra.combine(:multiply, sign, b), :multiply, sign, b)
      algebra.combine(:add, operands[0], negated)
    }
    :quotient(a, b) => algebra.quotient(operands[0], operands[1], a, b, definitions)
    :power(_, exponent) => algebra.power(operands[0], exponent)
    :exponential(base, _) => algebra.exponential(base, operands[0], formula.within(definitions))
    :raised(_, _, :fixed) if operands[0] is :constant(base) =>
      algebra.exponential(base, operands[1], formula.within(definitions))
    :raised(_, _, _) => algebra.direct(:power, operands, formula.within(definitions))
    :call(function, _) => algebra.direct(:call(function), operands, formula.within(definitions))
    :named(_) | :with_names(_, _) => panic("these have no operands")
  }

  algebra.ledger.check_conversion(formula, operands, converted)
  converted
}

fn variable_term<N: Arithmetic>(name: Str, axes: [Axis<N>]) -> Term<N> fails UnknownVariable {
  spec found = names_of(axes).find(name.bytes)
  claim succeeds == (found is not none)
  claim if is_proved_type<N>() and found is some(axis) and succeeds {
    result.is_polynomial(axis)
      and result.degree(axis) <= 1
      and (every computations: List<Computation<N>> { result.is_valid(computations) })
      and every position: List<Size> {
        result.at(position) == axes[axis].value_at(steps_along(position, axis))
      }
  }

  at = axes.find_where(axis => axis.name == name) else fail UnknownVariable { name }
  links: List<Term<N>> = [:constant(axes[at].start), :constant(axes[at].step)]
  prove every position: List<Size> {
    term.chain_at(links, :add, at, position) == axes[at].value_at(steps_along(position, at))
  } by {
    chains.even_steps(values(links, position), steps_along(position, at))
  }

  Term<N>.of_links(at, :add, links)
}

// What a conversion does, for claims.

internal inline spec fn Conversion.is_valid(self) -> Bool {
  are_valid(@algebra.computations) and @root.is_valid(@algebra.computations)
}

// The root's value, which is none wherever any of the computations has none.
internal inline spec fn Conversion.at(self, position: [Size]) -> Rational? {
  if is_defined(@algebra.computations, position) { @root.at(position) } else { none }
}

// Whether all of the work along this axis is a chain of sums, of at most this degree.
internal inline spec fn Conversion.is_one_chain(self, axis: Int, degree: Int) -> Bool {
  @root.is_polynomial(axis) and @root.degree(axis) <= degree and reach(@algebra.computations) < axis
}

// Whether the formula became this term, by adding to the computations that there were before.
inline spec fn converts<N: Arithmetic>(
  formula: Formula<N>,
  earlier: [Definition<N>],
  axes: [Axis<N>],
  converted: Term<N>,
  before: [Computation<N>],
  after: [Computation<N>],
) -> Bool {
  (names, inner) = (names_of(axes), axes.size - 1)
  is_added(converted, before, after, axes.size)
    and (every position: List<Size> {
      value = formula.value_after(earlier, names, point_at(axes, position))
      yields(before, after, converted, position, value)
    })
    // What has no variable of the innermost axis is no work for it.
    and (if inner > 0 and formula.is_arithmetic_after(earlier, names[..inner]) {
      converted.axis() < inner and reach(after) <= max(reach(before), inner - 1)
    })
    // A polynomial becomes one chain, with no more links than its degree needs.
    and if inner >= 0 and formula.is_polynomial_after(earlier, names[..inner]) {
      converted.is_polynomial(inner)
        and converted.degree(inner) <= formula.degree_after(earlier, names[inner])
        and reach(after) <= max(reach(before), inner - 1)
    }
}

// Whether each term that's kept would do for its named part again, with nothing added.
spec fn Scope.is_right(self, axes: [Axis<N>], computations: [Computation<N>]) -> Bool {
  all = @definitions.value
  every at, converted in @terms {
    at < all.size
      and converts(all[at].formula, all[..at], axes, converted, computations, computations)
  }
}
