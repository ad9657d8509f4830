// Makes a formula's plan, by giving a slot to each link and computation that it was converted to.

part proofs/layout

import ./angle { leverages }
import ./arithmetic { Arithmetic, is_proved_type }
import ./conversion { Conversion }
import ./float_part { Part }
import ./formula { Formula, UnknownVariable }
import ./grid { Axis, names_of }
import ./plan { Input, Level, Operation, Plan, Recurrence }
import ./proofs/slots {
  Slot, begins_with, fits_level, fits_levels, have_values, stand_for, stands_for, stays_local,
}
import ./source { Coverage, Ledger }
import ./term { Chain, Computation, Term, are_links, are_valid, is_defined, reach }

// A formula's plan, with what a stepper needs beside it.
pub data Planned<N: Arithmetic> {
  plan: Plan<N>,
  // What each of its slots stands for, in proofs.
  meanings: ProofOnly<List<Slot<N>>>,
  // The chains of floats that have to be watched. There are none unless the coverage is complete.
  parts: List<Part<N>>,
  coverage: Coverage,
}

pub fn plan_for<N: Arithmetic>(formula: Formula<N>, axes: [Axis<N>]) -> Planned<N>
    fails UnknownVariable {
  spec names = names_of(axes)
  spec inner = axes.size - 1
  spec is_covered = is_proved_type<N>() and formula.is_arithmetic_in(names)
  claim if is_covered {
    succeeds and identical(result.plan.axes(), axes) and result.plan.runs(formula, result.meanings)
  }

  claim if is_covered and succeeds and inner >= 0 and formula.is_polynomial_over(names[..inner]) {
    result.plan.has_only_sums(formula.degree_in(names[inner]))
  }

  conversion = Conversion.of(formula, axes)
  (root, computations) = (conversion.root, conversion.algebra.computations)
  var layout = Layout<N> {
    levels: axes.map(axis => Level<N> { axis }),
    slots: Map(),
    ledger: conversion.algebra.ledger,
    computations: proof_only(computations),
    meanings: proof_only([]),
  }

  spec empty = layout
  proof within_reach(computations)
  needed = needed_computations(computations, root)
  in_angles: List<F64> = if N.is_float { leverages(computations) } else { [] }
  for index, computation in computations {
    invariant if is_covered { layout.adds_to(empty, reach(computations)) }

    // Whatever may have no value is laid out, so the plan has a gap wherever the formula does.
    invariant if is_covered { layout.has_direct_actions(index) }

    if needed[index] {
      layout.add_operation(index, computation, if N.is_float { in_angles[index] } else { 0.0 })
    }
  }

  output = layout.input_for(root)
  proof if is_covered { same_gaps(layout) }
  if N.is_float { layout.note_part(root, output) }
  plan = Plan { levels: layout.levels, slot_count: layout.slot_count, output }
  prove if is_covered { identical(plan.axes(), axes) }
  Planned { plan, meanings: layout.meanings, parts: layout.parts, coverage: layout.ledger.coverage }
}

// A direct action is needed even if its value isn't, as in 0 * (1 / x), since the formula has no
// value where it has none.
fn needed_computations<N: Arithmetic>(computations: [Computation<N>], root: Term<N>) -> List<Bool> {
  claim result.size == computations.size
  claim every index, computation in computations { computation.action is :join(_) or result[index] }

  var needed = computations.map(computation => computation.action is :direct(_, _))
  mark_needed(root, edit needed)
  for index, computation in reverse computations {
    if not needed[index] { continue }
    for operand in computation.operands { mark_needed(operand, edit needed) }
  }

  needed
}

fn mark_needed<N: Arithmetic>(term: Term<N>, edit needed: [Bool]) {
  claim every index, was_needed in old needed { needed[index] or not was_needed }

  match term {
    :constant(_) => {}
    :chain(chain) => for link in chain.links { mark_needed(link, edit needed) }
    :computed(computed) => needed[computed.index] = true
  }
}

// A plan that's being built. `slots` has the slot of each computation that's in it so far.
type Layout<N: Arithmetic> {
  levels: List<Level<N>>,
  slots: Map<Size, Size>,
  slot_count: Size = 0,
  parts: List<Part<N>> = [],
  ledger: read Ledger<N>,
  computations: ProofOnly<List<Computation<N>>>,
  meanings: ProofOnly<List<Slot<N>>>,
}

fn Layout.add_operation(edit self, index: Size, computation: Computation<N>, leverage: F64) {
  spec is_covered = (old self).is_sound()
    and are_valid(old @computations)
    and index < old @computations.size
    and identical(computation, (old @computations)[index])
  claim identical(@computations, old @computations)
  claim every other: Size {
    @slots.has(other) == (other == index or (old @slots).has(other))
  }

  claim if is_covered { @adds_to(old self, computation.axis) }

  inputs = @inputs_for(computation.operands, proof_only(computation.axis + 1))
  if N.is_float {
    base: N? = if computation.action is :direct(:raise(number), _) { number } else { none }
    for at, operand in computation.operands { @note_part(operand, inputs[at], base, leverage) }
  }

  spec before = self
  slot = @reserve(1)
  @slots[index] = slot
  operation = Operation { slot, action: computation.action, inputs }
  spec added = operation
  @levels[computation.axis].operations.push(operation)
  spec meaning = Slot<N> {
    source: :work(computation),
    index: before.levels[computation.axis].operations.size,
  }

  @meanings = proof_only(@meanings + [meaning])
  proof if is_covered {
    work_is_added(before.levels, @levels, before.meanings, computation, added, @computations)
    prove every position: List<Size> {
      if is_defined(@computations, position) { meaning.at(position) is not none }
    }
  }
}

fn Layout.inputs_for(edit self, terms: [Term<N>], axis: ProofOnly<Int>) -> List<Input<N>> {
  spec is_covered = (old self).is_sound() and are_links(terms, axis, old @computations)
  claim identical(@computations, old @computations) and identical(@slots, old @slots)
  claim if is_covered {
    @adds_to(old self, axis - 1) and stand_for(result, terms, @meanings)
  }

  var inputs = List<Input<N>>()
  inputs.reserve_exact(terms.size)
  for term in terms {
    invariant if is_covered { @adds_to(old self, axis - 1) }

    inputs.push(@input_for(term))
  }

  inputs
}

// Returns where a term's value is found, and adds the chains that keep it there.
fn Layout.input_for(edit self, term: Term<N>) -> Input<N> {
  spec is_covered = (old self).is_sound() and term.is_valid(old @computations)
  claim identical(@computations, old @computations) and identical(@slots, old @slots)
  claim if is_covered {
    @adds_to(old self, term.axis()) and stands_for(result, term, @meanings)
  }

  claim if is_covered and term is :chain(chain) {
    chain.axis < @levels.size
      and @levels[chain.axis].operations.size == (old @levels)[chain.axis].operations.size
      and @levels[chain.axis].recurrences.size == (old @levels)[chain.axis].recurrences.size + 1
      and @levels[chain.axis].recurrences.last() is some(last)
      and last.operator == chain.operator
      and last.starts.size == chain.links.size
  }

  match term {
    :constant(number) => :constant(number)
    :computed(computed) => :slot(@slots.get(computed.index) else panic("operands are placed first"))
    :chain(chain) => {
      starts = @inputs_for(chain.links, proof_only(chain.axis))
      spec before = self
      first_slot = @reserve(starts.size)
      recurrence = Recurrence { first_slot, operator: chain.operator, starts }
      spec added = recurrence
      @levels[chain.axis].recurrences.push(recurrence)
      @meanings = proof_only(@meanings + links_of(chain, @levels[chain.axis].recurrences.size - 1))
      proof if is_covered {
        chain_is_added(before.levels, @levels, before.meanings, chain, added, @computations)
      }

      :slot(first_slot)
    }
  }
}

fn Layout.note_part(
  edit self,
  term: Term<N>,
  input: Input<N>,
  base: N? = none,
  leverage: F64 = 0.0,
) {
  if not @ledger.is_kept() { return }
  if Part.of(term, input, @ledger.definitions, base, leverage) is some(part) { @parts.push(part) }
}

fn Layout.reserve(edit self, count: Size) -> Size {
  @slot_count += count
  @slot_count - count
}
