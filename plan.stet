// What a stepper does on each axis, as data that a loop optimizer could write code from.

part proofs/plan

import ./angle { leverages }
import ./arithmetic { Arithmetic, exact, is_proved_type }
import ./chain { Operator }
import ./conversion { Conversion }
import ./float_part { Part }
import ./formula { Definitions, Formula, UnknownVariable }
import ./grid { Axis, names_of, value_on }
import ./proofs/slots {
  Slot, begins_with, fits_level, fits_levels, have_values, stand_for, stands_for, stays_local,
}
import ./rational { Rational }
import ./term { Action, Chain, Computation, Term, are_links, are_valid, is_defined, reach }

// A program over numbered slots, with a level for each axis, from the outermost.
//
// To enter a level, load its chains and run its operations in order. To step along an axis, step
// its level's chains, run its operations, and enter each level inside it.
pub data Plan<N: Arithmetic> { levels: List<Level<N>>, slot_count: Size, output: Input<N> }

pub data Level<N: Arithmetic> {
  axis: Axis<N>,
  recurrences: List<Recurrence<N>> = [],
  operations: List<Operation<N>> = [],
}

// A chain whose links are in consecutive slots. They're loaded from constants and outer levels.
pub data Recurrence<N: Arithmetic> { first_slot: Size, operator: Operator, starts: List<Input<N>> }

// Returns the slot after the chain's last.
pub fn Recurrence.end_slot(self) -> Size { @first_slot + @starts.size }

pub data Operation<N: Arithmetic> { slot: Size, action: Action<N>, inputs: List<Input<N>> }

pub type Input<N: Arithmetic> = constant(N) | slot(Size)

pub fn Input.read_from(self, slots: [N]) -> read N {
  match self {
    :constant(number) => number
    :slot(slot) => slots[slot]
  }
}

// A formula's plan, with what a stepper needs beside it.
pub data Planned<N: Arithmetic> {
  plan: Plan<N>,
  // What each of its slots stands for, in proofs.
  meanings: ProofOnly<List<Slot<N>>>,
  // These are none if a part has been left without a chain, so that the plan can't be relied on.
  parts: List<Part<N>>?,
}

pub fn plan_for<N: Arithmetic>(formula: Formula<N>, axes: [Axis<N>]) -> Planned<N>
    fails UnknownVariable {
  spec names = names_of(axes)
  spec inner = axes.size - 1
  spec is_covered = is_proved_type<N>() and formula.is_arithmetic_in(names)
  claim if is_covered {
    succeeds and identical(result.plan.axes(), axes) and result.plan.runs(formula, result.meanings)
  }

  claim if is_covered and succeeds and inner >= 0 and formula.is_polynomial_over(names[..inner]) {
    result.plan.has_only_sums(formula.degree_in(names[inner]))
  }

  conversion = Conversion.of(formula, axes)
  (root, algebra) = (conversion.root, conversion.algebra)
  definitions = conversion.definitions
  var layout = Layout<N> {
    levels: axes.map(axis => Level<N> { axis }),
    slots: Map(),
    definitions: if algebra.named_sources.is_empty() {
      definitions
    } else {
      Frozen.of(copy algebra.named_sources)
    },
    computations: proof_only(algebra.computations),
    meanings: proof_only([]),
  }

  spec empty = layout
  proof within_reach(algebra.computations)
  needed = needed_computations(algebra.computations, root)
  in_angles: List<F64> = if N.is_float { leverages(algebra.computations) } else { [] }
  for index, computation in algebra.computations {
    invariant if is_covered { layout.adds_to(empty, reach(algebra.computations)) }

    // Whatever may have no value is laid out, so the plan has a gap wherever the formula does.
    invariant if is_covered { layout.has_direct_actions(index) }

    if needed[index] {
      layout.add_operation(index, computation, if N.is_float { in_angles[index] } else { 0.0 })
    }
  }

  output = layout.input_for(root)
  proof if is_covered { same_gaps(layout) }
  if N.is_float { layout.note_part(root, output) }
  plan = Plan { levels: layout.levels, slot_count: layout.slot_count, output }
  prove if is_covered { identical(plan.axes(), axes) }
  parts = if algebra.has_lost_an_axis { none } else { layout.parts }
  Planned { plan, meanings: layout.meanings, parts }
}

// A direct action is needed even if its value isn't, as in 0 * (1 / x), since the formula has no
// value where it has none.
fn needed_computations<N: Arithmetic>(computations: [Computation<N>], root: Term<N>) -> List<Bool> {
  claim result.size == computations.size
  claim every index, computation in computations { computation.action is :join(_) or result[index] }

  var needed = computations.map(computation => computation.action is :direct(_, _))
  mark_needed(root, edit needed)
  for index, computation in reverse computations {
    if not needed[index] { continue }
    for operand in computation.operands { mark_needed(operand, edit needed) }
  }

  needed
}

fn mark_needed<N: Arithmetic>(term: Term<N>, edit needed: [Bool]) {
  claim every index, was_needed in old needed { needed[index] or not was_needed }

  match term {
    :constant(_) => {}
    :chain(chain) => for link in chain.links { mark_needed(link, edit needed) }
    :computed(computed) => needed[computed.index] = true
  }
}

// A plan that's being built. `slots` has the slot of each computation that's in it so far.
type Layout<N: Arithmetic> {
  levels: List<Level<N>>,
  slots: Map<Size, Size>,
  slot_count: Size = 0,
  parts: List<Part<N>> = [],
  definitions: Definitions<N>,
  computations: ProofOnly<List<Computation<N>>>,
  meanings: ProofOnly<List<Slot<N>>>,
}

fn Layout.add_operation(edit self, index: Size, computation: Computation<N>, leverage: F64) {
  spec is_covered = (old self).is_sound()
    and are_valid(old @computations)
    and index < old @computations.size
    and identical(computation, (old @computations)[index])
  claim identical(@computations, old @computations)
  claim every other: Size {
    @slots.has(other) == (other == index or (old @slots).has(other))
  }

  claim if is_covered { @adds_to(old self, computation.axis) }

  inputs = @inputs_for(computation.operands, proof_only(computation.axis + 1))
  if N.is_float {
    base: N? = if computation.action is :direct(:raise(number), _) { number } else { none }
    for at, operand in computation.operands { @note_part(operand, inputs[at], base, leverage) }
  }

  spec before = self
  slot = @reserve(1)
  @slots[index] = slot
  operation = Operation { slot, action: computation.action, inputs }
  spec added = operation
  @levels[computation.axis].operations.push(operation)
  spec meaning = Slot<N> {
    source: :work(computation),
    index: before.levels[computation.axis].operations.size,
  }

  @meanings = proof_only(@meanings + [meaning])
  proof if is_covered {
    work_is_added(before.levels, @levels, before.meanings, computation, added, @computations)
    prove every position: List<Size> {
      if is_defined(@computations, position) { meaning.at(position) is not none }
    }
  }
}

fn Layout.inputs_for(edit self, terms: [Term<N>], axis: ProofOnly<Int>) -> List<Input<N>> {
  spec is_covered = (old self).is_sound() and are_links(terms, axis, old @computations)
  claim identical(@computations, old @computations) and identical(@slots, old @slots)
  claim if is_covered {
    @adds_to(old self, axis - 1) and stand_for(result, terms, @meanings)
  }

  var inputs = List<Input<N>>()
  inputs.reserve_exact(terms.size)
  for term in terms {
    invariant if is_covered { @adds_to(old self, axis - 1) }

    inputs.push(@input_for(term))
  }

  inputs
}

// Returns where a term's value is found, and adds the chains that keep it there.
fn Layout.input_for(edit self, term: Term<N>) -> Input<N> {
  spec is_covered = (old self).is_sound() and term.is_valid(old @computations)
  claim identical(@computations, old @computations) and identical(@slots, old @slots)
  claim if is_covered {
    @adds_to(old self, term.axis()) and stands_for(result, term, @meanings)
  }

  claim if is_covered and term is :chain(chain) {
    chain.axis < @levels.size
      and @levels[chain.axis].operations.size == (old @levels)[chain.axis].operations.size
      and @levels[chain.axis].recurrences.size == (old @levels)[chain.axis].recurrences.size + 1
      and @levels[chain.axis].recurrences.last() is some(last)
      and last.operator == chain.operator
      and last.starts.size == chain.links.size
  }

  match term {
    :constant(number) => :constant(number)
    :computed(computed) => :slot(@slots.get(computed.index) else panic("operands are placed first"))
    :chain(chain) => {
      starts = @inputs_for(chain.links, proof_only(chain.axis))
      spec before = self
      first_slot = @reserve(starts.size)
      recurrence = Recurrence { first_slot, operator: chain.operator, starts }
      spec added = recurrence
      @levels[chain.axis].recurrences.push(recurrence)
      @meanings = proof_only(@meanings + links_of(chain, @levels[chain.axis].recurrences.size - 1))
      proof if is_covered {
        chain_is_added(before.levels, @levels, before.meanings, chain, added, @computations)
      }

      :slot(first_slot)
    }
  }
}

fn Layout.note_part(
  edit self,
  term: Term<N>,
  input: Input<N>,
  base: N? = none,
  leverage: F64 = 0.0,
) {
  if term is :chain(chain) and chain.source is some(source) and input is :slot(first_slot) {
    @parts.push(Part {
      source,
      definitions: @definitions,
      axis: chain.axis,
      operator: chain.operator,
      first_slot,
      end_slot: first_slot + chain.links.size,
      is_nested: chain.links.any(link => link is not :constant(_)),
      base: if chain.operator == :add { base } else { none },
      leverage,
    })
  }
}

fn Layout.reserve(edit self, count: Size) -> Size {
  @slot_count += count
  @slot_count - count
}

// The work of one step. A direct evaluation is a division, a power or a call of a user's function.
pub data Cost { additions: Size = 0, multiplications: Size = 0, direct_evaluations: Size = 0 }

// A part of the formula whose outermost operation is evaluated afresh at each step along `axis`, or
// along an axis outside it. Its operands are still kept as running values where they can be.
pub data DirectPart<N: Arithmetic> { formula: Formula<N>, axis: Size }

pub fn Plan.cost_along(self, axis: Size) -> Cost {
  require axis < @levels.size
  claim every degree: Size {
    if axis == @levels.size - 1 and @has_only_sums(degree) {
      result.additions <= degree and result.multiplications == 0 and result.direct_evaluations == 0
    }
  }

  // Such a step takes one addition for each link but the last.
  claim if axis == @levels.size - 1 and @has_only_sums(Size.largest()) {
    result.additions == @levels[axis].recurrences.sum(chain => chain.starts.size - 1)
  }

  var cost = Cost {}
  for recurrence in @levels[axis].recurrences {
    cost.count(recurrence.operator, recurrence.starts.size - 1)
  }

  for level in @levels[axis..] {
    for operation in level.operations {
      match operation.action {
        :join(operator) => cost.count(operator, 1)
        :direct(_, _) => cost.direct_evaluations += 1
      }
    }
  }

  cost
}

fn Cost.count(edit self, operator: Operator, times: Size) {
  match operator {
    :add => @additions += times
    :multiply => @multiplications += times
  }
}

pub fn Plan.direct_parts(self) -> List<DirectPart<N>> {
  var parts = List<DirectPart<N>>()
  for axis, level in @levels {
    for operation in level.operations {
      if operation.action is :direct(_, formula) { parts.push(DirectPart { formula, axis }) }
    }
  }

  parts
}

// Shows a line for each chain and each operation, such as "x: v0 = {0, +, 1, +, 2}".
Plan<N: Arithmetic> is Shown {
  fn text(self) -> Text {
    var out = ""
    for level in @levels {
      for recurrence in level.recurrences {
        links =
          recurrence.starts.map(start => start.label()).join(", {recurrence.operator.symbol}, ")
        out.add("{level.axis.name}: v{recurrence.first_slot} = \{{links}}\n")
      }

      for operation in level.operations {
        out.add("{level.axis.name}: v{operation.slot} = {operation.label()}\n")
      }
    }

    out + "value: {@output.label()}"
  }
}

fn Input.as_formula(self) -> Formula<N> {
  match self {
    :constant(number) => :constant(number)
    :slot(slot) => :variable("v{slot}")
  }
}

fn Input.label(self) -> Text { "{@as_formula()}" }

// An operation is shown as a formula, so its numbers get the parentheses that they need.
fn Operation.label(self) -> Text {
  inputs = @inputs.map(input => input.as_formula())
  formula = match @action {
    :join(:add) => inputs[0].plus(inputs[1])
    :join(:multiply) => inputs[0].times(inputs[1])
    :direct(:divide, _) => inputs[0].over(inputs[1])
    :direct(:raise(base), _) => inputs[0].as_exponent_of(base)
    :direct(:power, _) => :raised(Frozen.of(inputs[0]), Frozen.of(inputs[1]), :varying)
    :direct(:call(function), _) => Formula<N>.call_of(function.name, function.apply, inputs)
  }

  "{formula}"
}

// What a plan does, for claims.

internal spec fn Plan.axes(self) -> [Axis<N>] { @levels.map(level => level.axis) }

// Whether the slots stand for these things, and the output is then the formula's value. The formula
// has none just where a slot has none.
internal spec fn Plan.runs(self, formula: Formula<N>, slots: [Slot<N>]) -> Bool {
  slots.size == @slot_count
    and fits_levels(@levels, slots)
    and (@output is not :slot(_) or (@output is :slot(at) and at < slots.size))
    and every position: List<Size> {
      value_on(formula, @axes(), position)
        == if have_values(slots, position) { @output.at(slots, position) } else { none }
    }
}

internal spec fn Input.at(self, slots: [Slot<N>], position: [Size]) -> Rational? {
  match self {
    :constant(number) => exact(number)
    :slot(at) => (try slots.get(at)).at(position)
  }
}

// Whether the innermost level has at most one chain of sums, of at most this degree, and no more.
internal spec fn Plan.has_only_sums(self, degree: Int) -> Bool {
  @levels.last() is some(level)
    and degree >= 0
    and level.operations.is_empty()
    and level.recurrences.size <= 1
    and every chain in level.recurrences {
      chain.operator == :add and chain.starts.size - 1 <= degree
    }
}
