// What a stepper does on each axis, as data that a loop optimizer could write code from.

import ./arithmetic { Arithmetic, is_exact }
import ./chain { Operator }
import ./formula { Formula, UnknownVariable }
import ./grid { Axis, names_of, steps_along, value_on }
import ./proofs/algebra as chains
import ./proofs/polynomial { link_after }
import ./sampled { sampled_chain }
import ./term { Action, Algebra, Computation, Term, are_valid, is_added, reach, values, yields }

// A program over numbered slots, with a level for each axis, from the outermost.
//
// To enter a level, load its chains and run its operations in order. To step along an axis, step
// its level's chains, run its operations, and enter each level inside it.
pub data Plan<N: Arithmetic> { levels: List<Level<N>>, slot_count: Size, output: Input<N> }

pub data Level<N: Arithmetic> {
  axis: Axis<N>,
  recurrences: List<Recurrence<N>> = [],
  operations: List<Operation<N>> = [],
}

// A chain whose links are in consecutive slots. They're loaded from constants and outer levels.
pub data Recurrence<N: Arithmetic> { first_slot: Size, operator: Operator, starts: List<Input<N>> }

// Returns the slot after the chain's last.
pub fn Recurrence.end_slot(self) -> Size { @first_slot + @starts.size }

pub data Operation<N: Arithmetic> { slot: Size, action: Action<N>, inputs: List<Input<N>> }

pub type Input<N: Arithmetic> = constant(N) | slot(Size)

pub fn Input.read_from(self, slots: [N]) -> read N {
  match self {
    :constant(number) => number
    :slot(slot) => slots[slot]
  }
}

pub fn plan_for<N: Arithmetic>(formula: Formula<N>, axes: [Axis<N>]) -> Plan<N>
    fails UnknownVariable {
  tested claim if is_integer_polynomial(formula, axes) {
    succeeds and result.runs_polynomial(formula, axes[0])
  }

  var algebra = Algebra<N>.new()
  root = sampled_chain(formula, axes) else convert(formula, axes, edit algebra)

  var layout = Layout<N> { levels: axes.map(axis => Level<N> { axis }), slots: Map() }
  needed = needed_computations(algebra.computations, root)
  for index, computation in algebra.computations {
    if needed[index] { layout.add_operation(index, computation) }
  }

  output = layout.input_for(root)
  Plan { levels: layout.levels, slot_count: layout.slot_count, output }
}

// Converts a formula from its leaves upward.
fn convert<N: Arithmetic>(formula: Formula<N>, axes: [Axis<N>], edit algebra: Algebra<N>) -> Term<N>
    fails UnknownVariable {
  spec names = names_of(axes)
  spec before = (old algebra).computations
  spec is_covered = is_exact<N>() and are_valid(before) and formula.is_arithmetic_in(names)
  claim if is_covered {
    succeeds and is_added(result, before, algebra.computations, axes.size)
  }

  claim if is_covered and succeeds {
    every position: List<Size> {
      yields(before, algebra.computations, result, position, value_on(formula, axes, position))
    }
  }

  // What has no variable of the innermost axis is no work for it.
  spec inner = axes.size - 1
  claim if is_covered and succeeds and inner > 0 and formula.is_arithmetic_in(names[..inner]) {
    result.axis() < inner and reach(algebra.computations) <= max(reach(before), inner - 1)
  }

  // A polynomial becomes one chain, with no more links than its degree needs.
  claim if is_covered and succeeds and inner >= 0 and formula.is_polynomial_over(names[..inner]) {
    result.is_polynomial(inner)
      and result.degree(inner) <= formula.degree_in(names[inner])
      and reach(algebra.computations) <= max(reach(before), inner - 1)
  }

  // The work is in another function, since this one's use of the stack limits a formula's depth.
  match formula {
    :constant(_) | :variable(_) => term_for(formula, [], axes, edit algebra)
    :sum(a, b) | :difference(a, b) | :product(a, b) | :quotient(a, b) => {
      operands = [convert(a, axes, edit algebra), convert(b, axes, edit algebra)]
      term_for(formula, operands, axes, edit algebra)
    }
    :power(a, _) | :exponential(_, a) => {
      operand = convert(a, axes, edit algebra)
      term_for(formula, [operand], axes, edit algebra)
    }
    :call(_, arguments) => {
      operands = arguments.value.map(argument => convert(argument, axes, edit algebra))
      term_for(formula, operands, axes, edit algebra)
    }
  }
}

// Returns what a formula becomes, given what its operands became.
fn term_for<N: Arithmetic>(
  formula: Formula<N>,
  operands: [Term<N>],
  axes: [Axis<N>],
  edit algebra: Algebra<N>,
) -> Term<N> fails UnknownVariable {
  match formula {
    :constant(number) => :constant(number)
    :variable(name) => variable_term(name, axes)
    :sum(_, _) => algebra.combine(:add, operands[0], operands[1])
    :product(_, _) => algebra.combine(:multiply, operands[0], operands[1])
    :difference(_, _) => {
      negated = algebra.combine(:multiply, Term<N>.whole(-1), operands[1])
      algebra.combine(:add, operands[0], negated)
    }
    :quotient(a, b) => algebra.quotient(operands[0], operands[1], a, b)
    :power(_, exponent) => algebra.power(operands[0], exponent)
    :exponential(base, _) => algebra.exponential(base, operands[0], formula)
    :call(function, _) => algebra.direct(:call(function), operands, formula)
  }
}

fn variable_term<N: Arithmetic>(name: Str, axes: [Axis<N>]) -> Term<N> fails UnknownVariable {
  spec found = names_of(axes).find(name.bytes)
  claim succeeds == (found is not none)
  claim if is_exact<N>() and found is some(axis) and succeeds {
    result.is_polynomial(axis)
      and result.degree(axis) <= 1
      and (every computations: List<Computation<N>> { result.is_valid(computations) })
      and every position: List<Size> {
        result.at(position) == axes[axis].value_at(steps_along(position, axis))
      }
  }

  at = axes.find_where(axis => axis.name == name) else fail UnknownVariable { name }
  links: List<Term<N>> = [:constant(axes[at].start), :constant(axes[at].step)]
  prove every position: List<Size> {
    term.chain_at(links, :add, at, position) == axes[at].value_at(steps_along(position, at))
  } by {
    chains.even_steps(values(links, position), steps_along(position, at))
  }

  Term<N>.of_links(at, :add, links)
}

// A direct action is needed even if its value isn't, as in 0 * (1 / x), since the formula has no
// value where it has none.
fn needed_computations<N: Arithmetic>(computations: [Computation<N>], root: Term<N>) -> List<Bool> {
  var needed = computations.map(computation => computation.action is :direct(_, _))
  mark_needed(root, edit needed)
  for index, computation in reverse computations {
    if not needed[index] { continue }
    for operand in computation.operands { mark_needed(operand, edit needed) }
  }

  needed
}

fn mark_needed<N: Arithmetic>(term: Term<N>, edit needed: [Bool]) {
  match term {
    :constant(_) => {}
    :chain(chain) => for link in chain.links { mark_needed(link, edit needed) }
    :computed(computed) => needed[computed.index] = true
  }
}

// A plan that's being built. `slots` has the slot of each computation that's in it so far.
type Layout<N: Arithmetic> { levels: List<Level<N>>, slots: Map<Size, Size>, slot_count: Size = 0 }

fn Layout.add_operation(edit self, index: Size, computation: Computation<N>) {
  inputs = computation.operands.map(operand => @input_for(operand))
  slot = @reserve(1)
  @slots[index] = slot
  @levels[computation.axis].operations.push(Operation { slot, action: computation.action, inputs })
}

// Returns where a term's value is found, and adds the chains that keep it there.
fn Layout.input_for(edit self, term: Term<N>) -> Input<N> {
  claim if term is :constant(number) {
    identical(result, Input<N>.constant(number)) and identical(self, old self)
  }

  claim if term is :chain(chain)
      and term.is_plain()
      and old @levels.size == 1
      and (old @levels)[0].recurrences.is_empty() {
    result is :slot(slot)
      and slot == old @slot_count
      and @slot_count == slot + chain.links.size
      and @levels.size == 1
      and @levels[0].operations.size == (old @levels)[0].operations.size
      and @levels[0].recurrences is [only]
      and only.first_slot == slot
      and only.operator == :add
      and only.has_constant_starts()
      and only.numbers() == term.numbers()
  }

  match term {
    :constant(number) => :constant(number)
    :computed(computed) => :slot(@slots.get(computed.index) else panic("operands are placed first"))
    :chain(chain) => {
      var starts = List<Input<N>>()
      for link in chain.links { starts.push(@input_for(link)) }

      first_slot = @reserve(starts.size)
      recurrence = Recurrence { first_slot, operator: chain.operator, starts }
      @levels[chain.axis].recurrences.push(recurrence)
      :slot(first_slot)
    }
  }
}

fn Layout.reserve(edit self, count: Size) -> Size {
  @slot_count += count
  @slot_count - count
}

// The work of one step. A direct evaluation is a division, a power or a call of a user's function.
pub data Cost { additions: Size = 0, multiplications: Size = 0, direct_evaluations: Size = 0 }

// A part of the formula whose outermost operation is evaluated afresh at each step along `axis`, or
// along an axis outside it. Its operands are still kept as running values where they can be.
pub data DirectPart<N: Arithmetic> { formula: Formula<N>, axis: Size }

pub fn Plan.cost_along(self, axis: Size) -> Cost {
  require axis < @levels.size
  claim if @is_one_chain() {
    result.additions == @numbers().size - 1
      and result.multiplications == 0
      and result.direct_evaluations == 0
  }

  var cost = Cost {}
  for recurrence in @levels[axis].recurrences {
    cost.count(recurrence.operator, recurrence.starts.size - 1)
  }

  for level in @levels[axis..] {
    for operation in level.operations {
      match operation.action {
        :join(operator) => cost.count(operator, 1)
        :direct(_, _) => cost.direct_evaluations += 1
      }
    }
  }

  cost
}

fn Cost.count(edit self, operator: Operator, times: Size) {
  match operator {
    :add => @additions += times
    :multiply => @multiplications += times
  }
}

pub fn Plan.direct_parts(self) -> List<DirectPart<N>> {
  var parts = List<DirectPart<N>>()
  for axis, level in @levels {
    for operation in level.operations {
      if operation.action is :direct(_, formula) { parts.push(DirectPart { formula, axis }) }
    }
  }

  parts
}

// Shows a line for each chain and each operation, such as "x: v0 = {0, +, 1, +, 2}".
Plan<N: Arithmetic> is Shown {
  fn text(self) -> Text {
    var out = ""
    for level in @levels {
      for recurrence in level.recurrences {
        links =
          recurrence.starts.map(start => start.label()).join(", {recurrence.operator.symbol}, ")
        out.add("{level.axis.name}: v{recurrence.first_slot} = \{{links}}\n")
      }

      for operation in level.operations {
        out.add("{level.axis.name}: v{operation.slot} = {operation.label()}\n")
      }
    }

    out + "value: {@output.label()}"
  }
}

fn Input.label(self) -> Text {
  match self {
    :constant(number) => "{number}"
    :slot(slot) => "v{slot}"
  }
}

fn Operation.label(self) -> Text {
  inputs = @inputs.map(input => input.label())
  match @action {
    :join(operator) => inputs.join(" {operator.symbol} ")
    :direct(:divide, _) => inputs.join(" / ")
    :direct(:raise(base), _) => "({base})^{inputs[0]}"
    :direct(:call(function), _) => "{function.name}({inputs.join(", ")})"
  }
}

// The claims above are about polynomials over big integers on one axis, in these terms.

pub spec fn is_integer_polynomial<N: Arithmetic>(formula: Formula<N>, axes: [Axis<N>]) -> Bool {
  N.is_integer and axes.size == 1 and formula.is_polynomial_in(axes[0].name)
}

// Whether the plan is one chain that has the polynomial's values, and no more links than it needs.
pub spec fn Plan.runs_polynomial(self, formula: Formula<N>, axis: Axis<N>) -> Bool {
  @is_one_chain() and @numbers().size - 1 <= formula.degree() and every n: Size {
    link_after(@numbers(), 0, n) == formula.exact_at(axis.exact_at(n))
  }
}

// Whether the plan is just an integer, or one chain of sums that starts from integers.
pub spec fn Plan.is_one_chain(self) -> Bool {
  N.is_integer and @levels.size == 1 and @levels[0].operations.is_empty() and match @output {
    :constant(_) => @levels[0].recurrences.is_empty() and @slot_count == 0
    :slot(slot) => slot == 0
      and @levels[0].recurrences is [only]
      and only.first_slot == 0
      and only.operator == :add
      and only.has_constant_starts()
      and only.starts.size == @slot_count
      and @slot_count > 0
  }
}

// The links that such a plan starts with.
pub spec fn Plan.numbers(self) -> [Int] {
  if @levels is [level] and level.recurrences is [only] {
    only.numbers()
  } else {
    [@output.number()]
  }
}

pub spec fn Recurrence.has_constant_starts(self) -> Bool {
  every start in @starts { start is :constant(_) }
}

pub spec fn Recurrence.numbers(self) -> [Int] { @starts.map(start => start.number()) }

pub spec fn Input.number(self) -> Int {
  if self is :constant(number) { number.integer() } else { 0 }
}
