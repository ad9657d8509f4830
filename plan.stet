// What a stepper does on each axis, as data that a loop optimizer could write code from, with its
// cost and its text.

import ./arithmetic { Arithmetic, exact }
import ./chain { Operator }
import ./formula { Formula }
import ./grid { Axis, value_on }
import ./proofs/slots { Slot, fits_levels, have_values }
import ./rational { Rational }
import ./term { Action }

// A program over numbered slots, with a level for each axis, from the outermost.
//
// To enter a level, load its chains and run its operations in order. To step along an axis, step
// its level's chains, run its operations, and enter each level inside it.
pub data Plan<N: Arithmetic> { levels: List<Level<N>>, slot_count: Size, output: Input<N> }

pub data Level<N: Arithmetic> {
  axis: Axis<N>,
  recurrences: List<Recurrence<N>> = [],
  operations: List<Operation<N>> = [],
}

// A chain whose links are in consecutive slots. They're loaded from constants and outer levels.
pub data Recurrence<N: Arithmetic> { first_slot: Size, operator: Operator, starts: List<Input<N>> }

// Returns the slot after the chain's last.
pub fn Recurrence.end_slot(self) -> Size { @first_slot + @starts.size }

pub data Operation<N: Arithmetic> { slot: Size, action: Action<N>, inputs: List<Input<N>> }

pub type Input<N: Arithmetic> = constant(N) | slot(Size)

pub fn Input.read_from(self, slots: [N]) -> read N {
  match self {
    :constant(number) => number
    :slot(slot) => slots[slot]
  }
}

// The work of one step. A direct evaluation is a division, a power or a call of a user's function.
pub data Cost { additions: Size = 0, multiplications: Size = 0, direct_evaluations: Size = 0 }

// A part of the formula whose outermost operation is evaluated afresh at each step along `axis`, or
// along an axis outside it. Its operands are still kept as running values where they can be.
pub data DirectPart<N: Arithmetic> { formula: Formula<N>, axis: Size }

pub fn Plan.cost_along(self, axis: Size) -> Cost {
  require axis < @levels.size
  claim every degree: Size {
    if axis == @levels.size - 1 and @has_only_sums(degree) {
      result.additions <= degree and result.multiplications == 0 and result.direct_evaluations == 0
    }
  }

  // Such a step takes one addition for each link but the last.
  claim if axis == @levels.size - 1 and @has_only_sums(Size.largest()) {
    result.additions == @levels[axis].recurrences.sum(chain => chain.starts.size - 1)
  }

  var cost = Cost {}
  for recurrence in @levels[axis].recurrences {
    cost.count(recurrence.operator, recurrence.starts.size - 1)
  }

  for level in @levels[axis..] {
    for operation in level.operations {
      match operation.action {
        :join(operator) => cost.count(operator, 1)
        :direct(_, _) => cost.direct_evaluations += 1
      }
    }
  }

  cost
}

fn Cost.count(edit self, operator: Operator, times: Size) {
  match operator {
    :add => @additions += times
    :multiply => @multiplications += times
  }
}

pub fn Plan.direct_parts(self) -> List<DirectPart<N>> {
  var parts = List<DirectPart<N>>()
  for axis, level in @levels {
    for operation in level.operations {
      if operation.action is :direct(_, formula) { parts.push(DirectPart { formula, axis }) }
    }
  }

  parts
}

// Shows a line for each chain and each operation, such as "x: v0 = {0, +, 1, +, 2}".
Plan<N: Arithmetic> is Shown {
  fn text(self) -> Text {
    var out = ""
    for level in @levels {
      for recurrence in level.recurrences {
        links =
          recurrence.starts.map(start => start.label()).join(", {recurrence.operator.symbol}, ")
        out.add("{level.axis.name}: v{recurrence.first_slot} = \{{links}}\n")
      }

      for operation in level.operations {
        out.add("{level.axis.name}: v{operation.slot} = {operation.label()}\n")
      }
    }

    out + "value: {@output.label()}"
  }
}

fn Input.as_formula(self) -> Formula<N> {
  match self {
    :constant(number) => :constant(number)
    :slot(slot) => :variable("v{slot}")
  }
}

fn Input.label(self) -> Text { "{@as_formula()}" }

// An operation is shown as a formula, so its numbers get the parentheses that they need.
fn Operation.label(self) -> Text {
  inputs = @inputs.map(input => input.as_formula())
  formula = match @action {
    :join(:add) => inputs[0].plus(inputs[1])
    :join(:multiply) => inputs[0].times(inputs[1])
    :direct(:divide, _) => inputs[0].over(inputs[1])
    :direct(:raise(base), _) => inputs[0].as_exponent_of(base)
    :direct(:power, _) => :raised(Frozen.of(inputs[0]), Frozen.of(inputs[1]), :varying)
    :direct(:call(function), _) => Formula<N>.call_of(function.name, function.apply, inputs)
  }

  "{formula}"
}

// What a plan does, for claims.

internal spec fn Plan.axes(self) -> [Axis<N>] { @levels.map(level => level.axis) }

// Whether the slots stand for these things, and the output is then the formula's value. The formula
// has none just where a slot has none.
internal spec fn Plan.runs(self, formula: Formula<N>, slots: [Slot<N>]) -> Bool {
  slots.size == @slot_count
    and fits_levels(@levels, slots)
    and (@output is not :slot(_) or (@output is :slot(at) and at < slots.size))
    and every position: List<Size> {
      value_on(formula, @axes(), position)
        == if have_values(slots, position) { @output.at(slots, position) } else { none }
    }
}

internal spec fn Input.at(self, slots: [Slot<N>], position: [Size]) -> Rational? {
  match self {
    :constant(number) => exact(number)
    :slot(at) => (try slots.get(at)).at(position)
  }
}

// Whether the innermost level has at most one chain of sums, of at most this degree, and no more.
internal spec fn Plan.has_only_sums(self, degree: Int) -> Bool {
  @levels.last() is some(level)
    and degree >= 0
    and level.operations.is_empty()
    and level.recurrences.size <= 1
    and every chain in level.recurrences {
      chain.operator == :add and chain.starts.size - 1 <= degree
    }
}
