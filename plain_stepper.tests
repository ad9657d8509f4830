// The plain way to run a plan, with no shortcuts. The package has to reach the same running values.
//
// It asks the package's own Watch which floats to trust, since that isn't a shortcut. Those answers
// are checked against true values in tests/accuracy.tests.

import big { Nat }
import ./recurrences { Arithmetic, Axis, Formula, Operator, Plan }
import ./layout { plan_for }
import ./watch { Watch }
import ./plain_plan { plain_plan }

pub data PlainStepper<N: Arithmetic> {
  formula: Formula<N>,
  plan: Plan<N>,
  position: List<Size>,
  slots: List<N>,
  watch: Watch<N>,
  halt: Halt? = none,
}

pub data Halt { axis: Size, reason: Reason }
pub type Reason = no_value | chain_out_of_range | result_out_of_range | doubtful

pub fn PlainStepper.new(formula: Formula<N>, axes: [Axis<N>]) -> PlainStepper<N> {
  plan = plain_plan(formula, axes)
  slots = List.filled(plan.slot_count, N.from_int(0))
  planned = plan_for(formula, axes)
  watch = Watch(formula, planned.parts, planned.coverage)
  var stepper = PlainStepper { formula, plan, position: axes.map(_ => Size(0)), slots, watch }
  stepper.enter(0)
  stepper
}

pub fn PlainStepper.value(self) -> N? {
  halt = @halt else return @plan.output.read_from(@slots)
  if halt.reason == :no_value and not N.is_float { return none }
  @formula.evaluate(List.filled_by(@position.size, at => {
    (@plan.levels[at].axis.name[..], @plan.levels[at].axis.at(@position[at]))
  }))
}

pub fn PlainStepper.step_along(edit self, axis: Size) {
  inner = @position.size - 1
  if axis < inner { @watch.change_row(@position[inner], 0) }
  @position[axis] += 1
  @position[axis + 1..].fill(0)
  if @halt is some(halt)
      and (halt.axis < axis or halt == Halt { axis, reason: :chain_out_of_range }) {
    return
  }

  @halt = none
  for recurrence in @plan.levels[axis].recurrences {
    for at in recurrence.first_slot + 1..recurrence.end_slot() {
      @slots[at - 1] = recurrence.operator.apply(@slots[at - 1], @slots[at])
    }
  }

  if @finish_level(axis) { @enter(axis + 1) }
}

pub fn PlainStepper.jump_to(edit self, position: [Size]) {
  @watch.change_row(@position[position.size - 1], position[position.size - 1])
  @position = position
  @halt = none
  @enter(0)
}

fn PlainStepper.enter(edit self, first: Size) {
  @watch.enter(first, @position)
  for axis in first..@position.size {
    for recurrence in @plan.levels[axis].recurrences {
      for at, start in recurrence.starts {
        @slots[recurrence.first_slot + at] = start.read_from(@slots)
      }
    }

    if @position[axis] > 0 and @is_in_range(axis) {
      for recurrence in @plan.levels[axis].recurrences {
        edit links = @slots[recurrence.first_slot..recurrence.end_slot()]
        jump(edit links, recurrence.operator, @position[axis])
      }
    }

    if not @finish_level(axis) { return }
  }
}

fn PlainStepper.finish_level(edit self, axis: Size) -> Bool {
  reason: Reason? = if not @is_in_range(axis) {
    :chain_out_of_range
  } else if not @watch.vouches_for(axis, @plan.levels, @position, edit @slots) {
    :doubtful
  } else {
    @run_operations(axis)
  }

  @halt = Halt { axis, reason: reason else return true }
  for inner in axis..@position.size {
    for operation in @plan.levels[inner].operations { @slots[operation.slot] = N.from_int(0) }
    if inner == axis { continue }
    for recurrence in @plan.levels[inner].recurrences {
      @slots[recurrence.first_slot..recurrence.end_slot()].fill(N.from_int(0))
    }
  }

  false
}

fn PlainStepper.is_in_range(self, axis: Size) -> Bool {
  @plan.levels[axis].recurrences.all(recurrence => {
    links = @slots[recurrence.first_slot..recurrence.end_slot()]
    if recurrence.operator == :add { return not links[0].is_overflowed_sum() }
    not links.any(link => link.is_out_of_range())
  })
}

fn PlainStepper.run_operations(edit self, axis: Size) -> Reason? {
  for operation in @plan.levels[axis].operations {
    inputs: List<N> = operation.inputs.map(input => input.read_from(@slots))
    @slots[operation.slot] = match operation.action {
      :join(operator) => operator.apply(inputs[0], inputs[1])
      :direct(action, _) => action.apply(inputs) else return :no_value
    }

    if operation.action is :join(:multiply) | :direct(:divide, _)
        and @plan.output != :slot(operation.slot)
        and @slots[operation.slot].is_out_of_range()
        and not inputs.has(N.from_int(0)) {
      return :result_out_of_range
    }
  }

  none
}

fn jump<N: Arithmetic>(edit links: [N], operator: Operator, steps: Size) {
  var counts = [Nat.from_u64(1)].list()
  for k in 1..links.size {
    multiple = counts[k - 1].mul(Nat.from_u64(u64(max(steps - k + 1, 0))))
    counts.push((multiple.div_rem(Nat.from_u64(u64(k))) else panic("k isn't zero")).quotient)
  }

  for at in 0..links.size {
    links[at] = match operator {
      :add => weighted_sum(links[at..], counts)
      :multiply => product_of_powers(links[at..], counts[..links.size - at])
    }
  }
}

fn weighted_sum<N: Arithmetic>(links: [N], counts: [Nat]) -> N {
  var total = N.from_int(0)
  for at, link in links {
    var weight = N.from_int(0)
    for byte in counts[at].bytes() {
      weight = weight.times(N.from_int(256)).plus(N.from_int(byte))
    }

    total = total.plus(link.times(weight))
  }

  total
}

fn product_of_powers<N: Arithmetic>(links: [N], exponents: [Nat]) -> N {
  var total = N.from_int(1)
  for bit in reverse 0..(exponents.map(exponent => exponent.bit_length()).max() else 0) {
    var factor = copy total
    for at, link in links {
      if exponents[at].has_bit(bit) { factor = factor.times(link) }
      if factor.is_out_of_range() { return factor }
    }

    total = total.times(factor)
    if total.is_out_of_range() { return total }
  }

  total
}
