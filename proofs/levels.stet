// How the running values of one level get to what its slots stand for. There's no code.

import ../arithmetic { Arithmetic, exact, exacts, is_proved_type }
import ../grid { agree_before, steps_along }
import ../plan { Input, Level }
import ../rational { Rational, integer }
import ../term { values }
import ./links { is_moved }
import ./slots { Slot, fits_level, runs_chain, runs_work, stands_for }

// The axis that a stepper is working on, and where it's going.
pub spec data Place<N: Arithmetic> { slots: List<Slot<N>>, axis: Int, position: List<Size> }

pub inline spec fn Place.steps(self) -> Int { steps_along(@position, @axis) }

pub inline spec fn Place.has_link(self, slot: Slot<N>) -> Bool {
  slot.axis() == @axis and slot.is_link()
}

pub inline spec fn Place.has_work(self, slot: Slot<N>) -> Bool {
  slot.axis() == @axis and not slot.is_link()
}

// Whether the slots of the outer axes all have values, and those are in place.
pub spec fn Place.is_set_outside(self, numbers: [N]) -> Bool {
  numbers.size == @slots.size and every at, slot in @slots {
    slot.axis() >= @axis or slot.at(@position) == exact(numbers[at])
  }
}

pub inline spec fn Place.fits(self, level: Level<N>, numbers: [N]) -> Bool {
  is_proved_type<N>()
    and @position.size <= Size.max_items()
    and fits_level(level, @axis, @slots)
    and numbers.size == @slots.size
}

pub inline spec fn Place.is_ready(self, level: Level<N>, numbers: [N]) -> Bool {
  @fits(level, numbers) and @is_set_outside(numbers)
}

// Whether the chains from number `first` up to `end` have taken so many steps.
pub spec fn Place.has_chains(self, numbers: [N], first: Int, end: Int, steps: Int) -> Bool {
  numbers.size == @slots.size and every at, slot in @slots {
    if @has_link(slot) and first <= slot.index < end {
      slot.after(@position, steps) == exact(numbers[at])
    }
  }
}

// Whether the first chains have gone on from one count of steps to another, and the rest haven't.
pub inline spec fn Place.is_part_moved(
  self,
  level: Level<N>,
  numbers: [N],
  done: Int,
  from: Int,
  to: Int,
) -> Bool {
  @is_set_outside(numbers)
    and @has_chains(numbers, 0, done, to)
    and @has_chains(numbers, done, level.recurrences.size, from)
}

pub spec fn Place.has_links_after(self, numbers: [N], steps: Int) -> Bool {
  numbers.size == @slots.size and every at, slot in @slots {
    if @has_link(slot) { slot.after(@position, steps) == exact(numbers[at]) }
  }
}

// Whether the first operations have values, and those are in place.
pub spec fn Place.has_results(self, numbers: [N], count: Int) -> Bool {
  numbers.size == @slots.size and every at, slot in @slots {
    if @has_work(slot) and slot.index < count { slot.at(@position) == exact(numbers[at]) }
  }
}

// Whether an operation of this axis has no value.
pub spec fn Place.has_gap(self) -> Bool {
  any slot in @slots { slot.axis() == @axis and slot.at(@position) is none }
}

pub spec fn Place.inside(self) -> Place<N> { Place<N> { ..self, axis: @axis + 1 } }

// Whether the numbers are the same but for those from `first` up to `end`.
pub inline spec fn same_beside<N: Arithmetic>(
  before: [N],
  after: [N],
  first: Int,
  end: Int,
) -> Bool {
  after.size == before.size
    and every at in 0..after.size { first <= at < end or exact(after[at]) == exact(before[at]) }
}

// What a recurrence's links start from.
pub proof fn start_is_read<N: Arithmetic>(
  level: Level<N>,
  place: Place<N>,
  index: Int,
  numbers: [N],
) {
  require place.is_ready(level, numbers), 0 <= index < level.recurrences.size

  spec recurrence = level.recurrences[index]
  claim runs_chain(recurrence, place.axis, index, place.slots)
  claim every at, start in recurrence.starts {
    place.slots[recurrence.first_slot + at].after(place.position, 0) == value_in(start, numbers)
  }
}

// Moving one recurrence's links moves its slots, and leaves the others as they were.
pub proof fn chain_is_moved<N: Arithmetic>(
  level: Level<N>,
  place: Place<N>,
  index: Int,
  before: [N],
  after: [N],
  from: Int,
  count: Int,
) {
  require place.is_ready(level, before), 0 <= index < level.recurrences.size, from >= 0, count >= 0

  spec recurrence = level.recurrences[index]
  spec first = recurrence.first_slot
  spec end = first + recurrence.starts.size

  require place.is_part_moved(level, before, index, from, from + count)
  require end <= before.size, same_beside(before, after, first, end)
  require is_moved(
    exacts(before[first..end]),
    exacts(after[first..end]),
    recurrence.operator,
    count,
  )

  claim place.is_part_moved(level, after, index + 1, from, from + count)

  prove runs_chain(recurrence, place.axis, index, place.slots)
  if place.slots[first].source is :link(chain, _) {
    start = values(chain.links, place.position)
    prove is_moved(start, exacts(before[first..end]), chain.operator, from)
    prove every at in first..end {
      place.slots[at].after(place.position, from + count) == exact(after[at])
    } by {
      links.moves_add(start, exacts(before[first..end]), chain.operator, at - first, from, count)
    }
  }
}

// An operation's inputs are in place when its turn comes, so it gives its slot's value.
pub proof fn inputs_are_read<N: Arithmetic>(
  level: Level<N>,
  place: Place<N>,
  index: Int,
  numbers: [N],
) {
  require place.is_ready(level, numbers), 0 <= index < level.operations.size
  require place.has_links_after(numbers, place.steps()), place.has_results(numbers, index)

  spec operation = level.operations[index]
  spec operands = operation.inputs.map(input => value_in(input, numbers))
  claim runs_work(operation, place.axis, index, place.slots)
  claim place.slots[operation.slot].at(place.position) == operation.action.exact(operands)

  if place.slots[operation.slot].source is :work(computation) {
    prove every at, operand in computation.operands {
      operand.at(place.position) == operands[at]
    } by {
      prove stands_for(operation.inputs[at], operand, place.slots)
    }
  }
}

spec fn value_in<N: Arithmetic>(input: Input<N>, numbers: [N]) -> Rational {
  match input {
    :constant(number) => exact(number)
    :slot(at) => if at < numbers.size { exact(numbers[at]) } else { integer(0) }
  }
}

// A move along an axis changes nothing outside it, nor what its own chains start from.
pub proof fn move_is_local<N: Arithmetic>(
  slots: [Slot<N>],
  here: List<Size>,
  there: List<Size>,
  axis: Int,
) {
  require agree_before(here, there, axis), every slot in slots { slot.is_local() }
  claim every slot in slots {
    (slot.axis() >= axis or slot.at(here) == slot.at(there))
      and (slot.axis() != axis
        or not slot.is_link()
        or slot.after(here, steps_along(here, axis)) == slot.after(there, steps_along(here, axis)))
  } by {
    unfold slot.is_local()
    prove slot.axis() >= axis or agree_before(here, there, slot.axis() + 1)
    prove slot.axis() > axis or agree_before(here, there, slot.axis())
  }
}
