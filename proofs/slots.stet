// What each of a plan's slots stands for, which is how claims tie a plan to its formula. There's no
// code.

import ../arithmetic { Arithmetic, exact }
import ../grid { agree_before, steps_along }
import ../plan { Input, Level, Operation, Recurrence }
import ../rational { Rational, integer }
import ../term { Chain, Computation, Term, are_links, values }
import ./links { link_after }

// A slot keeps one link of a chain, or the result of a computation.
pub spec type Source<N: Arithmetic> = link(Chain<N>, Int) | work(Computation<N>)

// `index` says which of its level's recurrences or operations sets the slot.
pub spec data Slot<N: Arithmetic> { source: Source<N>, index: Int }

pub spec fn Slot.axis(self) -> Int {
  match @source {
    :link(chain, _) => chain.axis
    :work(computation) => computation.axis
  }
}

pub inline spec fn Slot.is_link(self) -> Bool { @source is :link(_, _) }

// What the slot should have at a position, if it's taken so many steps along its own axis.
pub spec fn Slot.after(self, position: [Size], steps: Int) -> Rational? {
  match @source {
    :link(chain, at) => link_after(values(chain.links, position), chain.operator, at, steps)
    :work(computation) => computation.at(position)
  }
}

pub inline spec fn Slot.at(self, position: [Size]) -> Rational? {
  @after(position, steps_along(position, @axis()))
}

// Whether the slot doesn't depend on the axes inside its own. A link's start doesn't depend on its
// own axis either.
pub spec fn Slot.is_local(self) -> Bool {
  opaque

  every here: List<Size> {
    every there: List<Size> {
      match @source {
        :link(chain, _) => not agree_before(here, there, chain.axis)
          or values(chain.links, here) == values(chain.links, there)
        :work(computation) => not agree_before(here, there, computation.axis + 1)
          or values(computation.operands, here) == values(computation.operands, there)
      }
    }
  }
}

pub proof fn stays_local<N: Arithmetic>(slot: Slot<N>, computations: [Computation<N>]) {
  require match slot.source {
    :link(chain, _) => are_links(chain.links, chain.axis, computations)
    :work(computation) => computation.is_valid(computations)
  }

  claim slot.is_local()

  if slot.source is :link(chain, _) {
    values_are_local(chain.links, chain.axis, computations)
  } else if slot.source is :work(computation) {
    values_are_local(computation.operands, computation.axis + 1, computations)
  }
}

proof fn values_are_local<N: Arithmetic>(
  terms: [Term<N>],
  axis: Int,
  computations: [Computation<N>],
) {
  require are_links(terms, axis, computations)
  claim every here: List<Size> {
    every there: List<Size> {
      if agree_before(here, there, axis) { values(terms, here) == values(terms, there) }
    }
  }

  prove every here: List<Size> {
    every there: List<Size> {
      every term in terms {
        if agree_before(here, there, axis) { term.at(here) == term.at(there) }
      }
    }
  } by {
    term_is_local(term, computations, here, there)
  }
}

proof fn term_is_local<N: Arithmetic>(
  term: Term<N>,
  computations: [Computation<N>],
  here: [Size],
  there: [Size],
) {
  spec is_covered = term.is_valid(computations) and agree_before(here, there, term.axis() + 1)
  claim if is_covered { term.at(here) == term.at(there) }

  if is_covered and term is :chain(chain) {
    prove every link in chain.links { link.at(here) == link.at(there) } by {
      term_is_local(link, computations, here, there)
    }
  } else if is_covered and term is :computed(computed) {
    prove every operand in computed.work.operands { operand.at(here) == operand.at(there) } by {
      term_is_local(operand, computations, here, there)
    }
  }
}

// Whether the slot has the term's value wherever it has one.
pub spec fn Slot.keeps(self, term: Term<N>) -> Bool {
  @axis() == term.axis()
    and every position: List<Size> { (@at(position) else integer(0)) == term.at(position) }
}

pub inline spec fn stands_for<N: Arithmetic>(
  input: Input<N>,
  term: Term<N>,
  slots: [Slot<N>],
) -> Bool {
  match input {
    :constant(number) => term is :constant(other) and exact(number) == exact(other)
    :slot(at) => at < slots.size and slots[at].keeps(term)
  }
}

pub spec fn stand_for<N: Arithmetic>(
  inputs: [Input<N>],
  terms: [Term<N>],
  slots: [Slot<N>],
) -> Bool {
  inputs.size == terms.size
    and every at in 0..inputs.size { stands_for(inputs[at], terms[at], slots) }
}

// Whether the recurrence's slots are the links of one chain, which it starts from outer levels.
pub spec fn runs_chain<N: Arithmetic>(
  recurrence: Recurrence<N>,
  axis: Int,
  index: Int,
  slots: [Slot<N>],
) -> Bool {
  first = recurrence.first_slot
  recurrence.starts.size > 0
    and first + recurrence.starts.size <= slots.size
    and slots[first].source is :link(chain, _)
    and chain.axis == axis
    and chain.operator == recurrence.operator
    and stand_for(recurrence.starts, chain.links, slots)
    and (every link in chain.links { link.axis() < axis })
    and every at in first..first + recurrence.starts.size {
      slots[at].index == index
        and slots[at].source is :link(same, link)
        and identical(same, chain)
        and link == at - first
    }
}

// Whether the operation's slot is its result, and its inputs are set before it runs.
pub spec fn runs_work<N: Arithmetic>(
  operation: Operation<N>,
  axis: Int,
  index: Int,
  slots: [Slot<N>],
) -> Bool {
  operation.slot < slots.size
    and slots[operation.slot].index == index
    and slots[operation.slot].source is :work(computation)
    and computation.axis == axis
    and identical(computation.action, operation.action)
    and operation.action.is_arithmetic(operation.inputs.size)
    and stand_for(operation.inputs, computation.operands, slots)
    and every input in operation.inputs {
      if input is :slot(at) {
        slots[at].axis() < axis
          or (slots[at].axis() == axis and (slots[at].is_link() or slots[at].index < index))
      }
    }
}

// Whether the level has a recurrence or an operation for this slot, which is number `at`.
pub spec fn sets<N: Arithmetic>(level: Level<N>, slot: Slot<N>, at: Int) -> Bool {
  if slot.is_link() {
    level.recurrences.get(slot.index) is some(recurrence)
      and recurrence.first_slot <= at < recurrence.first_slot + recurrence.starts.size
  } else {
    level.operations.get(slot.index) is some(operation) and operation.slot == at
  }
}

// Whether the level sets just the slots of its axis, each to what it stands for.
pub spec fn fits_level<N: Arithmetic>(level: Level<N>, axis: Int, slots: [Slot<N>]) -> Bool {
  (every index, recurrence in level.recurrences { runs_chain(recurrence, axis, index, slots) })
    and (every index, operation in level.operations { runs_work(operation, axis, index, slots) })
    and every at, slot in slots {
      if slot.axis() == axis { sets(level, slot, at) }
    }
}

pub spec fn fits_levels<N: Arithmetic>(levels: [Level<N>], slots: [Slot<N>]) -> Bool {
  (every axis, level in levels { fits_level(level, axis, slots) })
    and every slot in slots { slot.axis() < levels.size and slot.is_local() }
}

pub inline spec fn begins_with<N: Arithmetic>(slots: [Slot<N>], first: [Slot<N>]) -> Bool {
  first.size <= slots.size and every at in 0..first.size { identical(slots[at], first[at]) }
}

pub spec fn have_values<N: Arithmetic>(slots: [Slot<N>], position: [Size]) -> Bool {
  every slot in slots { slot.at(position) is not none }
}
