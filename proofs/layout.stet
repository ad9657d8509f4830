// Why a layout stays sound as chains and operations are added to it.

part of layout

// Whether the levels fit the slots, and `@slots` leads from each computation to its own.
spec fn Layout.is_sound(self) -> Bool {
  is_proved_type<N>()
    and @meanings.size == @slot_count
    and fits_levels(@levels, @meanings)
    and (every index, at in @slots {
      index < @computations.size
        and at < @meanings.size
        and @meanings[at].source is :work(computation)
        and identical(computation, @computations[index])
    })
    and every slot in @meanings { is_defined_with(slot, @computations) }
}

// Whether the slot has a value wherever all of the computations do.
spec fn is_defined_with<N: Arithmetic>(slot: Slot<N>, computations: [Computation<N>]) -> Bool {
  every position: List<Size> {
    if is_defined(computations, position) { slot.at(position) is not none }
  }
}

// Whether this is an earlier layout with more in it, but not inside the axis `limit`.
spec fn Layout.adds_to(self, earlier: Layout<N>, limit: Int) -> Bool {
  @is_sound()
    and begins_with(@meanings, earlier.meanings)
    and @levels.size == earlier.levels.size
    and every axis, level in @levels {
      identical(level.axis, earlier.levels[axis].axis)
        and (axis <= limit or identical(level, earlier.levels[axis]))
    }
}

spec fn links_of<N: Arithmetic>(chain: Chain<N>, index: Int) -> [Slot<N>] {
  range_list(0, chain.links.size).map(at => Slot<N> { source: :link(chain, at), index })
}

// Whether `after` has the same levels as `before`, apart from that of one axis.
spec fn differ_at<N: Arithmetic>(before: [Level<N>], after: [Level<N>], axis: Int) -> Bool {
  0 <= axis < before.size
    and after.size == before.size
    and every other in 0..after.size { other == axis or identical(after[other], before[other]) }
}

proof fn chain_is_added<N: Arithmetic>(
  before: [Level<N>],
  after: [Level<N>],
  slots: [Slot<N>],
  chain: Chain<N>,
  recurrence: Recurrence<N>,
  computations: [Computation<N>],
) {
  require fits_levels(before, slots), differ_at(before, after, chain.axis)
  require identical(after[chain.axis].operations, before[chain.axis].operations)
  require identical(after[chain.axis].recurrences, before[chain.axis].recurrences + [recurrence])
  require chain.links.size > 0, are_links(chain.links, chain.axis, computations)
  require recurrence.first_slot == slots.size, recurrence.operator == chain.operator
  require stand_for(recurrence.starts, chain.links, slots)

  spec index = before[chain.axis].recurrences.size
  spec all = slots + links_of(chain, index)
  claim fits_levels(after, all)

  prove every slot in links_of(chain, index) { slot.is_local() } by {
    stays_local(slot, computations)
  }

  prove every axis, level in after { fits_level(level, axis, all) }
}

proof fn work_is_added<N: Arithmetic>(
  before: [Level<N>],
  after: [Level<N>],
  slots: [Slot<N>],
  work: Computation<N>,
  operation: Operation<N>,
  computations: [Computation<N>],
) {
  require fits_levels(before, slots), differ_at(before, after, work.axis)
  require identical(after[work.axis].recurrences, before[work.axis].recurrences)
  require identical(after[work.axis].operations, before[work.axis].operations + [operation])
  require work.is_valid(computations), stand_for(operation.inputs, work.operands, slots)
  require operation.slot == slots.size, identical(operation.action, work.action)

  spec index = before[work.axis].operations.size
  spec all = slots + [Slot<N> { source: :work(work), index }]
  claim fits_levels(after, all)

  stays_local(all[slots.size], computations)
}

// Whether each direct action among the first computations has a slot.
spec fn Layout.has_direct_actions(self, count: Int) -> Bool {
  every index, computation in @computations {
    index >= count or computation.action is :join(_) or @slots.has(index)
  }
}

// The slots all have values just where the computations do, since a join always has one.
proof fn same_gaps<N: Arithmetic>(layout: Layout<N>) {
  require layout.is_sound(), layout.has_direct_actions(layout.computations.size)
  claim every position: List<Size> {
    is_defined(layout.computations, position) == have_values(layout.meanings, position)
  }
}

proof fn within_reach<N: Arithmetic>(computations: [Computation<N>]) {
  claim every computation in computations { computation.axis <= reach(computations) }

  if computations.size > 0 { within_reach(computations[..computations.size - 1]) }
}
