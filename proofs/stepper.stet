// The states that a stepper goes through as it moves.

part of stepper

spec fn Stepper.place(self, axis: Int) -> Place<N> {
  Place<N> { slots: @meanings, axis, position: @position }
}

inline spec fn Stepper.inner(self) -> Int { @position.size - 1 }

// Whether the parts that never change fit together.
spec fn Stepper.is_sound(self) -> Bool {
  is_proved_type<N>()
    and @plan.runs(@formula, @meanings)
    and @position.size == @plan.levels.size
    and @running_values.size == @meanings.size
    and has_shape(@plan, @shape)
}

// Whether it isn't halted. It may not have reached its position yet.
spec fn Stepper.is_running(self) -> Bool {
  @halt is none
    and @value_slot == (if @plan.output is :slot(slot) { slot } else { no_slot })
    and (@next_shape == @shape or (N.is_fraction and @next_shape == :scaled and @shape == :sums))
}

// Whether the levels outside this one are in place.
inline spec fn Stepper.is_set_outside(self, axis: Int) -> Bool {
  @place(axis).is_set_outside(@running_values)
}

// The same, where this level's chains have taken so many steps.
inline spec fn Stepper.has_chains_at(self, axis: Int, steps: Int) -> Bool {
  @is_set_outside(axis) and @place(axis).has_links_after(@running_values, steps)
}

// Whether it has stopped at the outermost level that has no value here.
spec fn Stepper.is_halted_at(self, axis: Int) -> Bool {
  0 <= axis < @position.size
    and @next_shape == :other
    and @value_slot == no_slot
    and @has_chains_at(axis, @position[axis])
    and @place(axis).has_gap()
    and every at, slot in @meanings {
      not is_cleared(slot, axis) or exact(@running_values[at]) == integer(0)
    }
}

inline spec fn is_cleared<N: Arithmetic>(slot: Slot<N>, halt: Int) -> Bool {
  slot.axis() > halt or (slot.axis() == halt and not slot.is_link())
}

// Whether the numbers are as they were, apart from zeros in the slots that pass a test.
inline spec fn are_cleared<N: Arithmetic>(
  before: [N],
  after: [N],
  slots: [Slot<N>],
  is_chosen: fn(Slot<N>) -> Bool,
) -> Bool {
  before.size == slots.size and after.size == slots.size and every at, slot in slots {
    exact(after[at]) == if is_chosen(slot) { integer(0) } else { exact(before[at]) }
  }
}

// A step along an axis starts from what's in place already.
proof fn keeps_outer_levels<N: Arithmetic>(before: Stepper<N>, position: List<Size>, axis: Int) {
  require before.is_on_course(), 0 <= axis < before.position.size
  require position == next_position(before.position, axis)

  spec numbers = before.running_values
  spec slots = before.meanings
  claim if before.halt is some(halt) and halt.axis < axis {
    place = Place<N> { slots, axis: halt.axis, position }
    place.is_set_outside(numbers)
      and place.has_links_after(numbers, place.steps())
      and place.has_gap()
  } else {
    place = Place<N> { slots, axis, position }
    place.is_set_outside(numbers) and place.has_links_after(numbers, before.position[axis])
  }

  levels.move_is_local(slots, before.position, position, axis)
}

// A step that only moves the row's one chain leaves every slot in place.
proof fn took_shortcut<N: Arithmetic>(before: Stepper<N>, after: Stepper<N>) {
  spec is_covered = before.is_on_course()
    and before.next_shape != :other
    and after.is_set_up_like(before)
    and after.position == next_position(before.position, before.inner())
    and has_moved_row(before, after, 1)
  claim if is_covered { after.is_set_outside(after.position.size) }

  if is_covered {
    keeps_outer_levels(before, after.position, before.inner())
    row_is_moved(before, after, 1)
  }
}

// Whether the row's one chain has taken so many steps, and no other slot has changed.
inline spec fn has_moved_row<N: Arithmetic>(
  before: Stepper<N>,
  after: Stepper<N>,
  count: Int,
) -> Bool {
  (first, numbers) = (before.value_slot, before.running_values)
  operator: chain.Operator = if before.shape == :sums { :add } else { :multiply }
  first <= numbers.size
    and same_beside(numbers, after.running_values, first, numbers.size)
    and is_moved(exacts(numbers[first..]), exacts(after.running_values[first..]), operator, count)
}

// Where a row is one chain, moving that chain to the stepper's position puts every slot in place.
proof fn row_is_moved<N: Arithmetic>(before: Stepper<N>, after: Stepper<N>, count: Int) {
  require before.is_sound(), before.is_running(), before.shape != :other, count >= 0
  require after.is_set_up_like(before), after.position.size == before.position.size

  spec place = after.place(before.inner())
  spec to = place.steps()

  require count <= to, place.is_set_outside(before.running_values)
  require place.has_links_after(before.running_values, to - count)
  require has_moved_row(before, after, count)

  claim after.is_set_outside(after.position.size)

  level = before.plan.levels[before.inner()]
  chain_is_moved(level, place, 0, before.running_values, after.running_values, to - count, count)
}

// A stepper's state depends on its position, and not on how it got there.
pub proof fn one_state_for_each_position<N: Arithmetic>(a: Stepper<N>, b: Stepper<N>) {
  require a.is_on_course(), b.is_on_course(), a.is_set_up_like(b), a.position == b.position
  claim a.has_state_of(b)

  prove every at in 0..a.meanings.size {
    exact(a.running_values[at]) == exact(b.running_values[at])
  }
}
