// Runs a plan over its grid.

import ./arithmetic { Arithmetic, exact, exacts, is_exact }
import ./chain { integers, is_moved }
import ./formula { Formula, UnknownVariable }
import ./grid { Axis, BadGrid, check_axes }
import ./plan { Cost, DirectPart, Level, Plan, is_integer_polynomial, plan_for }
import ./scaled { ScaledChain }
import ./shortcut { Pair, Shape, shape_of }
import ./proofs/levels { Place, chain_is_moved, inputs_are_read, start_is_read }
import ./proofs/polynomial { link_after }
import ./proofs/slots { Slot }

// A formula's value at one point of a grid, and the running values that lead to the next.
pub type Stepper<N: Arithmetic> {
  pub readonly plan: Plan<N>,
  // How many steps have been taken along each axis, from the outermost.
  pub readonly position: List<Size>,
  // The contents of the plan's slots.
  pub readonly running_values: List<N>,
  formula: Formula<N>,
  halt: Halt?,
  // The rest only change how long a call takes.
  shape: Shape,
  pair: Pair<N>?,
  scaled: ScaledChain = ScaledChain(),
  // The shortcut that the next step can take, which is none during a halt.
  next_shape: Shape = :other,
  // The slot that has the formula's value. It's `no_slot` for a constant, and during a halt, so one
  // test of its bounds covers those too.
  value_slot: Size = no_slot,
  // What each slot stands for.
  meanings: ProofOnly<List<Slot<N>>>,
} where position.size > 0

const no_slot = Size.largest()

// The outermost level that can't be worked out at this point. The levels inside it wait.
data Halt { axis: Size, reason: HaltReason }

// An operation that has no value is tried again at its level's next step. A running product that
// has left a float's range can't come back, so it stays that way until it's loaded again.
pub type HaltReason = no_value | out_of_range

pub Stepper<N: Arithmetic> is Equal {
  fn equals(self, other: Self) -> Bool {
    @plan == other.plan
      and @position == other.position
      and @running_values == other.running_values
      and @formula == other.formula
      and @halt == other.halt
  }
}

// Returns a stepper at the first point of a grid, whose axes are listed from the outermost.
pub fn Stepper.new(formula: Formula<N>, axes: [Axis<N>]) -> Stepper<N>
    fails BadGrid | UnknownVariable {
  tested claim if is_integer_polynomial(formula, axes) {
    succeeds
      and result.is_on_course()
      and result.position[0] == 0
      and result.plan.runs_polynomial(formula, axes[0])
  }

  check_axes(axes)
  (plan, meanings) = plan_for(formula, axes)
  running_values = List.filled(plan.slot_count, N.from_int(0))
  position = List.filled(axes.size, Size(0))
  pair = Pair.for_level(plan.levels[axes.size - 1])
  shape = shape_of(plan, pair)
  var stepper = Stepper {
    plan,
    position,
    running_values,
    formula,
    halt: none,
    shape,
    pair,
    meanings,
  }

  stepper.resume()
  stepper.enter(0)
  stepper
}

// Returns the formula's value at this point, or none if it has none here.
pub inline fn Stepper.value(self) -> N? {
  claim if @is_on_course() {
    result is some(number) and number.integer() == link_after(@plan.numbers(), 0, @position[0])
  }

  proof polynomial.one_link_stays(@plan.output.number())
  if @value_slot < @running_values.size { return @running_values[@value_slot] }
  @value_in_no_slot()
}

fn Stepper.value_in_no_slot(self) -> N? {
  halt = @halt else return @plan.output.read_from(@running_values)
  match halt.reason {
    :no_value => none
    :out_of_range => @evaluate_directly()
  }
}

// Returns true while a running product of floats has overflowed or underflowed. Until the next row
// or jump that brings it back, `value` evaluates the whole formula directly, which `cost` leaves
// out.
pub fn Stepper.is_out_of_range(self) -> Bool {
  @halt is some(halt) and halt.reason == :out_of_range
}

fn Stepper.evaluate_directly(self) -> N? {
  point = List.filled_by(@position.size, at => (@plan.levels[at].axis.name[..], @coordinate(at)))
  @formula.evaluate(point) catch _ { panic("every variable was given an axis") }
}

// Returns the value that an axis's variable has at this point.
pub fn Stepper.coordinate(self, axis: Size) -> N {
  require axis < @position.size

  @plan.levels[axis].axis.at(@position[axis])
}

// Returns the work that `step` does. It does less where the formula has no value.
pub fn Stepper.cost(self) -> Cost { @cost_along(@position.size - 1) }

// Returns the work that `step_along` does, including setting up the axes inside this one.
pub fn Stepper.cost_along(self, axis: Size) -> Cost {
  require axis < @position.size

  @plan.cost_along(axis)
}

// Returns the parts of the formula that still need direct evaluation. If there are none, every step
// is made of additions and multiplications alone.
pub fn Stepper.direct_parts(self) -> List<DirectPart<N>> { @plan.direct_parts() }

// Takes a step along the innermost axis.
pub inline fn Stepper.step(edit self) {
  axis = @position.size - 1
  if @next_shape == :sums {
    @position[axis] += 1
    chain.step_sums(edit @running_values[@value_slot..])
  } else if N.is_fraction and @next_shape == :scaled {
    @position[axis] += 1
    if not @scaled.step(edit @running_values[@value_slot..]) { @next_shape = :sums }
  } else if @next_shape == :products {
    @position[axis] += 1
    if not chain.step_products(edit @running_values[@value_slot..]) { @stop(axis, :out_of_range) }
  } else if N.is_float and @next_shape == :pair and edit @pair is some(pair) {
    @position[axis] += 1
    if pair.step(@position[axis], edit @running_values) is some(reason) { @stop(axis, reason) }
  } else {
    @follow_plan(axis)
  }
}

// Takes a step along an axis, and goes back to the start of the axes inside it, as nested loops do.
pub fn Stepper.step_along(edit self, axis: Size) {
  require axis < @position.size
  tested claim if (old self).is_on_course() {
    @is_on_course() and @position[0] == (old @position)[0] + 1 and identical(@plan, old @plan)
  }

  if axis == @position.size - 1 and @next_shape != :other { @step() } else { @follow_plan(axis) }
}

// Takes a step along an axis with no shortcut.
fn Stepper.follow_plan(edit self, axis: Size) {
  @position[axis] += 1
  @position[axis + 1..].fill(0)
  if @halt is some(halt) {
    if halt.axis < axis or (halt.axis == axis and halt.reason == :out_of_range) { return }
    @resume()
  }

  step_chains(@plan.levels[axis], edit @running_values, proof_only(@place(axis)))
  if @finish_level(axis) and axis + 1 < @position.size { @enter(axis + 1) }
}

// Goes to any position, forward or back, which is a count of steps for each axis. With exact
// numbers, that leaves the stepper equal to one that stepped there.
pub fn Stepper.jump_to(edit self, position: [Size]) {
  require position.size == @position.size
  tested claim if (old self).is_on_course() {
    @is_on_course() and @position == position and identical(@plan, old @plan)
  }

  @position = position
  @resume()
  @enter(0)
}

// Sets up the levels from this one inward, each at its position.
fn Stepper.enter(edit self, first: Size) {
  claim @position == old @position and identical(@plan, old @plan)
  tested claim if first == 0 and (old self).has_one_chain() { @is_on_course() }

  if edit @pair is some(pair) { pair.enter(@position) }
  for axis in first..@position.size {
    place: ProofOnly<Place<N>> = proof_only(@place(axis))
    load_chains(@plan.levels[axis], edit @running_values, place)
    if N.is_fraction and axis == @position.size - 1 and @shape == :sums and @enter_scaled() {
      return
    }

    if @position[axis] > 0 and is_in_range(@plan.levels[axis], @running_values) {
      jump_chains(@plan.levels[axis], edit @running_values, @position[axis], place)
    }

    if not @finish_level(axis) { return }
  }
}

// Moves the row's chain from its start to its position. Returns false, and leaves it at its start,
// if that can't be done in machine words.
fn Stepper.enter_scaled(edit self) -> Bool {
  edit links = @running_values[@value_slot..]
  steps = @position[@position.size - 1]
  does_fit = @scaled.load(links) and (steps == 0 or @scaled.jump(edit links, steps))
  @next_shape = if does_fit { :scaled } else { :sums }
  does_fit
}

// Runs a level's operations once its chains are in place. Returns false if the level halts.
inline fn Stepper.finish_level(edit self, axis: Size) -> Bool {
  claim @position == old @position and identical(@plan, old @plan)
  claim if axis == 0 and (old self).has_one_chain() { result and identical(self, old self) }

  level = @plan.levels[axis]
  if not is_in_range(level, @running_values) {
    @stop(axis, :out_of_range)
  } else if not run_operations(level, edit @running_values, proof_only(@place(axis))) {
    @stop(axis, :no_value)
  } else {
    return true
  }

  false
}

fn Stepper.resume(edit self) {
  (@halt, @next_shape) = (none, @shape)
  @value_slot = if @plan.output is :slot(slot) { slot } else { no_slot }
}

// Halts at a level. It clears the slots that couldn't be worked out, which would otherwise show the
// way here.
fn Stepper.stop(edit self, first: Size, reason: HaltReason) {
  (@halt, @next_shape, @value_slot) = (Halt { axis: first, reason }, :other, no_slot)
  for axis in first..@position.size {
    level = @plan.levels[axis]
    for operation in level.operations { @running_values[operation.slot] = N.from_int(0) }
    if axis == first { continue }
    for recurrence in level.recurrences {
      @running_values[recurrence.first_slot..recurrence.end_slot()].fill(N.from_int(0))
    }
  }
}

fn load_chains<N: Arithmetic>(level: Level<N>, edit slots: [N], place: ProofOnly<Place<N>>) {
  spec is_covered = place.is_ready(level, old slots)
  claim if is_covered {
    place.is_set_outside(slots) and place.has_links_after(slots, 0)
  }

  for index, recurrence in level.recurrences {
    invariant if is_covered {
      place.is_set_outside(slots) and place.has_chains(slots, 0, index, 0)
    }

    for at, start in recurrence.starts {
      invariant if is_covered {
        place.is_set_outside(slots) and place.has_chains(slots, 0, index, 0)
      }

      invariant if is_covered {
        every done in recurrence.first_slot..recurrence.first_slot + at {
          done < slots.size and place.slots[done].after(place.position, 0) == exact(slots[done])
        }
      }

      proof if is_covered { start_is_read(level, place, index, slots) }
      slots[recurrence.first_slot + at] = start.read_from(slots)
    }
  }
}

fn step_chains<N: Arithmetic>(level: Level<N>, edit slots: [N], place: ProofOnly<Place<N>>) {
  spec from = place.steps() - 1
  spec is_covered =
    place.is_ready(level, old slots) and from >= 0 and place.has_links_after(old slots, from)
  claim if is_covered {
    place.is_set_outside(slots) and place.has_links_after(slots, from + 1)
  }

  for index, recurrence in level.recurrences {
    invariant if is_covered { place.is_part_moved(level, slots, index, from, from + 1) }

    spec before = slots
    edit links = slots[recurrence.first_slot..recurrence.end_slot()]
    match recurrence.operator {
      :add => chain.step_sums(edit links)
      :multiply => _ = chain.step_products(edit links)
    }

    proof if is_covered { chain_is_moved(level, place, index, before, slots, from, 1) }
  }
}

fn jump_chains<N: Arithmetic>(
  level: Level<N>,
  edit slots: [N],
  steps: Size,
  place: ProofOnly<Place<N>>,
) {
  spec is_covered = place.is_ready(level, old slots) and place.has_links_after(old slots, 0)
  claim if is_covered {
    place.is_set_outside(slots) and place.has_links_after(slots, steps)
  }

  for index, recurrence in level.recurrences {
    invariant if is_covered { place.is_part_moved(level, slots, index, 0, steps) }

    spec before = slots
    chain.jump(edit slots[recurrence.first_slot..recurrence.end_slot()], recurrence.operator, steps)
    proof if is_covered { chain_is_moved(level, place, index, before, slots, 0, steps) }
  }
}

fn is_in_range<N: Arithmetic>(level: Level<N>, slots: [N]) -> Bool {
  claim result or not is_exact<N>()

  level.recurrences.all(recurrence => {
    recurrence.operator == :add
      or not slots[recurrence.first_slot..recurrence.end_slot()].any(link => link.is_out_of_range())
  })
}

// Returns false at the first operation that has no value.
fn run_operations<N: Arithmetic>(
  level: Level<N>,
  edit slots: [N],
  place: ProofOnly<Place<N>>,
) -> Bool {
  spec is_covered =
    place.is_ready(level, old slots) and place.has_links_after(old slots, place.steps())
  claim if is_covered {
    place.is_set_outside(slots) and place.has_links_after(slots, place.steps())
  }

  claim if is_covered {
    if result { place.inside().is_set_outside(slots) } else { place.has_gap() }
  }

  for index, operation in level.operations {
    invariant if is_covered {
      place.is_set_outside(slots) and place.has_links_after(slots, place.steps())
    }

    invariant if is_covered { place.has_results(slots, index) }

    proof if is_covered { inputs_are_read(level, place, index, slots) }
    inputs = operation.inputs
    slots[operation.slot] = match operation.action {
      :join(operator) => operator.apply(inputs[0].read_from(slots), inputs[1].read_from(slots))
      :direct(:divide, _) =>
        inputs[0].read_from(slots).divided_by(inputs[1].read_from(slots)) else return false
      :direct(action, _) if inputs is [:slot(slot)] =>
        action.apply(slots[slot..=slot]) else return false
      :direct(action, _) =>
        action.apply(inputs.map(input => input.read_from(slots))) else return false
    }
  }

  true
}

// The claims above are about polynomials over big integers on one axis, in these terms.

spec fn Stepper.place(self, axis: Int) -> Place<N> {
  Place<N> { slots: @meanings, axis, position: @position }
}

pub spec fn Stepper.has_one_chain(self) -> Bool {
  @plan.is_one_chain()
    and @position.size == 1
    and @running_values.size == @plan.slot_count
    and @halt is none
    and @next_shape == @shape
    and @shape == (if @running_values.is_empty() { :other } else { :sums })
    and @value_slot == (if @running_values.is_empty() { no_slot } else { 0 })
}

// Whether the running values are the plan's chain, moved along to the stepper's position.
pub spec fn Stepper.is_on_course(self) -> Bool {
  @has_one_chain()
    and (@running_values.is_empty()
      or is_moved(@plan.numbers(), integers(@running_values), :add, @position[0]))
}
