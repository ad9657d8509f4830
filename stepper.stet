// Runs a plan over its grid.

part proofs/stepper

import ./arithmetic { Arithmetic, exact, exact_or_none, exacts, is_proved_type }
import ./chain
import ./formula { Formula, UnknownVariable }
import ./grid { Axis, BadGrid, check_axes, is_grid, names_of, next_position, value_on }
import ./layout { Planned, plan_for }
import ./limits { Limits, untrusted }
import ./plan { Cost, DirectPart, Level, Plan }
import ./proofs/levels { Place, chain_is_moved, inputs_are_read, same_beside, start_is_read }
import ./proofs/links { is_moved }
import ./proofs/slots { Slot }
import ./rational { integer }
import ./scaled { ScaledChain }
import ./shortcut { Pair, Shape, has_shape, shape_of }
import ./watch { Watch }

// A formula's value at one point of a grid, and the running values that lead to the next.
pub type Stepper<N: Arithmetic> {
  pub readonly plan: Plan<N>,
  // How many steps have been taken along each axis, from the outermost.
  pub readonly position: List<Size>,
  // The contents of the plan's slots.
  pub readonly running_values: List<N>,
  formula: Formula<N>,
  halt: Halt?,
  watch: Watch<N>,
  // The rest only change how long a call takes.
  shape: Shape,
  pair: Pair<N>?,
  scaled: ScaledChain = ScaledChain(),
  // A copy of the watch's limits for a row of floats that's one chain.
  limits: Limits = untrusted,
  // The shortcut that the next step can take, which is none during a halt.
  next_shape: Shape = :other,
  // The slot that has the formula's value. It's `no_slot` for a constant, and during a halt, so one
  // test of its bounds covers those too.
  value_slot: Size = no_slot,
  // What each slot stands for.
  meanings: ProofOnly<List<Slot<N>>>,
} where position.size > 0
  // No call loses the formula's value, including any that's added later.
  claim every pub method {
    if (old self).is_on_course() { @is_on_course() and @is_set_up_like(old self) }
  }

const no_slot = Size.largest()

// The outermost level that can't be worked out at this point. The levels inside it wait.
data Halt { axis: Size, reason: HaltReason }

// An operation that has no value is tried again at its level's next step. A chain that
// has left a float's range can't come back, so it stays that way until it's loaded again. An
// operation's product or quotient that has left it is tried again, and so is a chain of floats that
// may be too far from its true value.
pub type HaltReason = no_value | out_of_range | result_out_of_range | doubtful

pub Stepper<N: Arithmetic> is Equal {
  fn equals(self, other: Self) -> Bool {
    @plan == other.plan
      and @position == other.position
      and @running_values == other.running_values
      and @formula == other.formula
      and @halt == other.halt
  }
}

// Returns a stepper at the first point of a grid, whose axes are listed from the outermost.
pub fn Stepper.new(formula: Formula<N>, axes: [Axis<N>]) -> Stepper<N>
    fails BadGrid | UnknownVariable {
  spec names = names_of(axes)
  spec inner = axes.size - 1
  spec is_covered = is_proved_type<N>() and is_grid(axes) and formula.is_arithmetic_in(names)
  claim if is_covered {
    succeeds
      and result.is_on_course()
      and result.is_for(formula, axes)
      and result.position == axes.map(_ => 0)
  }

  claim if is_covered and succeeds and formula.is_polynomial_over(names[..inner]) {
    result.plan.has_only_sums(formula.degree_in(names[inner]))
  }

  check_axes(axes)
  Planned { plan, meanings, parts, coverage } = plan_for(formula, axes)
  running_values = List.filled(plan.slot_count, N.from_int(0))
  position = List.filled(axes.size, Size(0))
  pair = Pair.for_level(plan.levels[axes.size - 1], plan.output)
  shape = shape_of(plan, pair)
  watch = Watch(formula, parts, coverage)
  var stepper = Stepper {
    plan,
    position,
    running_values,
    formula,
    halt: none,
    watch,
    shape,
    pair,
    meanings,
  }

  stepper.resume()
  stepper.enter(0)
  stepper
}

// Returns the formula's value at this point, or none if it has none here.
pub inline fn Stepper.value(self) -> N? {
  claim if @is_on_course() {
    exact_or_none(result) == value_on(@formula, @plan.axes(), @position)
  }

  if @value_slot < @running_values.size { return @running_values[@value_slot] }
  @value_in_no_slot()
}

fn Stepper.value_in_no_slot(self) -> N? {
  halt = @halt else return @plan.output.read_from(@running_values)
  match halt.reason {
    // A float's running value can be past the edge of a domain by only a rounding.
    :no_value => if N.is_float { @evaluate_directly() } else { none }
    :out_of_range | :result_out_of_range | :doubtful => @evaluate_directly()
  }
}

// Returns true while a running sum of floats has overflowed, or a product or a quotient on the way
// to the value has overflowed or underflowed. `value` then evaluates the whole formula directly,
// which `cost` leaves out. For a running value, that lasts until a row or a jump brings it back.
pub fn Stepper.is_out_of_range(self) -> Bool {
  claim not (@is_on_course() and result)

  @halt is some(halt) and halt.reason is :out_of_range | :result_out_of_range
}

fn Stepper.evaluate_directly(self) -> N? {
  point = List.filled_by(@position.size, at => (@plan.levels[at].axis.name[..], @coordinate(at)))
  @formula.evaluate(point) catch _ { panic("every variable was given an axis") }
}

// Returns the value that an axis's variable has at this point.
pub fn Stepper.coordinate(self, axis: Size) -> N {
  require axis < @position.size
  claim if @is_on_course() {
    exact(result) == @plan.axes()[axis].value_at(@position[axis])
  }

  @plan.levels[axis].axis.at(@position[axis])
}

// Returns the work that an ordinary `step` does. It does less where the formula has no value. In
// floats, it does more where a chain can't be trusted as it is.
pub fn Stepper.cost(self) -> Cost { @cost_along(@position.size - 1) }

// The same for `step_along`, including setting up the axes inside this one.
pub fn Stepper.cost_along(self, axis: Size) -> Cost {
  require axis < @position.size

  @plan.cost_along(axis)
}

// Returns the parts of the formula that still need direct evaluation. If there are none, an
// ordinary step is made of additions and multiplications alone.
pub fn Stepper.direct_parts(self) -> List<DirectPart<N>> { @plan.direct_parts() }

// Takes a step along the innermost axis.
pub inline fn Stepper.step(edit self) {
  claim @position == next_position(old @position, old @position.size - 1)

  axis = @position.size - 1
  if @next_shape == :sums {
    @position[axis] += 1
    edit links = @running_values[@value_slot..]
    chain.step_sums(edit links)
    if N.is_float {
      if not @limits.allow(@position[axis], links[0]) { @look_again(axis) }
    } else if not chain.is_in_range(links, :add) {
      @stop(axis, :out_of_range)
    }

    proof took_shortcut(old self, self)
  } else if N.is_fraction and @next_shape == :scaled {
    @position[axis] += 1
    if not @scaled.step(edit @running_values[@value_slot..]) { @next_shape = :sums }
    proof took_shortcut(old self, self)
  } else if @next_shape == :products {
    @position[axis] += 1
    if not chain.step_products(edit @running_values[@value_slot..]) {
      @stop(axis, :out_of_range)
    } else if N.is_float and not @limits.allow(@position[axis], @running_values[@value_slot]) {
      @look_again(axis)
    }

    proof took_shortcut(old self, self)
  } else if N.is_float and @next_shape == :pair and edit @pair is some(pair) {
    @position[axis] += 1
    if pair.step(@position[axis], edit @running_values) is some(reason) {
      if reason == :doubtful { @look_again(axis) } else { @stop(axis, reason) }
    }
  } else {
    @follow_plan(axis)
  }
}

// Finishes a shortcut's step in the plain way, once its chains have moved.
fn Stepper.look_again(edit self, axis: Size) { _ = @finish_level(axis) }

// Takes a step along an axis, and goes back to the start of the axes inside it, as nested loops do.
pub fn Stepper.step_along(edit self, axis: Size) {
  require axis < @position.size
  claim @position == next_position(old @position, axis)

  if axis == @position.size - 1 and @next_shape != :other { @step() } else { @follow_plan(axis) }
}

// Takes a step along an axis with no shortcut.
fn Stepper.follow_plan(edit self, axis: Size) {
  spec is_covered =
    (old self).is_on_course() and (axis < (old self).inner() or old @next_shape == :other)
  claim @position == next_position(old @position, axis) and @is_set_up_like(old self)
  claim if is_covered { @is_on_course() }

  if N.is_float and axis + 1 < @position.size {
    @watch.change_row(@position[@position.size - 1], 0)
  }

  @position[axis] += 1
  @position[axis + 1..].fill(0)
  proof if is_covered { keeps_outer_levels(old self, @position, axis) }
  if @halt is some(halt) {
    if halt.axis < axis or (halt.axis == axis and halt.reason == :out_of_range) { return }
    @resume()
  }

  step_chains(@plan.levels[axis], edit @running_values, proof_only(@place(axis)))
  if @finish_level(axis) and axis + 1 < @position.size { @enter(axis + 1) }
}

// Goes to any position, forward or back, which is a count of steps for each axis. With exact
// numbers, that leaves the stepper equal to one that stepped there.
pub fn Stepper.jump_to(edit self, position: [Size]) {
  require position.size == @position.size
  claim @position == position

  if N.is_float {
    @watch.change_row(@position[position.size - 1], position[position.size - 1])
  }

  @position = position
  @resume()
  @enter(0)
}

// Sets up the levels from this one inward, each at its position.
fn Stepper.enter(edit self, first: Size) {
  spec is_covered = (old self).is_sound()
    and (old self).is_running()
    and first < old @position.size
    and (old self).is_set_outside(first)
  claim @position == old @position and @is_set_up_like(old self)
  claim if is_covered { @is_on_course() }

  if edit @pair is some(pair) { pair.enter(@position) }
  if N.is_float { @watch.enter(first, @position) }
  for axis in first..@position.size {
    invariant if is_covered { @is_running() and @is_set_outside(axis) }
    invariant if is_covered and axis == @position.size { @next_shape == @shape }

    place: ProofOnly<Place<N>> = proof_only(@place(axis))
    load_chains(@plan.levels[axis], edit @running_values, place)
    if N.is_fraction and axis == @position.size - 1 and @shape == :sums and @enter_scaled() {
      return
    }

    if @position[axis] > 0 and is_in_range(@plan.levels[axis], @running_values) {
      jump_chains(@plan.levels[axis], edit @running_values, @position[axis], place)
    }

    if not @finish_level(axis) { return }
  }
}

// Moves the row's chain from its start to its position. Returns false, and leaves it at its start,
// if that can't be done in machine words.
fn Stepper.enter_scaled(edit self) -> Bool {
  spec is_covered = (old self).is_sound()
    and (old self).is_running()
    and N.is_fraction
    and old @shape == :sums
    and (old self).has_chains_at((old self).inner(), 0)
  claim @position == old @position and @is_set_up_like(old self)
  claim if is_covered and result { @is_on_course() }
  claim if is_covered and not result {
    @is_running() and @next_shape == :sums and identical(@running_values, old @running_values)
  }

  edit links = @running_values[@value_slot..]
  steps = @position[@position.size - 1]
  does_fit = @scaled.load(links) and (steps == 0 or @scaled.jump(edit links, steps))
  @next_shape = if does_fit { :scaled } else { :sums }
  proof if is_covered and does_fit { row_is_moved(old self, self, steps) }
  does_fit
}

// Runs a level's operations once its chains are in place. Returns false if the level halts.
inline fn Stepper.finish_level(edit self, axis: Size) -> Bool {
  spec is_covered = (old self).is_sound()
    and (old self).is_running()
    and axis < old @position.size
    and (old self).has_chains_at(axis, (old @position)[axis])
  claim @position == old @position and @is_set_up_like(old self)
  claim if is_covered and not result { @is_on_course() }
  claim if is_covered and result {
    @is_running() and @next_shape == old @next_shape and @is_set_outside(axis + 1)
  }

  reason = if not is_in_range(@plan.levels[axis], @running_values) {
    HaltReason.out_of_range
  } else if N.is_float and not @is_trusted(axis) {
    HaltReason.doubtful
  } else {
    run_operations(@plan.levels[axis], edit @running_values, @value_slot, proof_only(@place(axis)))
      else return true
  }

  @stop(axis, reason)
  false
}

// Whether a level's chains of floats can be used here. It may restart some of them.
fn Stepper.is_trusted(edit self, axis: Size) -> Bool {
  if not @watch.vouches_for(axis, @plan.levels, @position, edit @running_values[..]) {
    return false
  }

  if axis == @position.size - 1 and @shape != :other {
    if edit @pair is some(pair) {
      pair.follow(@watch)
    } else {
      @limits = (@watch.part_in(@value_slot) else panic("a row's chain is a part")).limits
    }
  }

  true
}

fn Stepper.resume(edit self) {
  (@halt, @next_shape) = (none, @shape)
  @value_slot = if @plan.output is :slot(slot) { slot } else { no_slot }
}

// Halts at a level. It clears the slots that couldn't be worked out, which would otherwise show the
// way here.
fn Stepper.stop(edit self, first: Size, reason: HaltReason) {
  spec is_covered = (old self).is_sound()
  claim @position == old @position and @is_set_up_like(old self)
  claim @halt == Halt { axis: first, reason } and @next_shape == :other and @value_slot == no_slot
  claim if is_covered {
    are_cleared(old @running_values, @running_values, @meanings, slot => is_cleared(slot, first))
  }

  (@halt, @next_shape, @value_slot) = (Halt { axis: first, reason }, :other, no_slot)
  for axis in first..@position.size {
    invariant if is_covered {
      are_cleared(old @running_values, @running_values, @meanings, slot => {
        is_cleared(slot, first) and slot.axis() < axis
      })
    }

    place: ProofOnly<Place<N>> = proof_only(@place(axis))
    clear_results(@plan.levels[axis], edit @running_values, place)
    if axis > first {
      clear_chains(@plan.levels[axis], edit @running_values, place)
    }
  }
}

fn clear_results<N: Arithmetic>(level: Level<N>, edit slots: [N], place: ProofOnly<Place<N>>) {
  spec is_covered = place.fits(level, old slots)
  claim if is_covered {
    are_cleared(old slots, slots, place.slots, slot => place.has_work(slot))
  }

  for index, operation in level.operations {
    invariant if is_covered {
      are_cleared(
        old slots,
        slots,
        place.slots,
        slot => place.has_work(slot) and slot.index < index,
      )
    }

    slots[operation.slot] = N.from_int(0)
  }
}

fn clear_chains<N: Arithmetic>(level: Level<N>, edit slots: [N], place: ProofOnly<Place<N>>) {
  spec is_covered = place.fits(level, old slots)
  claim if is_covered {
    are_cleared(old slots, slots, place.slots, slot => place.has_link(slot))
  }

  for index, recurrence in level.recurrences {
    invariant if is_covered {
      are_cleared(
        old slots,
        slots,
        place.slots,
        slot => place.has_link(slot) and slot.index < index,
      )
    }

    slots[recurrence.first_slot..recurrence.end_slot()].fill(N.from_int(0))
  }
}

fn load_chains<N: Arithmetic>(level: Level<N>, edit slots: [N], place: ProofOnly<Place<N>>) {
  spec is_covered = place.is_ready(level, old slots)
  claim if is_covered {
    place.is_set_outside(slots) and place.has_links_after(slots, 0)
  }

  for index, recurrence in level.recurrences {
    for at, start in recurrence.starts {
      invariant if is_covered {
        place.is_set_outside(slots) and place.has_chains(slots, 0, index, 0)
      }

      invariant if is_covered {
        every done in recurrence.first_slot..recurrence.first_slot + at {
          done < slots.size and place.slots[done].after(place.position, 0) == exact(slots[done])
        }
      }

      proof if is_covered { start_is_read(level, place, index, slots) }
      slots[recurrence.first_slot + at] = start.read_from(slots)
    }
  }
}

fn step_chains<N: Arithmetic>(level: Level<N>, edit slots: [N], place: ProofOnly<Place<N>>) {
  spec from = place.steps() - 1
  spec is_covered =
    place.is_ready(level, old slots) and from >= 0 and place.has_links_after(old slots, from)
  claim if is_covered {
    place.is_set_outside(slots) and place.has_links_after(slots, from + 1)
  }

  for index, recurrence in level.recurrences {
    invariant if is_covered { place.is_part_moved(level, slots, index, from, from + 1) }

    spec before = slots
    edit links = slots[recurrence.first_slot..recurrence.end_slot()]
    match recurrence.operator {
      :add => chain.step_sums(edit links)
      :multiply => _ = chain.step_products(edit links)
    }

    proof if is_covered { chain_is_moved(level, place, index, before, slots, from, 1) }
  }
}

fn jump_chains<N: Arithmetic>(
  level: Level<N>,
  edit slots: [N],
  steps: Size,
  place: ProofOnly<Place<N>>,
) {
  spec is_covered = place.is_ready(level, old slots) and place.has_links_after(old slots, 0)
  claim if is_covered {
    place.is_set_outside(slots) and place.has_links_after(slots, steps)
  }

  for index, recurrence in level.recurrences {
    spec before = slots
    chain.jump(edit slots[recurrence.first_slot..recurrence.end_slot()], recurrence.operator, steps)
    proof if is_covered { chain_is_moved(level, place, index, before, slots, 0, steps) }
  }
}

fn is_in_range<N: Arithmetic>(level: Level<N>, slots: [N]) -> Bool {
  claim result or not is_proved_type<N>()

  level.recurrences.all(recurrence => {
    chain.is_in_range(slots[recurrence.first_slot..recurrence.end_slot()], recurrence.operator)
  })
}

// Returns why the level has to halt, if it does.
fn run_operations<N: Arithmetic>(
  level: Level<N>,
  edit slots: [N],
  value_slot: Size,
  place: ProofOnly<Place<N>>,
) -> HaltReason? {
  spec is_covered =
    place.is_ready(level, old slots) and place.has_links_after(old slots, place.steps())
  claim if is_covered {
    place.is_set_outside(slots) and place.has_links_after(slots, place.steps())
  }

  claim if is_covered {
    if result is none {
      place.inside().is_set_outside(slots)
    } else {
      result == :no_value and place.has_gap()
    }
  }

  for index, operation in level.operations {
    invariant if is_covered {
      place.is_set_outside(slots) and place.has_links_after(slots, place.steps())
    }

    invariant if is_covered { place.has_results(slots, index) }

    proof if is_covered { inputs_are_read(level, place, index, slots) }
    inputs = operation.inputs
    slots[operation.slot] = match operation.action {
      :join(:add) => inputs[0].read_from(slots).plus(inputs[1].read_from(slots))
      :join(:multiply) => {
        (a, b) = (inputs[0].read_from(slots), inputs[1].read_from(slots))
        product = a.times(b)
        if has_left_range(a, b, product) and operation.slot != value_slot {
          return :result_out_of_range
        }

        product
      }
      :direct(:divide, _) => {
        (a, b) = (inputs[0].read_from(slots), inputs[1].read_from(slots))
        quotient = a.divided_by(b) else return :no_value
        if has_left_range(a, b, quotient) and operation.slot != value_slot {
          return :result_out_of_range
        }

        quotient
      }
      :direct(action, _) if inputs is [:slot(slot)] =>
        action.apply(slots[slot..=slot]) else return :no_value
      :direct(action, _) =>
        action.apply(inputs.map(input => input.read_from(slots))) else return :no_value
    }
  }

  none
}

// The algebra regroups factors and inverts divisors, so this can happen to a product or a quotient
// where the formula as it's written is in range.
inline fn has_left_range<N: Arithmetic>(a: N, b: N, answer: N) -> Bool {
  answer.is_out_of_range() and a != N.from_int(0) and b != N.from_int(0)
}

// What a stepper's state means, for claims.

// Whether each slot has what it stands for at the stepper's position. If some have no value there,
// the stepper has halted at the outermost level that has one of them.
internal spec fn Stepper.is_on_course(self) -> Bool {
  @is_sound() and match @halt {
    some(halt) => halt.reason == :no_value and @is_halted_at(halt.axis)
    none => @is_running()
      and @is_set_outside(@position.size)
      and (@next_shape != :scaled or @scaled.has(@running_values[@value_slot..]))
  }
}

internal spec fn Stepper.is_for(self, formula: Formula<N>, axes: [Axis<N>]) -> Bool {
  identical(@formula, formula) and identical(@plan.axes(), axes)
}

// Whether two steppers have the same formula and plan.
internal inline spec fn Stepper.is_set_up_like(self, other: Stepper<N>) -> Bool {
  identical(@plan, other.plan)
    and identical(@formula, other.formula)
    and identical(@meanings, other.meanings)
    and @shape == other.shape
    and @running_values.size == other.running_values.size
}

// Whether two steppers are the same in all that a move changes and `==` compares.
internal spec fn Stepper.has_state_of(self, other: Stepper<N>) -> Bool {
  @position == other.position
    and exacts(@running_values) == exacts(other.running_values)
    and @halt == other.halt
}
