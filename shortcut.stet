// Shortcuts for a step along the innermost axis, where its level has one of a few common shapes.
// Each does the plan's own operations in the plan's own slots, without reading the plan again.

import ./arithmetic { Arithmetic }
import ./chain { Operator }
import ./formula { Function }
import ./limits { Limits, untrusted }
import ./plan { Input, Level, Plan }
import ./stepper { HaltReason }
import ./watch { Watch }

// `sums` and `products` are one chain and nothing else, which has the formula's value and the
// plan's last slots. `scaled` is such a chain of sums, while a ScaledChain has its fractions.
pub type Shape = sums | scaled | products | pair | other

// One operation on two sides in floats, as in x * 2^x, p(x) / q(x) or sin(x) * cos(y).
pub type Pair<N: Arithmetic> { left: Side<N>, right: Side<N>, operation: Binary, slot: u32 }

type Binary = sum | product | quotient

// A value that's the same along a row, or a short chain's value, which may go through a function.
data Side<N: Arithmetic> {
  source: Source,
  slot: u32,
  constant: N,
  call: Call<N>? = none,
  // A copy of the watch's limits for its chain.
  limits: Limits = untrusted,
}

// A chain's case has its number of links.
type Source = sums2 | sums3 | sums4 | products2 | products3 | slot | constant

// If a function's argument goes through the same numbers in every row, its results are remembered.
data Call<N: Arithmetic> {
  function: Function<N>,
  slot: u32,
  is_same_in_each_row: Bool,
  // Whether this row is one of those. After a jump into a row, the argument is rounded differently.
  is_remembering: Bool = false,
  // The result in each column so far, or 0 where the function has to be called.
  results: List<N> = [],
}

// Columns beyond these aren't remembered, so a stepper's memory doesn't grow with a long row.
const max_remembered_columns = 1 << 16

// Whether a plan's innermost level has this shape, which isn't one that only floats have.
pub spec fn has_shape<N: Arithmetic>(plan: Plan<N>, shape: Shape) -> Bool {
  shape == :other
    or (plan.levels.last() is some(level)
      and level.operations.is_empty()
      and level.recurrences is [only]
      and plan.output is :slot(slot)
      and slot == only.first_slot
      and slot + only.starts.size == plan.slot_count
      and shape == if only.operator == :add { :sums } else { :products })
}

pub fn shape_of<N: Arithmetic>(plan: Plan<N>, pair: Pair<N>?) -> Shape {
  claim if pair is none { has_shape(plan, result) }

  level = plan.levels[plan.levels.size - 1]
  if level.operations.is_empty()
      and level.recurrences is [only]
      and plan.output == :slot(only.first_slot)
      and only.end_slot() == plan.slot_count {
    return if only.operator == :add { :sums } else { :products }
  }

  if pair is none { :other } else { :pair }
}

pub fn Pair.for_level(level: Level<N>, output: Input<N>) -> Pair<N>? {
  claim N.is_float or result is none

  if not N.is_float { return none }
  last = try level.operations.last()

  // Only the formula's own value may leave a float's range without a halt, and a pair doesn't look.
  if output != :slot(last.slot) { return none }
  operation: Binary = match last.action {
    :join(:add) => :sum
    :join(:multiply) => :product
    :direct(:divide, _) => :quotient
    :direct(_, _) => return none
  }

  if last.inputs[0] == last.inputs[1] { return none }
  (left, right) = (try side_for(last.inputs[0], level), try side_for(last.inputs[1], level))

  // The two sides have to account for all of the level's work.
  chains = Int(left.is_chain()) + Int(right.is_chain())
  calls = Int(left.call is not none) + Int(right.call is not none)
  if chains != level.recurrences.size or calls + 1 != level.operations.size { return none }
  Pair { left, right, operation, slot: try u32.of(last.slot) }
}

fn side_for<N: Arithmetic>(input: Input<N>, level: Level<N>) -> Side<N>? {
  operation = level.operations.first_where(operation => input == :slot(operation.slot))
    else return side_without_call(input, level)

  :direct(:call(function), _) = operation.action else return none
  [argument] = operation.inputs else return none
  side = try side_without_call(argument, level)
  starts = (try level.recurrences.first_where(chain => argument == :slot(chain.first_slot))).starts
  is_same_in_each_row = starts.all(start => start is :constant(_))
  Side { ..side, call: Call { function, slot: try u32.of(operation.slot), is_same_in_each_row } }
}

fn side_without_call<N: Arithmetic>(input: Input<N>, level: Level<N>) -> Side<N>? {
  slot = match input {
    :constant(constant) => return Side { source: :constant, slot: 0, constant }
    :slot(slot) => try u32.of(slot)
  }

  source: Source = match level.recurrences.first_where(chain => chain.first_slot == slot) {
    some(found) => try source_for(found.operator, found.starts.size)
    none => :slot
  }

  Side { source, slot, constant: N.from_int(0) }
}

table source_for(operator: Operator, links: Size) -> Source? {
  :add      | 2 => :sums2
  :add      | 3 => :sums3
  :add      | 4 => :sums4
  :multiply | 2 => :products2
  :multiply | 3 => :products3
  _         | _ => none
}

fn Side.is_chain(self) -> Bool { @source is not :slot | :constant }

// Notes that the row's chains have been loaded at this position. Nothing is remembered in the first
// row, since there may not be another.
pub fn Pair.enter(edit self, position: [Size]) {
  is_later_row = position.last() == 0 and position.any(steps => steps > 0)
  if edit @left.call is some(call) {
    call.is_remembering = call.is_same_in_each_row and is_later_row
  }

  if edit @right.call is some(call) {
    call.is_remembering = call.is_same_in_each_row and is_later_row
  }
}

// Takes up the limits that the row's chains have now.
pub fn Pair.follow(edit self, watch: Watch<N>) {
  @left.follow(watch)
  @right.follow(watch)
}

fn Side.follow(edit self, watch: Watch<N>) {
  if not @is_chain() { return }
  watched = watch.part_in(@slot) else panic("a row's chain is a part")
  @limits = watched.limits

  // A chain that has been restarted no longer goes through the same numbers as in other rows.
  if watched.is_restarted and edit @call is some(call) { call.is_remembering = false }
}

// Takes a step to this column, and returns why the level may have to halt. If a chain is in doubt,
// it has only stepped the chains.
pub inline fn Pair.step(edit self, column: Size, edit slots: [N]) -> HaltReason? {
  var left = @left.step(column, edit slots) else {
    _ = @right.step(column, edit slots)
    return :doubtful
  }

  var right = @right.step(column, edit slots) else return :doubtful
  if edit @left.call is some(call) {
    left = call.run(@left.slot, column, edit slots) else return :no_value
  }

  if edit @right.call is some(call) {
    right = call.run(@right.slot, column, edit slots) else return :no_value
  }

  slots[@slot] = match @operation {
    :sum => left.plus(right)
    :product => left.times(right)
    :quotient => left.divided_by(right) else return :no_value
  }

  none
}

// Returns the new value, or none if its chain is out of range or outside its limits.
inline fn Side.step(self, column: Size, edit slots: [N]) -> N? {
  first = Int(@slot)
  head = match @source {
    :sums2 => step_sums<2, N>(edit slots, first)
    :sums3 => step_sums<3, N>(edit slots, first)
    :sums4 => step_sums<4, N>(edit slots, first)
    :products2 => try step_products<2, N>(edit slots, first)
    :products3 => try step_products<3, N>(edit slots, first)
    :slot => return slots[first]
    :constant => return @constant
  }

  if @limits.allow(column, head) { head } else { none }
}

// These two test each index as they come to it, which keeps them from being vectorized, as
// `chain.step_sums` explains.
inline fn step_sums<size, N: Arithmetic>(edit slots: [N], first: Size) -> N {
  head = slots[first + 1].plus(slots[first])
  slots[first] = head
  for at in 2..size { slots[first + at - 1].accumulate_sum(slots[first + at]) }
  head
}

inline fn step_products<size, N: Arithmetic>(edit slots: [N], first: Size) -> N? {
  head = slots[first + 1].times(slots[first])
  slots[first] = head
  if size == 3 {
    ratio = slots[first + 2].times(slots[first + 1])
    slots[first + 1] = ratio
    if ratio.is_out_of_range() { return none }
  }

  if head.is_out_of_range() { none } else { head }
}

inline fn Call.run(edit self, argument: Size, column: Size, edit slots: [N]) -> N? {
  if @is_remembering and column < @results.size and @results[column] != N.from_int(0) {
    slots[@slot] = @results[column]
    return @results[column]
  }

  @evaluate(argument, column, edit slots)
}

fn Call.evaluate(edit self, argument: Size, column: Size, edit slots: [N]) -> N? {
  result = try @function.apply(slots[argument..=argument])
  slots[@slot] = result
  if @is_remembering and column < max_remembered_columns {
    @results.grow_to(column + 1, N.from_int(0))
    @results[column] = result
  }

  result
}
