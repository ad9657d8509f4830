// Decides where a stepper's chains of floats are close enough to their true values to be used.
//
// A part's error is bounded once for a stretch of steps. That gives it limits (limits.stet), so an
// ordinary step only needs a few comparisons. When a part is outside its limits, these are tried in
// turn, from the cheapest:
// 1. Its *grid limits*, which hold for the plan's own links in many rows at once.
// 2. New limits for just the next steps of this run, which are tighter.
// 3. A restart, which gives the chain new links from its formula.
//
// Bounds and restarts are paid for from a budget. A part that none of them helps, or that has to
// wait for one, is in doubt, and the stepper evaluates the formula directly until that's over.

import ./arithmetic { Arithmetic }
import ./budget { Budget }
import ./chain
import ./drift { Stretch }
import ./effort { Effort, evaluation_effort }
import ./float_part { Part }
import ./formula { Formula }
import ./limits { Limits, limits_in, untrusted }
import ./plan { Level }
import ./source { Coverage }

// The least number of steps to try bounding at once, and the least to settle for if that fails.
const long_stretch = 128
const short_stretch = 16

// It's empty for any numbers but floats.
pub type Watch<N: Arithmetic> { parts: List<Watched<N>>, coverage: Coverage, budget: Budget }

pub data Watched<N: Arithmetic> {
  part: Part<N>,
  limits: Limits = untrusted,
  // Where the chain began to take single steps, and whether that was a restart.
  entered_at: Size = 0,
  is_restarted: Bool = false,
  doubt: Doubt? = none,
  // The grid limits hold until this many steps along every axis. Most rows and jumps need no
  // others.
  grid_limits: Limits = untrusted,
  grid_end: Size = 0,
  // It's worked out when it's first needed, since that takes a walk over the part.
  known_effort: Effort? = none,
}

// The step at which a part stopped being trusted, and the one at which to try restarting it.
pub data Doubt { since: Int, retry_at: Int }

// Where the stepper is.
data Here<N: Arithmetic> { levels: [Level<N>], position: [Size] }

fn Here.column(self) -> Size { @position[@position.size - 1] }

// Returns the stretch that a chain along this axis has come, by single steps from `start` to here.
fn Here.stretch_from(self, start: Size, axis: Size, is_restarted: Bool) -> Stretch<N> {
  end = @position[axis]
  restart: Size? = if is_restarted { start } else { none }
  Stretch { levels: @levels, position: @position, axis, restart, end, single_steps: end - start }
}

pub fn Watch.new(formula: Formula<N>, take parts: List<Part<N>>, coverage: Coverage) -> Watch<N> {
  budget = Budget(if N.is_float { evaluation_effort(formula) } else { 0.0 })
  Watch { parts: parts.map(part => Watched { part }), coverage, budget }
}

// Notes a step to another row, or a jump, from one column to another.
pub fn Watch.change_row(edit self, from: Size, to: Size) { @budget.change_row(from, to) }

// Returns what's known of the chain that starts in this slot, if it's a part.
pub fn Watch.part_in(self, slot: Size) -> read Watched<N>? {
  @parts.first_where(watched => watched.part.first_slot == slot)
}

// Notes that the levels from this one inward are being loaded from the plan.
pub fn Watch.enter(edit self, first: Size, position: [Size]) {
  for edit watched in @parts {
    if watched.part.axis < first { continue }
    (watched.entered_at, watched.is_restarted) = (position[watched.part.axis], false)
    (watched.limits, watched.doubt) = (untrusted, none)
  }
}

// Whether every part along an axis can be trusted at this position, once any that need it have been
// restarted.
pub fn Watch.vouches_for(
  edit self,
  axis: Size,
  levels: [Level<N>],
  position: [Size],
  edit slots: [N],
) -> Bool {
  if @coverage == :part_lost { return false }
  for edit watched in @parts {
    if watched.part.axis != axis { continue }
    if watched.limits.allow(position[axis], slots[watched.part.first_slot]) { continue }
    if not watched.recover(Here { levels, position }, edit slots, edit @budget) { return false }
  }

  true
}

// Tries to make a part that's outside its limits trusted again, and returns whether it is.
fn Watched.recover(edit self, here: Here<N>, edit slots: [N], edit budget: Budget) -> Bool {
  steps = here.position[@part.axis]
  if @doubt is some(doubt) and steps <= doubt.retry_at {
    if steps < doubt.retry_at { return false }
    if @try_restart(here, edit slots, edit budget) { return true }

    // A restart takes far longer than evaluating directly, so each one that fails doubles the wait.
    @doubt = Doubt { ..doubt, retry_at: steps + (steps - doubt.since) }
    return false
  }

  if budget.is_spent_at(here.column()) { return false }
  value = slots[@part.first_slot]
  if not @is_restarted {
    @limits = @limits_for_grid(here, edit budget)
    if @limits.allow(steps, value) { return true }
  }

  so_far = here.stretch_from(@entered_at, @part.axis, @is_restarted)
  @limits = @limits_for_next_steps(so_far, value, edit budget)
  if @limits.allow(steps, value) { return true }

  // In a row, this point may be a root or the only one that's wanted, so a restart waits a step.
  is_in_row = @part.axis == here.position.size - 1
  if not is_in_row and @try_restart(here, edit slots, edit budget) { return true }
  @doubt = Doubt { since: steps, retry_at: steps + 1 }
  false
}

// Returns the grid limits. If they don't reach this position, they're first found again, for some
// way beyond it along each axis.
fn Watched.limits_for_grid(edit self, here: Here<N>, edit budget: Budget) -> Limits {
  axis = @part.axis
  if here.position[..=axis].all(taken => taken < @grid_end) { return @grid_limits }

  var end = Size(long_stretch)
  for taken in here.position[..=axis] {
    while end <= taken and end < Size.largest() { end = min(2 * end, Size.largest()) }
  }

  var corner = copy here.position
  corner[..=axis].fill(end)
  grid = Stretch { levels: here.levels, position: corner, axis, end, single_steps: end }
  budget.spend(@effort(here.levels).bound)
  (@grid_limits, @grid_end) = (limits_in(grid, @part), end)
  @grid_limits
}

// Returns limits for a stretch that goes on from the one so far, and that allow the chain's value
// here. If none do, they may still allow the values after it.
fn Watched.limits_for_next_steps(
  edit self,
  so_far: Stretch<N>,
  value: N,
  edit budget: Budget,
) -> Limits {
  // A chain tends to last about as long again as it has, or as the one before its restart did.
  var length = max(long_stretch, so_far.end - @entered_at)
  shortest = max(short_stretch, so_far.single_steps / 3)
  loop {
    budget.spend(@effort(so_far.levels).bound)
    limits = limits_in(so_far.extended_by(length), @part)
    if length <= shortest or limits.allow(so_far.end, value) { return limits }
    length = max(shortest, length / 8)
  }
}

// Gives the chain new links, and returns true, if those can be paid for and trusted here.
fn Watched.try_restart(edit self, here: Here<N>, edit slots: [N], edit budget: Budget) -> Bool {
  if not budget.try_to_spend(@effort(here.levels).restart, here.column()) { return false }
  links = @part.links_at(here.levels, here.position) else return false
  if not chain.is_in_range(links, @part.operator()) { return false }

  steps = here.position[@part.axis]
  so_far = here.stretch_from(steps, @part.axis, is_restarted: true)
  limits = @limits_for_next_steps(so_far, links[0], edit budget)
  if not limits.allow(steps, links[0]) { return false }

  for at, link in links { slots[@part.first_slot + at] = link }
  (@limits, @entered_at, @is_restarted, @doubt) = (limits, steps, true, none)
  true
}

fn Watched.effort(edit self, levels: [Level<N>]) -> Effort {
  effort = @known_effort else Effort.of(@part, levels)
  @known_effort = effort
  effort
}
