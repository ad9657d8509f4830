// Decides where a stepper's chains of floats are close enough to their true values to be used.
//
// A part's error is bounded once for a stretch of steps. That gives the least value that it can be
// trusted to have there, so an ordinary step only needs a few comparisons. A chain that has drifted
// too far is restarted from its formula.

import ./arithmetic { Arithmetic }
import ./chain
import ./drift { Stretch }
import ./plan { Level, Part }

// This is half of what's promised, which covers the rounding of the bounds themselves.
const tolerance = 5e-7

// A power is a normal float while its logarithm is within this of 0.
const largest_logarithm = 708.0

// A long stretch has at least this many steps. If its bound is too large, a short one is tried.
const long_stretch = 128
const short_stretch = 16

// It's empty for any numbers but floats.
pub type Watch<N: Arithmetic> {
  // The parts along the innermost axis, and those outside it.
  row: List<Watched<N>> = [],
  outer: List<Watched<N>> = [],
  // Whether the plan has lost a part, so that none of its values can be trusted.
  is_blind: Bool = false,
}

data Watched<N: Arithmetic> {
  part: Part<N>,
  limits: Limits = Limits {},
  // Where the chain began to take single steps, and whether that was a restart.
  entered_at: Size = 0,
  is_restarted: Bool = false,
  // How many more points to give up on before looking for new limits, and how many it was last
  // time.
  rest: Size = 0,
  last_rest: Size = 0,
}

// A part can be trusted before step `until`, wherever its magnitude is in this range.
data Limits { until: Size = 0, floor: F64 = 0.0, ceiling: F64 = F64.max_value() }

inline fn Limits.allow<N: Arithmetic>(self, steps: Size, value: N) -> Bool {
  steps < @until and @floor <= value.as_native_float().abs() <= @ceiling
}

pub fn Watch.new(take parts: List<Part<N>>?, axes: Size) -> Watch<N> {
  var watch = Watch<N> {}
  for part in take (parts else return Watch { is_blind: true }) {
    edit list = if part.axis == axes - 1 { watch.row } else { watch.outer }
    list.push(Watched { part })
  }

  watch
}

// Notes that the levels from this one inward are being loaded from the plan.
pub fn Watch.enter(edit self, first: Size, position: [Size]) {
  for edit watched in @outer { watched.enter(first, position) }
  for edit watched in @row { watched.enter(first, position) }
}

fn Watched.enter(edit self, first: Size, position: [Size]) {
  if @part.axis < first { return }
  (@entered_at, @is_restarted) = (position[@part.axis], false)
  (@limits, @rest, @last_rest) = (Limits {}, 0, 0)
}

// Whether the row's parts are within the limits that they have. If not, `vouches_for` may still
// find others for them.
pub inline fn Watch.allows_row(self, column: Size, slots: [N]) -> Bool {
  @row.all(watched => watched.limits.allow(column, slots[watched.part.first_slot]))
}

// Whether the row's chain that starts in this slot has been restarted since it was loaded.
pub fn Watch.has_restarted(self, slot: Size) -> Bool {
  @row.any(watched => watched.is_restarted and watched.part.first_slot == slot)
}

// Whether every part along an axis can be trusted at this position, once any that need it have been
// restarted.
pub fn Watch.vouches_for(
  edit self,
  axis: Size,
  levels: [Level<N>],
  position: [Size],
  edit slots: [N],
) -> Bool {
  if @is_blind { return false }
  edit list = if axis == position.size - 1 { @row } else { @outer }
  for edit watched in list {
    if watched.part.axis == axis and not watched.review(levels, position, edit slots) {
      return false
    }
  }

  true
}

fn Watched.review(edit self, levels: [Level<N>], position: [Size], edit slots: [N]) -> Bool {
  (steps, value) = (position[@part.axis], slots[@part.first_slot])
  if @limits.allow(steps, value) { return true }
  if @rest > 0 {
    @rest -= 1
    return false
  }

  restart: Size? = if @is_restarted { @entered_at } else { none }
  @limits = limits_for(@part, levels, position, restart, steps - @entered_at, value)

  // One doubtful point in a row is most likely a root, where a restart wouldn't help.
  may_restart = @last_rest > 0 or @part.axis < position.size - 1
  is_trusted =
    @limits.allow(steps, value) or (may_restart and @restart(levels, position, edit slots))

  // Looking takes longer than evaluating directly, so it's done less often the more it fails.
  @last_rest = if is_trusted { 0 } else { 2 * @last_rest + 1 }
  @rest = @last_rest / 2
  is_trusted
}

// Gives the chain new links, and returns true, if those could be trusted here.
fn Watched.restart(edit self, levels: [Level<N>], position: [Size], edit slots: [N]) -> Bool {
  steps = position[@part.axis]
  links = @part.links_at(levels, position) else return false
  limits = limits_for(@part, levels, position, steps, 0, links[0])
  if not (limits.allow(steps, links[0]) and chain.is_in_range(links, @part.operator)) {
    return false
  }

  for at, link in links { slots[@part.first_slot + at] = link }
  (@limits, @entered_at, @is_restarted) = (limits, steps, true)
  true
}

// Returns limits for a chain that has this value after so many single steps. If none allow it, they
// may still allow the values after it.
fn limits_for<N: Arithmetic>(
  part: Part<N>,
  levels: [Level<N>],
  position: [Size],
  restart: Size?,
  taken: Size,
  value: N,
) -> Limits {
  (axis, steps) = (part.axis, position[part.axis])
  var limits = Limits {}
  for length in [max(long_stretch, taken), short_stretch] {
    end = min(steps + length, Size.largest())
    single_steps = taken + end - steps
    limits = limits_in(Stretch { levels, position, axis, restart, end, single_steps }, part)
    if limits.allow(steps, value) { break }
  }

  limits
}

fn limits_in<N: Arithmetic>(stretch: Stretch<N>, part: Part<N>) -> Limits {
  if part.operator == :add and part.base is none {
    return Limits { until: stretch.end, floor: stretch.absolute_error(part) / tolerance }
  }

  if not (stretch.relative_error(part) <= tolerance) { return Limits {} }
  base = part.base else return Limits { until: stretch.end }

  // Past this, the power that it's the exponent of has too few digits to be within the tolerance.
  ceiling = largest_logarithm / base.as_native_float().abs().ln().abs()
  Limits { until: stretch.end, ceiling: min(ceiling, F64.max_value()) }
}
