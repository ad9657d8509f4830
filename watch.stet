// Decides where a stepper's chains of floats are close enough to their true values to be used.
//
// A part's error is bounded once for a stretch of steps. That gives the least value that it can be
// trusted to have there, so an ordinary step only needs a few comparisons.

import ./arithmetic { Arithmetic }
import ./drift { Stretch }
import ./plan { Level, Part }

// This is half of what's promised, which covers the rounding of the bounds themselves.
const tolerance = 5e-7

// A power is a normal float while its logarithm is within this of 0.
const largest_logarithm = 708.0

// A long stretch has at least this many steps. If its bound is too large, a short one is tried.
const long_stretch = 128
const short_stretch = 16

// It's empty for any numbers but floats.
pub type Watch<N: Arithmetic> {
  // The parts along the innermost axis, and those outside it.
  row: List<Watched<N>> = [],
  outer: List<Watched<N>> = [],
  // Whether the plan has lost a part, so that none of its values can be trusted.
  is_blind: Bool = false,
}

data Watched<N: Arithmetic> {
  part: Part<N>,
  limits: Limits = Limits {},
  // Where the chain began to take single steps.
  entered_at: Size = 0,
  // How many more points to give up on before looking for new limits, and how many it was last
  // time.
  rest: Size = 0,
  last_rest: Size = 0,
}

// A part can be trusted before step `until`, wherever its magnitude is in this range.
data Limits { until: Size = 0, floor: F64 = 0.0, ceiling: F64 = F64.max_value() }

inline fn Limits.allow<N: Arithmetic>(self, steps: Size, value: N) -> Bool {
  steps < @until and @floor <= value.as_native_float().abs() <= @ceiling
}

pub fn Watch.new(take parts: List<Part<N>>?, axes: Size) -> Watch<N> {
  var watch = Watch<N> {}
  for part in take (parts else return Watch { is_blind: true }) {
    edit list = if part.axis == axes - 1 { watch.row } else { watch.outer }
    list.push(Watched { part })
  }

  watch
}

// Notes that the levels from this one inward are being loaded from the plan.
pub fn Watch.enter(edit self, first: Size, position: [Size]) {
  for edit watched in @outer { watched.enter(first, position) }
  for edit watched in @row { watched.enter(first, position) }
}

fn Watched.enter(edit self, first: Size, position: [Size]) {
  if @part.axis < first { return }
  (@limits, @entered_at, @rest, @last_rest) = (Limits {}, position[@part.axis], 0, 0)
}

// Whether the row's parts are within the limits that they have. If not, `vouches_for` may still
// find others for them.
pub inline fn Watch.allows_row(self, column: Size, slots: [N]) -> Bool {
  @row.all(watched => watched.limits.allow(column, slots[watched.part.first_slot]))
}

// Whether every part along an axis can be trusted at this position.
pub fn Watch.vouches_for(
  edit self,
  axis: Size,
  levels: [Level<N>],
  position: [Size],
  slots: [N],
) -> Bool {
  if @is_blind { return false }
  edit list = if axis == position.size - 1 { @row } else { @outer }
  for edit watched in list {
    if watched.part.axis == axis and not watched.review(levels, position, slots) { return false }
  }

  true
}

fn Watched.review(edit self, levels: [Level<N>], position: [Size], slots: [N]) -> Bool {
  value = slots[@part.first_slot]
  if @limits.allow(position[@part.axis], value) { return true }
  if @rest > 0 {
    @rest -= 1
    return false
  }

  // Looking takes longer than evaluating directly, so it's done less often the more it fails.
  is_trusted = @find_limits(levels, position, value)
  @last_rest = if is_trusted { 0 } else { 2 * @last_rest + 1 }
  @rest = @last_rest / 2
  is_trusted
}

// Returns whether the new limits allow this value. If not, they may allow those after it.
fn Watched.find_limits(edit self, levels: [Level<N>], position: [Size], value: N) -> Bool {
  steps = position[@part.axis]
  for length in [max(long_stretch, steps - @entered_at), short_stretch] {
    end = min(steps + length, Size.largest())
    single_steps = end - @entered_at
    @limits = limits_in(Stretch { levels, position, axis: @part.axis, end, single_steps }, @part)
    if @limits.allow(steps, value) { return true }
  }

  false
}

fn limits_in<N: Arithmetic>(stretch: Stretch<N>, part: Part<N>) -> Limits {
  if part.operator == :add and part.base is none {
    return Limits { until: stretch.end, floor: stretch.absolute_error(part) / tolerance }
  }

  if not (stretch.relative_error(part) <= tolerance) { return Limits {} }
  base = part.base else return Limits { until: stretch.end }

  // Past this, the power that it's the exponent of has too few digits to be within the tolerance.
  ceiling = largest_logarithm / base.as_native_float().abs().ln().abs()
  Limits { until: stretch.end, ceiling: min(ceiling, F64.max_value()) }
}
