// Limits the time that a stepper of floats spends on bounds and restarts.
//
// That work only saves evaluating the formula directly, so it's never worth much more than that.
// Each point that the stepper visits earns a share of one evaluation, in the units of effort.stet.

// It's only half, since the efforts are rough, and the points may be evaluated directly as well.
const share_earned = 0.5

// Even the shortest formula takes about this much more to evaluate in `value()`.
const least_effort = 4.0

// A stepper starts with what so many points would earn, and no row starts with more. So easy rows
// don't pay for slow ones, and a row of this length spends at most one evaluation for each point.
const head_start = 1000.0

pub type Budget {
  per_point: F64,
  // What's left, apart from the earnings since this column of the row. It may be negative.
  balance: F64,
  first_column: Size = 0,
}

pub fn Budget.new(evaluation_effort: F64) -> Budget {
  per_point = share_earned * (evaluation_effort + least_effort)
  Budget { per_point, balance: head_start * per_point }
}

// Notes a step to another row, or a jump, from one column to another.
pub fn Budget.change_row(edit self, from: Size, to: Size) {
  @balance = min(@left_at(from) + @per_point, head_start * @per_point)
  @first_column = to
}

pub fn Budget.is_spent_at(self, column: Size) -> Bool { @left_at(column) < 0.0 }

// This may overdraw the budget, so it's only for work that takes about as long as an evaluation.
pub fn Budget.spend(edit self, effort: F64) { @balance -= effort }

// Returns false, and spends nothing, unless there's enough left.
pub fn Budget.try_to_spend(edit self, effort: F64, column: Size) -> Bool {
  is_affordable = effort <= @left_at(column)
  if is_affordable { @spend(effort) }
  is_affordable
}

fn Budget.left_at(self, column: Size) -> F64 { @balance + F64(column - @first_column) * @per_point }
