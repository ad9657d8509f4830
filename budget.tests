// Each point of this earns 5, so it starts with 5,000.
fn small_budget() -> Budget { Budget(6.0) }

test "work that can't be paid for waits until enough points have been visited" {
  var budget = small_budget()
  expect not budget.try_to_spend(6000.0, 199) and budget.try_to_spend(6000.0, 200)
  budget.spend(12.0)
  expect budget.is_spent_at(202) and not budget.is_spent_at(203)
}

test "a jump earns nothing for the points that it skips" {
  var budget = small_budget()
  budget.spend(5000.0)
  budget.change_row(0, 1 << 55)
  expect not budget.try_to_spend(16.0, (1 << 55) + 2) and budget.try_to_spend(15.0, (1 << 55) + 2)
}

test "a long row that needed nothing doesn't pay for the next" {
  var budget = small_budget()
  budget.change_row(1_000_000, 0)
  expect not budget.try_to_spend(5001.0, 0) and budget.try_to_spend(5000.0, 0)
}

test "work that's too much to estimate is never done" {
  var budget = small_budget()
  expect not budget.try_to_spend(each(F64.infinity(), F64.nan()), 1 << 55)
  expect budget.try_to_spend(5000.0, 0)
}
