import ./fraction { Fraction }
import ./helpers { counting, whole, x, y }

// Returns the next few values along the innermost axis, with a dash where there's none.
fn row(edit stepper: Stepper<Fraction>, count: Size) -> Text {
  var cells = List<Text>()
  for _ in 0..count {
    cells.push(stepper.value().map(value => "{value}") else "-")
    stepper.step()
  }

  cells.join(" ")
}

test "a stepper carries on past a pole" {
  var stepper = Stepper(whole(1).over(x().minus(whole(2))), counting(["x"]))
  expect row(edit stepper, 5) == "-1/2 -1 - 1 1/2"
}

test "a new row starts from its first point, even after a row that has no values" {
  var stepper = Stepper(x().plus(whole(1).over(y().minus(whole(1)))), counting(["y", "x"]))
  for expected in ["-1 0 1", "- - -", "1 2 3"] {
    expect row(edit stepper, 3) == expected
    stepper.step_along(0)
  }

  expect stepper.position == [3, 0]
}

test "a bad grid is refused" {
  expect Stepper(whole(1), counting([])) fails BadGrid.no_axes
  expect Stepper(whole(0).times(y()), counting(["x"])) fails UnknownVariable { name: "y" }
}
