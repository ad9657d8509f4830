import ./fraction { Fraction }
import ./tests/common { counting }

test "an axis has evenly spaced values" {
  expect Axis { name: "x", start: Fraction(1), step: Fraction(-1, 4) }.at(6) == Fraction(-1, 2)
}

test "a grid has at least one axis, and no variable twice" {
  check_axes(counting<Fraction>(["y", "x"]))
  expect check_axes(counting<Fraction>([])) fails :no_axes
  expect check_axes(counting<Fraction>(["x", "y", "x"])) fails :repeated_axis("x")
}
