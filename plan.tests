import ./helpers { Exact, counting, f, whole, x, y }

fn lines_of(formula: Exact, names: [Str]) -> List<Text> {
  "{plan_for(formula, counting(names))}".lines().map(line => Text(line))
}

test "a variable is a chain, and constants are worked out at once" {
  expect lines_of(x(), ["x"]) == [`x: v0 = {0, +, 1}`, "value: v0"]
  expect lines_of(f(whole(6).over(whole(4))).minus(whole(2).to_the(3)), ["x"]) == ["value: -5"]
}

test "each operation goes with the innermost axis that it depends on" {
  expect lines_of(f(y()).times(f(x())), ["y", "x"]) == [
    `y: v0 = {0, +, 1}`,
    "y: v2 = f(v0)",
    `x: v3 = {0, +, 1}`,
    "x: v5 = f(v3)",
    "x: v6 = v2 * v5",
    "value: v6",
  ]
}

test "a part that may have no value is kept, though its value isn't used" {
  expect lines_of(whole(1).over(x()).plus(x()).to_the(0), ["x"])
    == [`x: v0 = {0, +, 1}`, "x: v2 = 1 / v0", "value: 1"]
}

test "every variable needs an axis" {
  expect lines_of(x().plus(y()), ["x"]) fails UnknownVariable { name: "y" }
}
