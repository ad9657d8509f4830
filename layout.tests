import ./fraction { Fraction }
import ./helpers { Exact, f, named, two_to, whole, with_names, x, y }
import ./plan { Cost, DirectPart }
import ./tests/common { counting }

fn lines_of(formula: Exact, names: [Str]) -> List<Text> {
  "{plan_for(formula, counting<Fraction>(names)).plan}".lines().map(line => Text(line))
}

test "a variable is a chain, and constants are worked out at once" {
  expect lines_of(x(), ["x"]) == [`x: v0 = {0, +, 1}`, "value: v0"]
  expect lines_of(f(whole(6).over(whole(4))).minus(whole(2).to_the(3)), ["x"]) == ["value: -5"]
}

test "each operation goes with the innermost axis that it depends on" {
  expect lines_of(f(y()).times(f(x())), ["y", "x"]) == [
    `y: v0 = {0, +, 1}`,
    "y: v2 = f(v0)",
    `x: v3 = {0, +, 1}`,
    "x: v5 = f(v3)",
    "x: v6 = v2 * v5",
    "value: v6",
  ]
}

test "a part that may have no value is kept, though its value isn't used" {
  expect lines_of(whole(1).over(x()).plus(x()).to_the(0), ["x"])
    == [`x: v0 = {0, +, 1}`, "x: v2 = 1 / v0", "value: 1"]
}

test "every variable needs an axis" {
  expect lines_of(x().plus(y()), ["x"]) fails UnknownVariable { name: "y" }
}

test "a polynomial becomes one chain of its differences" {
  cubic = x().to_the(3).minus(whole(2).times(x())).plus(whole(5))
  expect lines_of(cubic, ["x"]) == [`x: v0 = {5, +, -1, +, 6, +, 6}`, "value: v0"]
}

test "terms that cancel cost nothing" {
  expect lines_of(x().plus(whole(1)).to_the(2).minus(x().to_the(2)), ["x"])
    == [`x: v0 = {1, +, 2}`, "value: v0"]
}

test "on a nested grid, a row's chain starts from chains of the outer axis" {
  expect lines_of(x().plus(y()).to_the(2), ["y", "x"])
    == [`y: v0 = {0, +, 1, +, 2}`, `y: v3 = {1, +, 2}`, `x: v5 = {v0, +, v3, +, 2}`, "value: v5"]
}

test "a coefficient that needs direct evaluation is worked out once for each row" {
  expect lines_of(f(y()).times(x()).plus(whole(7)), ["y", "x"])
    == [`y: v0 = {0, +, 1}`, "y: v2 = f(v0)", `x: v3 = {7, +, v2}`, "value: v3"]
}

test "exponentials of polynomials multiply into one chain of products" {
  formula = whole(5).times(two_to(x().to_the(2))).times(x().negated().as_exponent_of(Fraction(3)))
  expect lines_of(formula, ["x"]) == [`x: v0 = {5, *, 2/3, *, 4}`, "value: v0"]
}

test "an exponential on a nested grid gets its ratio from the outer axis" {
  expect lines_of(two_to(x().times(y())), ["y", "x"])
    == [`y: v0 = {1, *, 2}`, `x: v2 = {1, *, v0}`, "value: v2"]
}

test "a polynomial times an exponential is two chains and a multiplication" {
  expect lines_of(x().times(two_to(x())), ["x"]).size == 4
  expect plan_for(x().times(two_to(x())), counting<Fraction>(["x"])).plan.cost_along(0)
    == Cost { additions: 1, multiplications: 2 }
}

test "a tower of exponentials is evaluated directly" {
  expect lines_of(two_to(two_to(x())), ["x"]) == [`x: v0 = {1, *, 2}`, "x: v2 = 2^v0", "value: v2"]
}

test "a power of a formula is an exponential if its base is fixed, and is direct if not" {
  fixed: Exact = :raised(Frozen.of(whole(1).plus(whole(2))), Frozen.of(x()), :fixed)
  expect lines_of(fixed, ["x"]) == [`x: v0 = {1, *, 3}`, "value: v0"]

  varying: Exact = :raised(Frozen.of(x()), Frozen.of(y()), :varying)
  expect lines_of(varying, ["y", "x"])
    == [`y: v2 = {0, +, 1}`, `x: v0 = {0, +, 1}`, "x: v4 = v0^v2", "value: v4"]
}

test "dividing by a constant or an exponential needs no division at a step" {
  expect lines_of(x().to_the(2).over(whole(4)), ["x"])
    == [`x: v0 = {0, +, 1/4, +, 1/2}`, "value: v0"]
  expect lines_of(whole(3).over(two_to(x())), ["x"]) == [`x: v0 = {3, *, 1/2}`, "value: v0"]
  expect plan_for(x().over(two_to(x())), counting<Fraction>(["x"])).plan.direct_parts().is_empty()
}

test "a divisor that's the same along a row is inverted once for the row" {
  plan = plan_for(x().to_the(2).over(y()).plus(x()), counting<Fraction>(["y", "x"])).plan
  expect plan.cost_along(1) == Cost { additions: 2 }
  expect plan.direct_parts() == [DirectPart { formula: whole(1).over(y()), axis: 0 }]
}

test "chains are merged across a part that's evaluated directly" {
  sum = x().to_the(2).plus(f(x())).plus(x()).plus(whole(1))
  expect lines_of(sum, ["x"])[1] == `x: v3 = {1, +, 2, +, 2}`
  expect plan_for(sum, counting<Fraction>(["x"])).plan.cost_along(0)
    == Cost { additions: 4, direct_evaluations: 1 }

  product = two_to(x()).times(f(x())).over(two_to(x()))
  expect lines_of(product, ["x"]) == [`x: v0 = {0, +, 1}`, "x: v2 = f(v0)", "value: v2"]
}

test "a named part is converted once, and a direct part has the definitions that it needs" {
  parts = [("a", x().plus(whole(1))), ("b", f(named(0))), ("c", named(0).over(named(1)))]
  formula = with_names(parts, named(1).times(named(2)))
  expect lines_of(formula, ["x"]).filter(line => line.contains("f(")) == ["x: v2 = f(v0)"]
  expect plan_for(formula, counting<Fraction>(["x"])).plan
      .direct_parts()
      .map(part => "{part.formula}")
    == ["a = x + 1; f(a)", "a = x + 1; b = f(a); a / b"]
}
