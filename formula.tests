import ./fraction { Fraction }
import ./helpers { Exact, f, named, whole, with_names, x, y }

fn root(x: F64) -> F64? {
  if x < 0.0 { none } else { x.sqrt() }
}

fn first_minus_second(pair: [F64]) -> F64? { pair[0] - pair[1] }

test "a formula is evaluated at a point" {
  formula = x().to_the(5).minus(y().as_exponent_of(Fraction(2))).over(x().times(y()).plus(x()))
  expect formula.evaluate([("x", Fraction(3)), ("y", Fraction(-2))]) == Fraction(-971, 12)
  expect x().to_the(0).negated().evaluate([("x", Fraction(0))]) == Fraction(-1)
}

test "the user's functions are called with their arguments in order" {
  t = Formula<F64>.variable("t")
  formula = Formula<F64>.call_of("gap", first_minus_second, [t, t.through("root", root)])
  expect formula.evaluate([("t", 9.0)]) == 6.0
  expect formula.evaluate([("t", -9.0)]) is none
  expect "{formula}" == "gap(t, root(t))"
}

test "a formula has no value where any part of it has none" {
  pole = Exact.whole(1).over(x())
  expect Exact.whole(0).times(pole).evaluate([("x", Fraction(0))]) is none
  expect pole.to_the(0).evaluate([("x", Fraction(0))]) is none
}

test "a variable without a value is refused" {
  expect x().plus(y()).evaluate([("x", Fraction(1))]) fails UnknownVariable { name: "y" }
}

test "a named part stands for its definition, and one that isn't used has no effect" {
  parts = [("unused", y().over(whole(0))), ("a", x().plus(whole(1))), ("b", named(1).over(x()))]
  formula = with_names(parts, named(2).times(named(1)))
  expect formula.evaluate([("x", Fraction(2))]) == Fraction(9, 2)
  expect formula.evaluate([("x", Fraction(0))]) is none
  expect "{formula}" == "a = x + 1; b = a / x; b * a"
}

test "combined formulas keep their own names, which are shown apart from every other name" {
  square = with_names([("a", x().plus(whole(1)))], named(0).times(named(0)))
  double = with_names([("a", x()), ("y", named(0)), ("f", named(1))], named(2).plus(named(2)))
  formula = square.times(double).plus(f(y()))
  expect formula.evaluate([("x", Fraction(3)), ("y", Fraction(4))]) == Fraction(100)
  expect "{formula}" == "a = x + 1; a_2 = x; y_3 = a_2; f_4 = y_3; a * a * (f_4 + f_4) + f(y)"
}
