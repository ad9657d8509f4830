import big { Integer }
import ./fraction { Fraction }
import ./helpers { Exact, f, whole, x, y }
import ./tests/common { counting }

fn links_of(formula: Exact) -> List<Text>? {
  :chain(chain) = (try sampled_chain(formula, counting<Fraction>(["y", "x"]))) else return []
  chain.links.map(link => if link is :constant(number) { "{number}" } else { "?" })
}

test "a polynomial in one variable is sampled" {
  expect links_of(x().to_the(3)) == ["0", "1", "6", "6"]
  expect links_of(y().times(y()).minus(whole(1)).over(whole(-4))) == ["1/4", "-1/4", "-1/2"]
  expect links_of(x().to_the(2).minus(x().times(x()))) == []
}

test "anything else is left to the algebra" {
  expect links_of(x().plus(y())) is none
  expect links_of(f(x())) is none
  expect links_of(x().over(whole(0))) is none
  expect links_of(x().over(x())) is none
  expect links_of(:variable("unknown")) is none
}

test "so are numbers that don't fit in words" {
  expect links_of(x().to_the(26)) is not none
  expect links_of(x().to_the(each(27, 34, 1 << 56))) is none
  expect links_of(x().over(whole(1 << 32)).to_the(2)) is none
}

test "a quotient of integers isn't sampled, since it may have no value" {
  axis = Axis { name: "x", start: Integer.from_int(0), step: Integer.from_int(1) }
  half = Formula<Integer>.variable("x").over(Formula<Integer>.whole(2))
  expect sampled_chain(half, [axis]) is none
}
